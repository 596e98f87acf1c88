// Slow, plain versions of the rules in NOTES.md, for tests to compare with. They mustn't call the
// division's code, or one slip would change both.

// An odd unit goes to whoever lost most by rounding, and in a tie to the first.
pub fn split(total: Int, weights: [Int]) -> List<Int> {
  whole = weights.sum()
  var parts = weights.map(weight => total * weight / whole)
  while parts.sum() < total {
    losses = List.filled_by(parts.size, i => total * weights[i] - parts[i] * whole)
    parts[losses.find_where(loss => losses.max() == loss) else panic("there's a weight")] += 1
  }

  parts
}

pub data Gift { bottles: Int, order: Int }

// Fills the gifts that shrink last, and then the next, until the bottles run out.
pub fn award(bottles: Int, gifts: [Gift]) -> List<Int> {
  List.filled_by(gifts.size, i => {
    order = gifts[i].order
    left = bottles - gifts.filter(gift => gift.order > order).sum(gift => gift.bottles)
    peers = gifts.map(gift => if gift.order == order { gift.bottles } else { 0 })
    if max(left, 0) >= peers.sum() { peers[i] } else { split(max(left, 0), peers)[i] }
  })
}

// Whether some of the cases, and up to `spare` other bottles, come to exactly `bottles`. It tries
// every choice of cases.
pub fn make_up(bottles: Int, cases: [Int], spare: Int) -> Bool {
  first = cases.first() else return 0 <= bottles <= spare
  make_up(bottles, cases[1..], spare) or make_up(bottles - first, cases[1..], spare)
}

pub data Sources { own: Int, unfixed: Int, others: Int }

// Where each heir's gift of a wine gets the bottles that it still needs. `fixed` has the number
// that are fixed to each heir.
pub fn sources(needs: [Gift], fixed: [Int], unfixed: Int) -> List<Sources> {
  own = List.filled_by(needs.size, i => min(needs[i].bottles, fixed[i]))
  lacking = List.filled_by(needs.size, i => Gift { ..needs[i], bottles: needs[i].bottles - own[i] })
  found = award(unfixed + fixed.sum() - own.sum(), lacking)
  first = award(unfixed, List.filled_by(needs.size, i => Gift { ..needs[i], bottles: found[i] }))
  List.filled_by(needs.size, i => Sources {
    own: own[i],
    unfixed: first[i],
    others: found[i] - first[i],
  })
}
