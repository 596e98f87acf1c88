// Chooses which of a wine's fixed bottles go to its gifts. Every lot here is fixed to some heir.
import ./lots { Lot, diverted, free, only_gives }
import ./picking { Pick, is_moved, total, wanted }

// Fills each pick from its own heir's bottles, as far as they go. The wine has `unfixed` others.
pub fn take_own(edit fixed: List<Lot>, edit picks: List<Pick>, unfixed: Int) {
  claim takes_only_own(old fixed, old picks, fixed, picks)

  if picks.sum(pick => max(pick.bottles - owned_by(fixed, pick.heir), 0)) > unfixed {
    // Some gift needs another heir's bottles, so leave it those that it would rather take.
    sort_for_taking(edit fixed)
    fixed.reverse()
  } else {
    // This only decides which of an heir's bottles are called their gift. It's close to how they
    // were picked, so that fixing a list seldom changes its lines.
    fixed.sort_by(lot => (-lot.free(), not lot.is_whole_case()))
    fill_own(edit fixed, edit picks, only_entire_cases: true)
    sort_for_taking(edit fixed)
  }

  fill_own(edit fixed, edit picks, only_entire_cases: false)
}

// Fills the picks from what `take_own` has left, whoever it's fixed to.
pub fn take_others(edit fixed: List<Lot>, take picks: List<Pick>) {
  proved require total(picks) <= free(fixed)
  claim is_moved(old fixed, old picks, fixed, []) and only_gives(old fixed, fixed)
  claim if total(old picks) == 0 {
    every id: Int { diverted(fixed, id) == diverted(old fixed, id) }
  }

  sort_for_taking(edit fixed)
  picking.fill_in_order(edit fixed, edit picks)
}

spec fn takes_only_own(old_fixed: [Lot], old_picks: [Pick], fixed: [Lot], picks: [Pick]) -> Bool {
  is_moved(old_fixed, old_picks, fixed, picks)
    and only_gives(old_fixed, fixed)
    and (every id: Int { diverted(fixed, id) == diverted(old_fixed, id) })
    and picks.size == old_picks.size
    and every i, pick in picks {
      pick.heir == old_picks[i].heir and pick.bottles <= old_picks[i].bottles
    }
}

fn owned_by(fixed: [Lot], heir: Size) -> Int {
  fixed.sum(lot => if lot.fixed_to == heir { lot.free() } else { 0 })
}

fn fill_own(edit fixed: List<Lot>, edit picks: List<Pick>, only_entire_cases: Bool) {
  claim takes_only_own(old fixed, old picks, fixed, picks)

  for edit lot in fixed {
    invariant takes_only_own(old fixed, old picks, fixed, picks)

    at = picks.find_where(pick => lot.fixed_to == pick.heir) else continue
    if only_entire_cases and not (lot.is_case() and lot.free() <= picks[at].bottles) { continue }
    picking.fill(edit picks[at], edit lot)
  }
}

// Loose bottles come first, then opened cases, then whole cases that several heirs already split,
// and last the other whole cases.
fn sort_for_taking(edit fixed: List<Lot>) {
  claim takes_only_own(old fixed, [], fixed, [])

  var heirs_in = Map<Int?, Int>()
  for lot in fixed { heirs_in.increment(lot.case_number) }

  fixed.sort_by(lot => {
    is_intact = lot.is_whole_case() and heirs_in.get(lot.case_number) == 1
    heir = lot.fixed_to else panic("every lot here is fixed")
    (lot.is_case(), lot.is_whole_case(), is_intact, lot.case_number else 0, heir)
  })
}
