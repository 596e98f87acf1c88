import ./abatement { Demand }
import ./gifts { Stake }
import ./plain

type Few = Int where 0 <= it <= 14
type Order = Int where 1 <= it <= 3
type Cents = BottleValue where it > 0
data SampleStake { promised: Few, order: Order, collected: Few }
data SampleWine { value: Cents, loose: Few, cases: [Few; 3], stakes: [SampleStake; 3] }
type Sample = List<SampleWine> where it.size <= 5

fn cellar(sample: [SampleWine]) -> List<Wine> {
  List.filled_by(sample.size, id => {
    wine = sample[id]
    var stock = List.filled_by(3, i => Lot(id, wine.value, i, List.filled(wine.cases[i], 0)))
    stock.push(Lot(id, wine.value, none, List.filled(wine.loose, 0)))
    stakes = List.filled_by(3, heir => {
      SampleStake { promised, order, collected } = wine.stakes[heir]
      Stake { heir, gift: Demand { bottles: promised, shrink_order: order }, collected }
    })

    Wine { id, value: wine.value, stakes, stock }
  })
}

fn entitlements(proposal: Proposal) -> List<(Int, Int)> {
  proposal.accounts.map(account => (account.gifts, account.remainder))
}

// A plain version, from the spec's words. The gifts take what they can, and the rest is remainder.
test "gifts come first, and the remainder goes by shares" (sample: Sample, shares_of: [Few; 3]) {
  weights: List<Int> = [shares_of[0], shares_of[1], shares_of[2] + 1]
  proposal = propose(weights, cellar(sample))

  var gift_value = 0, remainder_value = 0
  for id, wine in sample {
    bottles = wine.loose + wine.cases.sum() + wine.stakes.sum(stake => stake.collected)
    given = min(bottles, wine.stakes.sum(stake => stake.promised))
    gift_value += given * wine.value
    remainder_value += (bottles - given) * wine.value

    takers = proposal.stock.filter(lot => lot.wine_id == id).flat_map(lot => copy lot.takers)
    if takers.all(taker => taker.basis is :gift) { continue }
    for heir, stake in wine.stakes {
      reserved = takers.count(taker => taker.heir == heir and taker.basis is :gift)
      expect reserved == max(stake.promised - stake.collected, 0)
    }
  }

  expect proposal.accounts.sum(account => account.gifts) == gift_value
  for heir, account in proposal.accounts {
    expect (account.remainder * weights.sum() - remainder_value * weights[heir]).abs()
      < weights.sum()
    expect account.collected == sample.sum(wine => wine.stakes[heir].collected * wine.value)
  }
}

test "each heir's entitlement is right, down to the odd bottle and cent" (
  sample: Sample,
  shares_of: [Few; 3],
) {
  var gift_values = [0; 3], left_over = 0
  for wine in sample {
    bottles = wine.loose + wine.cases.sum() + wine.stakes.sum(stake => stake.collected)
    promised = wine.stakes.map(stake => plain.Gift { bottles: stake.promised, order: stake.order })
    awards = plain.award(bottles, promised)
    for heir, awarded in awards { gift_values[heir] += awarded * wine.value }
    left_over += (bottles - awards.sum()) * wine.value
  }

  weights: List<Int> = [shares_of[0], shares_of[1] + 1, shares_of[2]]
  remainders = plain.split(left_over, weights)
  expect entitlements(propose(weights, cellar(sample)))
    == List.filled_by(3, heir => (gift_values[heir], remainders[heir]))
}

test "handovers change nobody's entitlement" (sample: Sample) {
  var untouched = cellar(sample)
  for edit wine in untouched {
    for edit stake in wine.stakes {
      wine.stock.push(Lot(wine.id, wine.value, none, List.filled(stake.collected, 0)))
      stake.collected = 0
    }
  }

  expect entitlements(propose([3, 0, 1], cellar(sample)))
    == entitlements(propose([3, 0, 1], untouched))
}

test "an heir who took another's gift pays for it" {
  stakes: List<Stake> = [
    Stake { heir: 0, gift: Demand { bottles: 6, shrink_order: 1 }, collected: 0 },
    Stake { heir: 1, gift: Demand { bottles: 0, shrink_order: 1 }, collected: 4 },
  ]
  wine = Wine { id: 1, value: 100, stakes, stock: [Lot(1, 100, none, [1, 2])] }
  expect propose([0, 1], [wine]).accounts == [
    Account { gifts: 600, remainder: 0, collected: 0, allotted: 200, payment: 400 },
    Account { gifts: 0, remainder: 0, collected: 400, allotted: 0, payment: -400 },
  ]
}

expect propose([1, 1], []).accounts.all(account => account.payment == 0)

type OfThree = Int where 0 <= it <= 2
data PlannedCase { wine: OfThree, heir: OfThree, as_gift: Few }
type Plan = List<PlannedCase> where it.size <= 12

// The will is worked out from a division that splits no case and needs no cash, so there is one.
// The cases are alike, since with unlike ones it can take a search of every division to find it.
test "like cases stay whole, whenever whole cases give each heir their gifts and their share" (
  plan: Plan,
  extra_bottles: Few,
  extra_cents: Few,
) {
  (size, value) = (2 + extra_bottles, 1 + extra_cents)
  cases = plan + [PlannedCase { wine: 0, heir: 0, as_gift: 0 }]  // Someone has to have a share.
  var promised = [[0; 3]; 3], weights = [0; 3]
  for case in cases {
    promised[case.wine][case.heir] += min(case.as_gift, size)
    weights[case.heir] += size - min(case.as_gift, size)
  }

  wines = List.filled_by(3, id => {
    stakes = List.filled_by(3, heir => {
      Stake { heir, gift: Demand { bottles: promised[id][heir], shrink_order: 1 }, collected: 0 }
    })

    count = cases.count(case => case.wine == id)
    stock = List.filled_by(count, number => Lot(id, value, number, List.filled(size, 0)))
    Wine { id, value, stakes, stock }
  })

  proposal = propose(weights, wines)
  for lot in proposal.stock {
    expect lot.takers.all(taker => taker.heir == lot.takers[0].heir)
  }

  expect proposal.accounts.all(account => account.payment == 0)
}

test "an heir's room is just what their gifts and handovers leave them owed" (sample: Sample) {
  wines = cellar(sample)
  proposal = propose([3, 0, 1], wines)
  room = room_in(proposal.accounts.map(account => account.remainder), wines)
  for heir, account in proposal.accounts {
    given =
      proposal.stock.sum(lot => lot.value * lot.bottles_for(lots.Taker { heir, basis: :gift }).size)
    expect room[heir] == account.gifts + account.remainder - account.collected - given
  }
}

test "fixed bottles stay with their heir, who gets no others and pays for the excess" {
  stock: List<Lot> = [Lot(1, 100, none, [1, 2, 3, 4], fixed_to: 1), Lot(1, 100, none, [5, 6])]
  expect propose([1, 1], [Wine { id: 1, value: 100, stakes: [], stock }]).accounts == [
    Account { gifts: 0, remainder: 300, collected: 0, allotted: 200, payment: 100 },
    Account { gifts: 0, remainder: 300, collected: 0, allotted: 400, payment: -100 },
  ]
}
