// Works out how the gifts of one wine shrink when there aren't enough bottles.
import ./shares

// A demand with a lower `shrink_order` shrinks first, and those with the same shrink in proportion.
pub data Demand { bottles: Size, shrink_order: Int }

// Returns how many of the `stock` each demand gets.
pub fn abate(stock: Size, demands: [Demand]) -> List<Int> {
  claim result.size == demands.size
  claim every i in 0..demands.size { 0 <= result[i] <= demands[i].bottles }

  // No more is cut than has to be.
  claim result.sum() == min(stock, demands.sum(demand => demand.bottles))

  // A demand only loses a bottle once all that come before it have lost everything.
  claim keeps_order(demands, result)
  claim keeps_proportion(demands, result)

  var kept: List<Int> = demands.map(demand => demand.bottles)
  while kept.sum() > stock {
    invariant kept.size == demands.size
    invariant every i in 0..demands.size { 0 <= kept[i] <= demands[i].bottles }
    invariant kept.sum() >= min(stock, demands.sum(demand => demand.bottles))
    invariant keeps_order(demands, kept)
    invariant keeps_proportion(demands, kept)
    invariant kept.sum() <= stock or is_all_or_nothing(demands, kept)

    order = next_to_shrink(demands, kept) else panic("some demand has a bottle")
    tier =
      List.filled_by(kept.size, i => if demands[i].shrink_order == order { kept[i] } else { 0 })
    excess = kept.sum() - stock
    left = shares.apportion(max(tier.sum() - excess, 0), tier)

    // This order had everything until now, and no other order changes.
    spec before = kept
    prove every i in 0..demands.size {
      tier[i] == if demands[i].shrink_order == order { demands[i].bottles } else { 0 }
    }

    prove tier.sum() == demanded_at(demands, order)
    kept = List.filled_by(kept.size, i => kept[i] - tier[i] + left[i])
    prove every i in 0..demands.size {
      kept[i] == if demands[i].shrink_order == order { left[i] } else { before[i] }
    }

    prove kept_at(demands, kept, order) == left.sum()
    prove every other: Int {
      other == order or kept_at(demands, kept, other) == kept_at(demands, before, other)
    }

    prove kept.sum() == before.sum() - tier.sum() + left.sum()
    prove if kept.sum() > stock {
      every i in 0..demands.size { left[i] == 0 }
    }
  }

  kept
}

// `kept` is what `abate` returns. The limits are those of a Size and a List.
pub spec fn is_abated(stock: Int, demands: [Demand], kept: [Int]) -> Bool {
  0 <= stock <= 1 << 56
    and demands.size <= 1 << 48
    and abated(stock, demands) is some(each)
    and each == kept
}

// To a proof, this is none if the call doesn't return.
fn abated(stock: Size, demands: [Demand]) -> List<Int>? { abate(stock, demands) }

pub spec fn keeps_order(demands: [Demand], kept: [Int]) -> Bool {
  kept.size == demands.size and every i in 0..demands.size {
    every j in 0..demands.size {
      if kept[i] < demands[i].bottles and demands[j].shrink_order < demands[i].shrink_order {
        kept[j] == 0
      }
    }
  }
}

// Each demand gets less than a bottle from its exact share of what's kept for its order.
pub spec fn keeps_proportion(demands: [Demand], kept: [Int]) -> Bool {
  kept.size == demands.size and every i, demand in demands {
    demand.bottles == 0
      or shares.is_fair(
        kept[i],
        kept_at(demands, kept, demand.shrink_order),
        demand.bottles,
        demanded_at(demands, demand.shrink_order),
      )
  }
}

spec fn demanded_at(demands: [Demand], order: Int) -> Int {
  demands.sum(demand => if demand.shrink_order == order { demand.bottles } else { 0 })
}

spec fn kept_at(demands: [Demand], kept: [Int], order: Int) -> Int {
  require kept.size == demands.size

  range_list(0, demands.size).sum(i => if demands[i].shrink_order == order { kept[i] } else { 0 })
}

// The demands with one order either all have everything, or all have nothing.
spec fn is_all_or_nothing(demands: [Demand], kept: [Int]) -> Bool {
  kept.size == demands.size and every i in 0..demands.size {
    every j in 0..demands.size {
      if kept[i] > 0 and demands[j].shrink_order == demands[i].shrink_order {
        kept[j] == demands[j].bottles
      }
    }
  }
}

// Returns the lowest order among the demands that still have bottles.
fn next_to_shrink(demands: [Demand], kept: [Int]) -> Int? {
  require kept.size == demands.size
  claim every i in 0..kept.size {
    if kept[i] > 0 { result is some(order) and order <= demands[i].shrink_order }
  }

  claim if result is some(order) {
    any i in 0..kept.size { kept[i] != 0 and demands[i].shrink_order == order }
  }

  var lowest: Int? = none
  for i, demand in demands {
    if kept[i] == 0 { continue }
    if lowest is some(order) and order <= demand.shrink_order { continue }
    lowest = demand.shrink_order
  }

  lowest
}
