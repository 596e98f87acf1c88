// Splits a whole number of bottles or cents in proportion, with none left over.

type Whole = Decimal(0)

// Each part is rounded down, and the odd units go to the parts that lost most by that, or to the
// earlier of two that lost the same.
pub fn apportion(total: Int, weights: [Int]) -> List<Int> {
  require total >= 0, weights.all(weight => weight >= 0), weights.sum() > 0
  claim result.size == weights.size and result.sum() == total
  claim every i in 0..weights.size { is_fair(result[i], total, weights[i], weights.sum()) }
  claim every i in 0..weights.size { result[i] >= 0 and (weights[i] > 0 or result[i] == 0) }
  claim if total <= weights.sum() {
    every i in 0..weights.size { result[i] <= weights[i] }
  }

  parts = Whole.units(total).split_by_weights(weights) else panic("a weight is positive")
  parts.map(part => part.units)
}

// The part is less than one unit from its exact share of the total.
pub spec fn is_fair(part: Int, total: Int, weight: Int, all_weights: Int) -> Bool {
  (part - 1) * all_weights < total * weight < (part + 1) * all_weights
}

// `parts` is what `apportion` returns. The limits are those of an Int and a List.
pub spec fn is_apportioned(total: Int, weights: [Int], parts: [Int]) -> Bool {
  0 <= total <= Int.max_value()
    and weights.size <= 1 << 48
    and (every weight in weights { 0 <= weight <= Int.max_value() })
    and apportioned(total, weights) is some(each)
    and each == parts
}

// To a proof, this is none if the call doesn't return.
fn apportioned(total: Int, weights: [Int]) -> List<Int>? { apportion(total, weights) }

test apportion {
  100, [1, 1, 1] => [34, 33, 33]
  1, [1, 11]     => [0, 1]
  7, [0, 2, 0]   => [0, 7, 0]
  0, [3, 4]      => [0, 0]
}
