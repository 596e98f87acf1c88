import ./plain

fn kept(stock: Size, demands: [(Size, Int)]) -> List<Int> {
  abate(stock, demands.map(((bottles, shrink_order)) => Demand { bottles, shrink_order }))
}

test kept {
  20, [(6, 1), (12, 2)]        => [6, 12]
  14, [(6, 1), (12, 2)]        => [2, 12]
  14, [(12, 2), (6, 1)]        => [12, 2]
  5, [(6, 1), (12, 2)]         => [0, 5]
  9, [(6, 1), (12, 1)]         => [3, 6]
  1, [(1, 1), (1, 1)]          => [1, 0]
  8, [(4, 2), (4, 3), (12, 2)] => [1, 4, 3]
  0, [(6, 1), (0, 0)]          => [0, 0]
  3, []                        => []
}

test "any three small gifts shrink as they do in the plain version" {
  choices = List.filled_by(12, i => plain.Gift { bottles: i / 3, order: i % 3 })
  for n in 0..12 * 12 * 12 {
    gifts = [choices[n % 12], choices[n / 12 % 12], choices[n / 144]]
    demands = gifts.map(gift => Demand { bottles: gift.bottles, shrink_order: gift.order })
    for stock in 0..=9 { expect abate(stock, demands) == plain.award(stock, gifts) }
  }
}
