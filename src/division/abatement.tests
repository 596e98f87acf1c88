fn kept(stock: Size, demands: [(Size, Int)]) -> List<Int> {
  abate(stock, demands.map(((bottles, shrink_order)) => Demand { bottles, shrink_order }))
}

test kept {
  20, [(6, 1), (12, 2)]        => [6, 12]
  14, [(6, 1), (12, 2)]        => [2, 12]
  14, [(12, 2), (6, 1)]        => [12, 2]
  5, [(6, 1), (12, 2)]         => [0, 5]
  9, [(6, 1), (12, 1)]         => [3, 6]
  1, [(1, 1), (1, 1)]          => [1, 0]
  8, [(4, 2), (4, 3), (12, 2)] => [1, 4, 3]
  0, [(6, 1), (0, 0)]          => [0, 0]
  3, []                        => []
}
