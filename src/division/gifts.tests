// Takes each heir's promised bottles, shrink order and collected bottles, and returns what each is
// awarded and has reserved.
fn filled(held: Int, heirs: [(Size, Int, Size)]) -> List<(Int, Int)> {
  var stock: List<Lot> = [Lot(1, 100, none, List.filled(held, 0))]
  stakes = List.filled_by(heirs.size, heir => {
    (bottles, shrink_order, collected) = heirs[heir]
    Stake { heir, gift: Demand { bottles, shrink_order }, collected }
  })

  var room = List.filled(heirs.size, 0)
  fill(edit stock, stakes, collected_by_others: 0, edit room)
    .map(filling => (filling.awarded, filling.reserved))
}

test filled {
  20, [(6, 1, 0), (12, 2, 0)]            => [(6, 6), (12, 12)]
  14, [(6, 1, 0), (12, 2, 0)]            => [(2, 2), (12, 12)]

  // Collecting part of a gift, or more than all of it, leaves less to reserve.
  10, [(6, 1, 0), (12, 2, 4)]            => [(2, 2), (12, 8)]
  20, [(6, 1, 8)]                        => [(6, 0)]

  // Collecting early doesn't save a gift from shrinking, or shrink another.
  8, [(6, 1, 6), (12, 2, 0)]             => [(2, 0), (12, 8)]

  // An heir with no gift took some, so the first gift to shrink is the first to go without.
  13, [(6, 1, 0), (12, 2, 0), (0, 0, 5)] => [(6, 1), (12, 12), (0, 0)]
}
