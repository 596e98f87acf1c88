// Returns how many bottles each gift gets from each lot: the loose bottles, and then each case.
// The first `opened` cases have lost a bottle.
fn picked(
  loose: Int,
  cases: [Int],
  gifts: [Size],
  take room: List<Int> = [0, 0],
  opened: Int = 0,
) -> List<List<Int>> {
  var stock = List.filled_by(cases.size, i => Lot(1, 100, i, List.filled(cases[i], 0), i < opened))
  stock.push(Lot(1, 100, none, List.filled(loose, 0)))
  pick(
    edit stock,
    List.filled_by(gifts.size, heir => Pick { heir, bottles: gifts[heir] }),
    edit room,
  )
  stock.sort_by(lot => lot.case_number else -1)
  List.filled_by(gifts.size, heir => {
    stock.map(lot => lot.bottles_for(Taker { heir, basis: :gift }).size)
  })
}

test picked {
  // A whole case is used before loose bottles, and loose bottles before a case is opened.
  6, [6], [6]             => [[0, 6]]
  4, [6], [3]             => [[3, 0]]
  2, [6, 12], [14]        => [[2, 0, 12]]
  0, [11, 12], [12]       => [[0, 0, 12]]

  // One gift doesn't spoil a case that suits another.
  0, [6, 12], [3, 6]      => [[0, 0, 3], [0, 6, 0]]
  0, [12, 7, 7], [14, 12] => [[0, 0, 7, 7], [0, 12, 0, 0]]

  // Two small gifts open one case between them.
  0, [6, 12], [5, 5]      => [[0, 0, 5], [0, 0, 5]]
}

test "an heir who has room for the rest of a case opens one of their own" {
  expect picked(0, [6, 12], [5, 5], room: [100, 700]) == [[0, 5, 0], [0, 0, 5]]
  expect picked(0, [6, 12], [5, 5], room: [99, 99]) == [[0, 0, 5], [0, 0, 5]]

  // Another gift leaves that case alone, and loose bottles still come first if they're enough.
  expect picked(0, [12, 12], [1, 1], room: [0, 1100]) == [[0, 1, 0], [0, 0, 1]]
  expect picked(4, [6], [3], room: [300]) == [[3, 0]]
  expect picked(2, [6], [3, 2], room: [300, 0]) == [[0, 3], [2, 0]]
}

test "an only gift that no cases make up takes those that leave its heir least to keep" {
  expect picked(0, [12, 7, 7], [13], room: [100]) == [[0, 0, 6, 7]]
  expect picked(0, [12, 7, 7], [12], room: [500]) == [[0, 12, 0, 0]]
}

test "gifts share the opened cases if those are enough, and otherwise the largest" {
  expect picked(1, [5, 4, 12], [3, 3], opened: 2) == [[1, 2, 0, 0], [0, 3, 0, 0]]
  expect picked(0, [5, 12], [4, 4], opened: 1) == [[0, 0, 4], [0, 0, 4]]

  // A gift that fits either kind leaves the opened case for the other.
  expect picked(0, [6, 6], [6, 2], opened: 1) == [[0, 0, 6], [0, 2, 0]]
}

test "an heir doesn't keep the opened case, if that would make another gift split a whole one" {
  expect picked(0, [11, 12], [3, 4], room: [800, 0], opened: 1) == [[0, 3, 0], [0, 4, 0]]
  expect picked(0, [11, 12], [3, 4], room: [800, 800], opened: 1) == [[0, 3, 0], [0, 0, 4]]
}

test "an heir's room only goes down by a case that they do keep" {
  var stock: List<Lot> = [Lot(1, 100, 1, List.filled(11, 0), has_gaps: true)]
  var room: List<Int> = [800, 0]
  pick(edit stock, [Pick { heir: 0, bottles: 3 }, Pick { heir: 1, bottles: 4 }], edit room)
  expect room == [800, 0]

  stock = [Lot(1, 100, 1, List.filled(11, 0), has_gaps: true)]
  pick(edit stock, [Pick { heir: 0, bottles: 4 }], edit room)
  expect room == [100, 0]
}
