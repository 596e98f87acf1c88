import ./lots { BottleValue }

fn case(value: BottleValue, size: Int) -> Lot { Lot(1, value, 1, List.filled(size, 0)) }
fn loose(value: BottleValue, size: Int) -> Lot { Lot(1, value, none, List.filled(size, 0)) }

// Returns how many bottles each heir gets from each lot, in the order that the lots are handed out,
// and the cash that each is still owed.
fn divided(take stock: List<Lot>, take owed: List<Int>) -> (List<List<Int>>, List<Int>) {
  divide(edit stock, edit owed, List.filled(owed.size, 1))
  counts = List.filled_by(owed.size, heir => {
    stock.map(lot => lot.bottles_for(Taker { heir, basis: :remainder }).size)
  })

  (counts, owed)
}

test "cases of about the same value stay whole, and cash makes up the difference" {
  expect divided([case(100, 12), case(90, 12)], [1140, 1140]) == ([[12, 0], [0, 12]], [-60, 60])
}

test "loose bottles close the gap that cases leave" {
  expect divided([loose(10, 12), case(100, 12), case(90, 12)], [1200, 1200])
    == ([[12, 0, 0], [0, 12, 12]], [0, 0])
}

test "a case is split once nobody is owed three quarters of it" {
  expect divided([case(100, 12)], [900, 300]) == ([[12], [0]], [-300, 300])
  expect divided([case(100, 12)], [899, 301]) == ([[8], [4]], [99, -99])
  expect divided([case(100, 12)], [600, 600]) == ([[6], [6]], [0, 0])
}

test "a great bottle goes before a cheaper case" {
  expect divided([case(10, 12), loose(500, 1)], [310, 310]) == ([[1, 0], [0, 12]], [-190, 190])
}

test "an heir who has collected too much gets no more" {
  expect divided([loose(100, 3)], [-50, 350]) == ([[0], [3]], [-50, 50])
}

test "a tie goes to the larger share" {
  var stock: List<Lot> = [loose(100, 1)], owed: List<Int> = [50, 50]
  divide(edit stock, edit owed, [1, 2])
  expect stock[0].takers.all(taker => taker.heir == 1) and stock[0].free() == 0
}

// Heir 1 has a gift of two of its twelve bottles.
fn opened_case(value: BottleValue) -> Lot {
  var lot = case(value, 12)
  lot.allot(Taker { heir: 1, basis: :gift }, 2)
  lot
}

test "the rest of a case goes with its gift, if that heir is owed its value" {
  expect divided([opened_case(100), case(200, 5)], [1000, 1000]) == ([[5, 0], [0, 10]], [0, 0])
  expect divided([opened_case(100)], [1000, 0]) == ([[10], [0]], [0, 0])

  // An heir who only has a gift doesn't get the rest just because it's valued at nothing.
  expect divided([opened_case(0)], [0, 0]) == ([[10], [0]], [0, 0])
}
