// The numbers of bottles that can be made up of entire cases.

// For each total, `last_case` has the position of the case that first reached it. The rest of that
// total was reached by earlier cases, so following them back uses no case twice.
pub type Totals { sizes: List<Int>, last_case: List<Int?> }

// Finds every total up to `limit`. A size of 0 is passed over. If equal sizes are side by side, or
// have only those between them, that takes one pass over the totals for each size, however many
// cases have it.
pub fn Totals.new(take sizes: List<Int>, limit: Int) -> Totals {
  var last_case = List<Int?>.filled(min(limit, sizes.sum()) + 1, none)
  var reached: List<Int> = [0], tried = 0, last_size = 0
  for at, size in sizes {
    if size == 0 { continue }

    // A case like the one before can only add to the totals that that one reached.
    from = if size == last_size { tried } else { 0 }
    last_size = size
    tried = reached.size
    for i in from..tried {
      total = reached[i] + size
      if total < last_case.size and last_case[total] is none {
        last_case[total] = at
        reached.push(total)
      }
    }
  }

  Totals { sizes, last_case }
}

pub fn Totals.largest_up_to(self, bottles: Int) -> Int {
  @last_case.first_items(bottles + 1).find_last_where(case => case is not none) else 0
}

pub fn Totals.smallest_above(self, bottles: Int) -> Int? {
  for total in bottles + 1..@last_case.size {
    if @last_case[total] is not none { return total }
  }

  none
}

// Finds cases that make up `bottles` with at most `loose` others, and with as few as they can.
pub fn Totals.cases_making_up(self, bottles: Int, loose: Int) -> List<Int>? {
  in_cases = @largest_up_to(bottles)
  if bottles - in_cases <= loose { @cases_for(in_cases) } else { none }
}

// Returns the positions of cases that come to a total that was found.
pub fn Totals.cases_for(self, total: Int) -> List<Int> {
  var cases = List<Int>(), left = total
  while left > 0 {
    at = @last_case[left] else panic("some case reached this total")
    cases.push(at)
    left -= @sizes[at]
  }

  cases
}
