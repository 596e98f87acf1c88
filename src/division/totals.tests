import ./plain

type CaseSize = Int where 0 <= it <= 7
type Sizes = List<CaseSize> where it.size <= 8
type Limit = Int where 0 <= it <= 40

test "it finds the totals that trying every choice does" (drawn: Sizes, limit: Limit) {
  sizes = drawn.map(size => Int(size))
  for in_order in [sizes, sizes.sorted()] {
    totals = Totals(in_order, limit)
    expected = List.filled_by(limit + 1, n => n).filter(n => plain.make_up(n, sizes, spare: 0))
    for n in 0..=limit {
      expect totals.largest_up_to(n) == expected.last_where(total => total <= n)
      expect totals.smallest_above(n) == expected.first_where(total => total > n)
      expect (totals.cases_making_up(n, loose: 2) is not none) == plain.make_up(n, sizes, spare: 2)
    }

    for total in expected {
      cases = totals.cases_for(total)
      expect cases.sum(at => in_order[at]) == total and Set.of(cases).size == cases.size
    }
  }
}
