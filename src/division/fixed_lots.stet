// Chooses which of a wine's fixed bottles go to its gifts. Every lot here is fixed to some heir.
import ./lots { Lot }
import ./picking { Pick }

// Fills each pick from its own heir's bottles, as far as they go. The wine has `unfixed` others.
pub fn take_own(edit fixed: List<Lot>, edit picks: List<Pick>, unfixed: Int) {
  if picks.sum(pick => max(pick.bottles - owned_by(fixed, pick.heir), 0)) > unfixed {
    // Some gift needs another heir's bottles, so leave it those that it would rather take.
    sort_for_taking(edit fixed)
    fixed.reverse()
  } else {
    // This only decides which of an heir's bottles are called their gift. It's close to how they
    // were picked, so that fixing a list seldom changes its lines.
    fixed.sort_by(lot => (-lot.free(), not lot.is_whole_case()))
    for edit lot in fixed {
      if lot.is_case() { fill_own(edit picks, edit lot, at_least: lot.free()) }
    }

    sort_for_taking(edit fixed)
  }

  for edit lot in fixed { fill_own(edit picks, edit lot, at_least: 1) }
}

// Fills the picks from what `take_own` has left, whoever it's fixed to.
pub fn take_others(edit fixed: List<Lot>, take picks: List<Pick>) {
  sort_for_taking(edit fixed)
  picking.fill_in_order(edit fixed, edit picks)
}

fn owned_by(fixed: [Lot], heir: Size) -> Int {
  fixed.sum(lot => if lot.fixed_to == heir { lot.free() } else { 0 })
}

fn fill_own(edit picks: List<Pick>, edit lot: Lot, at_least: Int) {
  for edit pick in picks {
    if lot.fixed_to == pick.heir and pick.bottles >= at_least { picking.fill(edit pick, edit lot) }
  }
}

// Loose bottles come first, then opened cases, then whole cases that several heirs already split,
// and last the other whole cases.
fn sort_for_taking(edit fixed: List<Lot>) {
  var heirs_in = Map<Int?, Int>()
  for lot in fixed { heirs_in.increment(lot.case_number) }

  fixed.sort_by(lot => {
    is_intact = lot.is_whole_case() and heirs_in.get(lot.case_number) == 1
    heir = lot.fixed_to else panic("every lot here is fixed")
    (lot.is_case(), lot.is_whole_case(), is_intact, lot.case_number else 0, heir)
  })
}
