// The executor fixes bottles to heirs, so that their lists stay put, and releases them again.
import error
import json { Json }
import server/db { Tx }
import server/http
import server/verbs { Verbs }
import ./access { Executor }
import ./cellar
import ./inputs { NoBody }
import ./movements { Numbers, Whereabouts }
import ./plans

pub fn add_routes(edit router: http.Router<Text>) {
  router.with(cellar.limits, group => group.change("POST /estates/:estate_id/allotment", fix_lists))
  router.change("POST /estates/:estate_id/heirs/:heir_id/allotment", fix_to_heir)
  router.change("POST /estates/:estate_id/allotment/releases", release)
  router.change("DELETE /estates/:estate_id/allotment", release_all)
}

data Chosen is Json { bottles: Numbers }

// How many of the estate's held bottles are fixed.
data Tally is Json { fixed: Int }

// The estate is locked, so no movement comes between working out the lists and fixing them.
fn fix_lists(executor: Executor, edit tx: Tx, _: NoBody) -> Tally {
  division = cellar.read_records(executor.steward(), edit tx).divide()
  unfixed = division.listings().filter(listing => listing.fixed_to != listing.heir_id)
  for heir_id, listings in unfixed.group_by(listing => listing.heir_id) {
    fix(executor, edit tx, heir_id, listings.map(listing => listing.number))
  }

  tally(executor, edit tx)
}

fn fix_to_heir(executor: Executor, edit tx: Tx, heir_id: Int, chosen: Chosen) -> Tally {
  if not executor.steward().has_heir(edit tx, heir_id) { fail error.not_found() }
  bottles = movements.require_held(executor.steward(), edit tx, chosen.bottles)
  require_valued(executor, edit tx, bottles)
  fix(executor, edit tx, heir_id, chosen.bottles)
  tally(executor, edit tx)
}

fn release(executor: Executor, edit tx: Tx, chosen: Chosen) -> Tally {
  _ = movements.require_held(executor.steward(), edit tx, chosen.bottles)
  tx.execute("delete from {executor.fixings()} where {plans.has_number_in(chosen.bottles)}")
  tally(executor, edit tx)
}

fn release_all(executor: Executor, edit tx: Tx, _: NoBody) -> Tally {
  tx.execute("delete from {executor.fixings()}")
  tally(executor, edit tx)
}

// A fixed bottle has to be on its heir's list, and a wine with no valuation is on none.
fn require_valued(executor: Executor, edit tx: Tx, bottles: [Whereabouts]) {
  unvalued = Set.of(tx.all<Int>("select id from {executor.wines()} where value_cents is null"))
  if bottles.first_where(bottle => unvalued.has(bottle.wine_id)) is some(bottle) {
    fail error.conflict("bottle {bottle.number} has no valuation", code: "no_valuation")
  }
}

fn fix(executor: Executor, edit tx: Tx, heir_id: Int, numbers: [Int]) {
  tx.execute("""
    insert into {executor.fixings()} (number, heir_id) select unnest({numbers}::bigint[]), {heir_id}
    on conflict (estate_id, number) do update set heir_id = excluded.heir_id
    """)
}

fn tally(executor: Executor, edit tx: Tx) -> Tally {
  fixed = plans.count_in_both(
    edit tx,
    "select number from {executor.fixings()}",
    "select number from {executor.steward().bottles()} where left_by is null",
  )
  Tally { fixed }
}
