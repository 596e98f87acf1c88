// Clerks record the bottles that leave the cellar. These and the finds are the estate's journal.
import error
import json { Json }
import sql { Row }
import server/db { Page, Tx }
import server/http { Created }
import server/row
import server/row_ids { Id }
import server/verbs { Verbs }
import ./access { Clerk, Movements, Steward }
import ./cellar
import ./fields { Name, Note, Paging, max_bottles_moved }
import ./plans

pub fn add_routes(edit router: http.Router<Text>) {
  router.change("POST /estates/:estate_id/sales", record_sale)
  router.change("POST /estates/:estate_id/losses", record_loss)
  router.with(cellar.limits, group => {
    group.change("POST /estates/:estate_id/handovers", record_handover)
  })

  router.query("GET /estates/:estate_id/movements", list_movements)
  router.change("POST /estates/:estate_id/movements/:id/void", void_movement)
}

type Kind = found | sold | lost | handed_over
Kind is Json
Kind is Row

data Movement is Json, Row {
  id: Id<Movements>,
  kind: Kind,
  bottles: List<Int>,
  wine_id: Int?,
  heir_id: Int?,
  proceeds_cents: Int?,
  note: Text,
  recorded_by: Int,
  recorded_at: Moment,
  voided_by: Int?,
  voided_at: Moment?,
  void_reason: Text?,
}

const max_bottles_on_a_page = 10 * max_bottles_moved

data MovementSize is Row { id: Int, bottles: Int }

fn list_movements(steward: Steward, edit tx: Tx, paging: Paging) -> Page<Movement> {
  sizes: sql.Rows<MovementSize> =
    "select id, cardinality(bottles) as bottles from {steward.movements()}"
  var wanted = paging.page(), bottles = 0
  for at, movement in tx.page<MovementSize>(sizes, "id", paging.page()).items {
    bottles += movement.bottles
    if bottles > max_bottles_on_a_page {
      wanted.limit = at
      break
    }
  }

  tx.page<Movement>(steward.movements(), "id", wanted)
}

pub type Numbers = List<Int> where 1 <= it.size <= max_bottles_moved
type Proceeds = Int where 0 <= it <= 10_000_000_000_000

data NewSale is Json { bottles: Numbers, proceeds_cents: Proceeds, note: Note = "" }
data NewLoss is Json { bottles: Numbers, note: Note = "" }
data NewHandover is Json { bottles: Numbers, heir_id: Int, note: Note = "" }

data Departure { kind: Kind, note: Text, heir_id: Int? = none, proceeds_cents: Int? = none }

fn record_sale(clerk: Clerk, edit tx: Tx, new: NewSale) -> Created<Movement> {
  sale = Departure { kind: :sold, note: new.note, proceeds_cents: new.proceeds_cents }
  Created(take_out(clerk, edit tx, new.bottles, sale))
}

fn record_loss(clerk: Clerk, edit tx: Tx, new: NewLoss) -> Created<Movement> {
  Created(take_out(clerk, edit tx, new.bottles, Departure { kind: :lost, note: new.note }))
}

// Unfixed bottles needn't be on the heir's list. The next proposal charges the heir for whatever
// they took.
fn record_handover(clerk: Clerk, edit tx: Tx, new: NewHandover) -> Created<Movement> {
  if not clerk.steward().has_heir(edit tx, new.heir_id) {
    fail error.not_found("the estate has no such heir")
  }

  handover = Departure { kind: :handed_over, note: new.note, heir_id: new.heir_id }
  Created(take_out(clerk, edit tx, new.bottles, handover))
}

// All of the bottles leave, or none does.
fn take_out(clerk: Clerk, edit tx: Tx, numbers: [Int], departure: Departure) -> Movement {
  bottles = require_held(clerk.steward(), edit tx, numbers)
  if departure.heir_id is some(id) { require_theirs(clerk.steward(), edit tx, bottles, id) }

  Departure { kind, note, heir_id, proceeds_cents } = departure
  movement = row.required(tx.execute_one<Movement>("""
    insert into {clerk.movements()} (kind, bottles, heir_id, proceeds_cents, note, recorded_by)
    values ({kind}, {numbers}::bigint[], {heir_id}, {proceeds_cents}, {note}, {clerk.account_id})
    returning *
    """))
  tx.execute(
    "update {clerk.bottles()} set left_by = {movement.id} where {plans.has_number_in(numbers)}"
  )
  movement
}

data Voiding is Json { reason: Name }

// Undoes a movement that was recorded by mistake, or a loss whose bottles have turned up. The
// journal keeps it.
fn void_movement(clerk: Clerk, edit tx: Tx, id: Int, voiding: Voiding) -> Movement {
  movement = error.found(tx.find<Movement>(clerk.movements(), id))
  if movement.voided_at is not none {
    fail error.conflict("it's void already", code: "already_void")
  }

  voided = row.required(tx.one<Int>("""
    select coalesce(sum(cardinality(bottles)), 0) from {clerk.movements()}
    where voided_at > now() - {24h}
    """))
  fields.check_quota(
    voided + movement.bottles.size,
    fields.max_voided_in_a_day,
    "bottles in the movements that it voids in 24 hours",
  )

  if movement.kind is :found {
    _ = require_held(clerk.steward(), edit tx, movement.bottles)
    tx.execute("""
      update {clerk.bottles()} set is_struck_off = true where {plans.has_number_in(movement.bottles)}
      """)
  } else {
    tx.execute("update {clerk.bottles()} set left_by = null where left_by = {id}")
  }

  row.required(tx.execute_one<Movement>("""
    update {clerk.movements()}
    set voided_by = {clerk.account_id}, voided_at = now(), void_reason = {voiding.reason}
    where id = {id} returning *
    """))
}

pub data Whereabouts is Row { number: Int, wine_id: Int, left_by: Int?, fixed_to: Int? }

pub fn require_held(steward: Steward, edit tx: Tx, numbers: [Int]) -> List<Whereabouts> {
  error.check(Set.of(numbers).size == numbers.size, "a bottle is listed twice")
  rows = tx.all<Whereabouts>("""
    select known.*, (select heir_id from {steward.fixings()} where number = known.number) as fixed_to
    from unnest({numbers}::bigint[]) wanted (number) cross join lateral (
      select number, wine_id, left_by from {steward.bottles()} where number = wanted.number
      {plans.one_by_one}
    ) known
    """)
  left_by = Map.of(rows, bottle => (bottle.number, bottle.left_by))
  for number in numbers {
    departure = left_by.get(number) else fail error.not_found("the estate has no bottle {number}")
    if departure is some(id) {
      fail error.conflict("bottle {number} has already left, in movement {id}", code: "not_held")
    }
  }

  rows
}

// A fixed bottle only goes to the heir whose list it's on, who may be taking it for a gift.
fn require_theirs(steward: Steward, edit tx: Tx, bottles: [Whereabouts], heir_id: Int) {
  fixed = bottles.filter(bottle => bottle.fixed_to is not none)
  if fixed.is_empty() { return }

  numbers = Set.of(fixed.map(bottle => bottle.number))
  wine_ids = Set.of(fixed.map(bottle => bottle.wine_id)).keys()
  for listing in cellar.fixed_listings(steward, edit tx, wine_ids) {
    if listing.heir_id != heir_id and numbers.has(listing.number) {
      fail error.conflict("bottle {listing.number} is on another heir's list", code: "not_theirs")
    }
  }
}
