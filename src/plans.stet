// Keeps a statement's time from depending on Postgres's statistics.
//
// To those, a new estate has one row, however large it has grown, and a table has the size that it
// had when the connection made its plan. So Postgres sees no harm in reading all of an estate's
// rows once for each row of something else, and a request that should take a second times out.
// Each thing here rules out such a plan, and so do the partial indexes in database.stet.
// test/new-estate.py times every route in a new estate.
import sql { Row }
import server/db { Tx }
import server/marks
import server/row

// ## Transactions

// For the rest of the transaction, a row is found by its index, however small its table seems.
// Compiling is turned off too, since the estimates that it goes by are no better. A `query` or a
// `change` in an estate gets this as its caller is admitted.
pub fn use_indexes(edit tx: Tx) {
  _ = tx.one<Text>(
    "select set_config('enable_seqscan', 'off', true) || set_config('jit', 'off', true)"
  )
}

// A `read` route is admitted in a transaction that has ended, so it reads the estate through this,
// in place of `db.snapshot`.
pub fn snapshot<R>(read: marks.Snapshot<Tx, R>) -> R {
  db.snapshot(tx => {
    use_indexes(edit tx)
    read(edit tx)
  })
}

// ## In place of a join

// Ends a lateral subquery that finds one row by its whole key. Postgres can't turn that into a
// join, so it looks up each row by itself.
pub const one_by_one: Sql = "limit 1"

pub data Numbered is Row { number: Int }

// Counts the bottles that are among both. Every plan for `intersect` reads each side once.
pub fn count_in_both(edit tx: Tx, left: sql.Rows<Numbered>, right: sql.Rows<Numbered>) -> Int {
  row.required(tx.one<Int>("""
    select count(*) from (select number from {left} a intersect select number from {right} b) in_both
    """))
}

// ## In place of `= any(…)`, or of a subquery for each item
// Given `is true`, Postgres has to hash the items. So at worst, it reads the estate once.

pub type OfNumber {}
pub type OfWine {}

pub fn has_number_in(numbers: [Int]) -> sql.Fragment<OfNumber> {
  """
    number between {numbers.min()} and {numbers.max()}
      and (number in (select unnest({numbers}::bigint[]))) is true
    """
}

pub fn has_wine_in(ids: [Int]) -> sql.Fragment<OfWine> {
  """
    wine_id between {ids.min()} and {ids.max()}
      and (wine_id in (select unnest({ids}::bigint[]))) is true
    """
}
