// Keeps a statement's time from depending on Postgres's statistics. To those, a new estate has one
// row, and a table has the size that it had when the connection made its plan.
import sql
import server/db { Tx }

// For the rest of the transaction, a row is found by its index, however small its table seems.
// Compiling is turned off too, since the estimates that it goes by are no better.
pub fn use_indexes(edit tx: Tx) {
  _ = tx.one<Text>(
    "select set_config('enable_seqscan', 'off', true) || set_config('jit', 'off', true)"
  )
}

pub type OfNumber {}
pub type OfWine {}

// Use these in place of `= any(…)`, for which Postgres may compare each of an estate's rows with
// each item. Given `is true`, it has to hash the items. So at worst, it reads the estate once.
pub fn has_number_in(numbers: [Int]) -> sql.Fragment<OfNumber> {
  """
    number between {numbers.min()} and {numbers.max()}
      and (number in (select unnest({numbers}::bigint[]))) is true
    """
}

pub fn has_wine_in(ids: [Int]) -> sql.Fragment<OfWine> {
  """
    wine_id between {ids.min()} and {ids.max()}
      and (wine_id in (select unnest({ids}::bigint[]))) is true
    """
}
