// Keeps a statement's time from depending on Postgres's statistics. To those, a new estate has one
// row, and a table has the size that it had when the connection made its plan.
import server/db { Tx }

// For the rest of the transaction, a row is found by its index, however small its table seems.
// Compiling is turned off too, since the estimates that it goes by are no better.
pub fn use_indexes(edit tx: Tx) {
  _ = tx.one<Text>(
    "select set_config('enable_seqscan', 'off', true) || set_config('jit', 'off', true)"
  )
}
