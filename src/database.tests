// Sends the database what a faulty route might, to test that its own rules refuse it.
import keys { KeyChecks }
import sql
import server/db { Db }
import server/scenarios
import server/test_db
import ./scenes { with_three_clerks }

with scenarios, Keys, KeyChecks = scenes.fake_keys()

// Movement 1 found bottles 1 to 6, 2 sold bottle 1, 3 handed over bottle 2, and 4 is a void loss.
// Expects the statement to be refused by the rule with this name.
fn expect_refused(rule: Str, statement: Sql) {
  with_three_clerks(desks => {
    estate = desks[0]
    _ = (estate.sell([1]), estate.hand_over(1, [2]), estate.lose([3]))
    expect estate.void(4).status() == 200
    with db.Pool = db.new_pool(), Db = test_db.of_scene() {
      var refusal = ""
      db.transaction(tx => tx.execute(db.unchecked(statement))) catch e { refusal = "{e}" }
      expect refusal.contains(rule)
    }
  })
}

test "a movement is never edited" {
  expect_refused(
    "movement_is_only_voided",
    each(
      "update movement set kind = 'lost', heir_id = null where id = 3",
      "update movement set bottles = array[6] where id = 2",
      "update movement set proceeds_cents = 1 where id = 2",
    ),
  )
}

test "a movement is never deleted, even once it's void" {
  expect_refused("movement_stays_on_record", "delete from movement where id = 4")
}

test "a void is final" {
  expect_refused("void_is_final", "update movement set void_reason = 'another' where id = 4")
}

test "a departure can't list one bottle and take another" {
  expect_refused(
    "departure_has_what_it_lists",
    """
      with loss as (
        insert into movement (estate_id, kind, bottles, note, recorded_by)
        values (1, 'lost', array[5], '', 3) returning id)
      update bottle set left_by = (select id from loss) where number = 6
      """,
  )
}

test "a bottle only leaves by a departure that lists it, and is back once that's void" {
  expect_refused(
    "departure_has_what_it_lists",
    each(
      "update bottle set left_by = 1 where number = 5",
      "update bottle set left_by = 2 where number = 5",
      "update bottle set left_by = 4 where number = 3",
      "update movement set voided_at = now() where id = 2",
    ),
  )
}
