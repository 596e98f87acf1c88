// What the tests of the routes share. They run the real server beside an empty database, on a
// simulated network and clock.
import json
import keys { FakeKeys }
import sql
import server/db { Schema }
import server/scenarios { Reply, TestClient, as_user }
import server/test_db
import ./database
import ./main

const admin_token: Str = "the admin's token for tests"

// The test database accepts any client, so its password is empty.
pub fn fake_keys() -> FakeKeys {
  FakeKeys.with_keys([("DATABASE_URL", "".bytes), ("ADMIN_TOKEN", admin_token.bytes)])
}

pub fn with_server(scene: fn()) { test_db.run(main.main, database.Migrations.steps, scene) }

// What an earlier release's database was like, and how many of the migrations it had run.
pub table OldDatabase     | migrations: Size {
  with_stored_admin_token | 19
  without_wine_name_keys  | 19
  without_fixing          | 21
}

// Starts the server on an earlier release's database, which has these rows.
pub fn with_upgrade(earlier: OldDatabase, rows: Sql, scene: fn()) {
  test_db.run(main.main, database.Migrations.steps[..earlier.migrations], inserts: [rows], scene)
}

pub fn with_token(name: Str, token: Str) -> TestClient {
  as_user(name).with_header("authorization", "Bearer {token}")
}

pub fn admin() -> TestClient { with_token("admin", admin_token) }

pub data Account { id: Int, client: TestClient }

pub fn add_account(name: Str) -> Account {
  body = json.object().text("name", name).text("role", "member").finish()
  id = admin().post("/accounts", body).int_at("id")
  token = admin().post("/accounts/{id}/token", "").text_at("token")
  Account { id, client: with_token(name, token) }
}

// An estate that has an executor and a clerk.
pub data Estate { path: Text, executor: TestClient, clerk: TestClient }

pub fn open_estate(name: Str = "vera") -> Estate {
  id = admin().post("/estates", json.object().text("name", name).finish()).int_at("id")
  (executor, clerk) = (add_account("{name}-executor"), add_account("{name}-clerk"))
  estate = Estate { path: "/estates/{id}", executor: executor.client, clerk: clerk.client }
  expect estate.appoint(executor, `{"part":"executor"}`).status() == 204
  expect estate.appoint(clerk, `{"part":"clerk"}`).status() == 204
  estate
}

// Starts with an estate that has one heir, and one find of bottles 1 to 6. The scene gets it as
// each of its three clerks sees it. Making it takes no requests, since a race is run hundreds of
// times.
pub fn with_three_clerks(more_rows: Sql = "select", scene: fn([Estate])) {
  rows: Sql = """
    insert into estate (name, last_bottle, last_case) values ('vera', 6, 1);
    insert into account (name, role, token_hash)
      select name, 'member', sha256(name::bytea) from unnest(array['eve', 'cal', 'cam', 'cat']) name;
    insert into member (estate_id, account_id, part)
      values (1, 2, 'executor'), (1, 3, 'clerk'), (1, 4, 'clerk'), (1, 5, 'clerk');
    insert into heir (estate_id, name, share) values (1, 'ann', 1);
    insert into wine (estate_id, name, value_cents) values (1, 'Latour', 100);
    insert into movement (estate_id, kind, bottles, wine_id, note, recorded_by)
      values (1, 'found', array[1, 2, 3, 4, 5, 6], 1, '', 3);
    insert into bottle (estate_id, number, wine_id, case_number) select 1, generate_series(1, 6), 1, 1
    """
  test_db.run(main.main, database.Migrations.steps, inserts: [rows, more_rows], () => {
    names: List<Str> = ["cal", "cam", "cat"]
    scene(names.map(name => Estate {
      path: "/estates/1",
      executor: with_token("eve", "eve"),
      clerk: with_token(name, name),
    }))
  })
}

pub fn Estate.appoint(self, account: Account, body: Str) -> Reply {
  admin().put("{@path}/members/{account.id}", body)
}

pub fn Estate.add_wine(self, name: Str) -> Int {
  @clerk.post("{@path}/wines", json.object().text("name", name).finish()).int_at("id")
}

pub data Heir { id: Int, client: TestClient }

// Adds an heir who has an account.
pub fn Estate.add_heir(self, name: Str, share: Int) -> Heir {
  body = json.object().text("name", name).int("share", share).finish()
  (id, account) = (@executor.post("{@path}/heirs", body).int_at("id"), add_account(name))
  appointment = json.object().text("part", "heir").int("heir_id", id).finish()
  expect @appoint(account, appointment).status() == 204
  Heir { id, client: account.client }
}

pub fn Estate.find(self, wine_id: Int, cases: [Int], loose: Int = 0) -> Reply {
  body = json.object().int("wine_id", wine_id).put("cases", cases).int("loose", loose).finish()
  @clerk.post("{@path}/finds", body)
}

pub fn Estate.sell(self, bottles: [Int]) -> Reply {
  body = json.object().put("bottles", bottles).int("proceeds_cents", 5000).finish()
  @clerk.post("{@path}/sales", body)
}

pub fn Estate.lose(self, bottles: [Int]) -> Reply {
  @clerk.post("{@path}/losses", json.object().put("bottles", bottles).finish())
}

pub fn Estate.hand_over(self, heir_id: Int, bottles: [Int]) -> Reply {
  body = json.object().put("bottles", bottles).int("heir_id", heir_id).finish()
  @clerk.post("{@path}/handovers", body)
}

pub fn Estate.void(self, movement_id: Int) -> Reply {
  @clerk.post("{@path}/movements/{movement_id}/void", `{"reason":"a slip"}`)
}

pub fn Estate.give(self, heir_id: Int, wine_id: Int, bottles: Int, shrink_order: Int) -> Reply {
  body = json.object().int("bottles", bottles).int("shrink_order", shrink_order).finish()
  @executor.put("{@path}/heirs/{heir_id}/gifts/{wine_id}", body)
}

pub fn Estate.value(self, wine_id: Int, cents: Int) -> Reply {
  @executor.put(
    "{@path}/wines/{wine_id}/valuation",
    json.object().int("value_cents", cents).finish(),
  )
}

pub fn Estate.take_back(self, wine_id: Int) -> Reply {
  @executor.delete("{@path}/wines/{wine_id}/valuation")
}

pub fn Estate.fix_lists(self) -> Reply { @executor.post("{@path}/allotment", "") }

pub fn Estate.fix(self, heir_id: Int, bottles: [Int]) -> Reply {
  @executor.post(
    "{@path}/heirs/{heir_id}/allotment",
    json.object().put("bottles", bottles).finish(),
  )
}

pub fn Estate.release(self, bottles: [Int]) -> Reply {
  @executor.post("{@path}/allotment/releases", json.object().put("bottles", bottles).finish())
}

pub fn Estate.release_all(self) -> Reply { @executor.delete("{@path}/allotment") }

pub fn Estate.collection(self, client: TestClient, heir_id: Int) -> Reply {
  client.get("{@path}/heirs/{heir_id}/collection")
}

// ## Estates to start from

// The ids of their heirs and wines.
pub const ann = 1
pub const bo = 2
pub const red = 1
pub const white = 2

// Ann, Bo and perhaps Cy have these shares. The only wine is Red, which is worth 10,000 cents.
pub fn with_red(shares: [Int] = [1, 1], cases: [Int] = [6, 6], loose: Int = 0, scene: fn(Estate)) {
  with_server(() => {
    estate = open_estate()
    names: List<Str> = ["ann", "bo", "cy"]
    for i, share in shares { _ = estate.add_heir(names[i], share) }
    _ = (estate.add_wine("Red"), estate.value(red, 10_000), estate.find(red, cases, loose))
    scene(estate)
  })
}

// Ann and Bo have a share each. Red has bottles 1 to 12, in two cases. White is worth 4,000 cents,
// and movement 2 found its loose bottles 13 to 15.
pub fn with_red_and_white(scene: fn(Estate)) {
  with_red(estate => {
    _ = (estate.add_wine("White"), estate.value(white, 4000), estate.find(white, [], loose: 3))
    scene(estate)
  })
}
