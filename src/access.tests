import keys { KeyChecks }
import server/access_test { Customer }
import server/request_search
import server/scenarios { TestClient }
import server/test_db
import ./scenes { Estate, add_account, admin, open_estate, with_server }

with scenarios, Keys, KeyChecks = scenes.fake_keys()

fn record_movements(estate: Estate, name: Str, wine: Int, heir_id: Int) {
  // The test knows whose a bottle is by its number, so each estate skips to a run of its own.
  skipped = if name == access_test.names[0] { 100 } else { 200 }
  _ = estate.void(estate.find(wine, [], loose: skipped).int_at("id"))
  _ = estate.find(wine, [6], loose: 24)
  _ = (estate.hand_over(heir_id, [skipped + 29]), estate.sell([skipped + 30]))

  _ = (estate.fix(heir_id, [skipped + 21, skipped + 22]), estate.release([skipped + 21]))

  // A bottle only leaves once, so these are voided, for the test to send again.
  for (route, body) in [
    ("sales", two_bottles(skipped + 23, name).int("proceeds_cents", 9).finish()),
    ("losses", two_bottles(skipped + 25, name).finish()),
    ("handovers", two_bottles(skipped + 27, name).int("heir_id", heir_id).finish()),
  ] {
    reply = estate.clerk.post("{estate.path}/{route}", body)
    expect estate.void(reply.int_at("id")).status() == 200
  }
}

fn two_bottles(first: Int, name: Str) -> json.Writer {
  json.object().put("bottles", [first, first + 1]).text("note", "{name}'s affair")
}

// The test can't make up a cursor, so it has to be shown one for each list.
fn turn_page(client: TestClient, path: Str) {
  next = client.get("{path}?limit=1").text_at("next")
  expect client.get("{path}?after={next}").status() == 200
}

fn set_up_estate(name: Str) -> Customer {
  estate = open_estate(name)
  (heir, spare) = (estate.add_heir("{name}-heir", 1), add_account("{name}-spare"))
  _ = (estate.add_heir("{name}-cousin", 1), estate.appoint(spare, `{"part":"clerk"}`))
  wines = [estate.add_wine("{name}'s claret"), estate.add_wine("{name}'s port")]
  for wine in wines {
    _ = (estate.value(wine, 100), estate.give(heir.id, wine, 2, shrink_order: 1))
  }

  record_movements(estate, name, wines[0], heir.id)
  _ = estate.collection(heir.client, heir.id)
  for list in ["bottles", "gifts", "heirs", "movements", "stock", "wines"] {
    turn_page(estate.executor, "{estate.path}/{list}")
  }

  Customer {
    people: [estate.executor, estate.clerk, heir.client],
    staff: [admin()],
    staff_only: ["/accounts/*", "/estates", "/estates/:estate_id/members/*"],
    never_changes: [
      ([estate.executor, heir.client], "select * from bottle"),
      ([estate.executor, heir.client], "select * from movement"),
      (
        [estate.clerk, heir.client],
        "select id, value_cents from wine where value_cents is not null",
      ),
      ([estate.clerk, heir.client], "select * from heir"),
      ([estate.clerk, heir.client], "select * from gift"),
      ([estate.clerk, heir.client], "select * from fixing"),
      ([estate.executor, estate.clerk, heir.client], "select * from member"),
    ],
    never_sees: [
      ([heir.client], "select name from heir where id <> {heir.id}"),
      ([heir.client], "select note from movement"),
    ],
    refused: [
      (heir.client, "/estates/:estate_id/* except /estates/:estate_id/heirs/:heir_id/collection"),
    ],
    leavers: [
      (spare.client, admin().new_request("DELETE", "{estate.path}/members/{spare.id}", "")),
    ],
  }
}

// This finds each route by itself, including any that's added later.
test "each route keeps estates apart, and each part to its own work" {
  set_time_limit(5m)
  access_test.run(with_server, set_up_estate, read_rows: test_db.rows)
}

// All 128 of the search's seeds would take the gate some minutes.
type Seed = u8 where it < 20

test "no request panics, or breaks one of the database's rules" (seed: Seed) {
  set_time_limit(5m)
  request_search.run(with_server, seed, set_up_estate, requests: 150)
}

// Unlike those in the test above, these two estates use the same numbers.
test "a bottle's number only reaches the caller's own estate" {
  with_server(() => {
    (estate, other) = (open_estate(), open_estate("otto"))
    _ = (estate.find(estate.add_wine("Latour"), [6]), other.find(other.add_wine("Latour"), [2]))
    expect other.lose([3]).status() == 404 and other.void(1).status() == 404
    expect other.clerk.post("{estate.path}/losses", `{"bottles":[1]}`).status() == 404
    expect other.void(other.lose([1, 2]).int_at("id")).status() == 200
    expect other.void(2).status() == 200
    expect estate.clerk.get("{estate.path}/stock").int_at("items.0.held") == 6
  })
}

test "fixing and releasing only reach the caller's own estate" {
  with_server(() => {
    estates = [open_estate(), open_estate("otto")]
    for i, estate in estates {
      (_, wine) = (estate.add_heir("heir-{i}", 1), estate.add_wine("Latour"))
      _ = (estate.value(wine, 100), estate.find(wine, [6]))
    }

    expect estates[0].fix(1, [1, 2]).int_at("fixed") == 2
    before = estates[0].collection(estates[0].executor, 1).body
    other = estates[1]
    expect other.hand_over(2, [2]).status() == 201
    expect [other.fix_lists(), other.release([1]), other.release_all()].map(
      reply => reply.int_at("fixed")
    ) == [5, 4, 0]
    expect estates[0].collection(estates[0].executor, 1).body == before
  })
}

test "only staff manage accounts, estates and members" {
  with_server(() => {
    estate = open_estate()
    for client in [estate.executor, estate.clerk, estate.add_heir("ann", 1).client] {
      expect client.post("/accounts", `{"name":"me","role":"staff"}`).status() == 403
      expect client.post("/accounts/2/token", "").status() == 403
      expect client.get("/estates").status() == 403
      expect client.get("{estate.path}/members").status() == 403
      expect client.put("{estate.path}/members/3", `{"part":"executor"}`).status() == 403
      expect client.delete("{estate.path}/members/2").status() == 403
    }

    // Staff have no part in an estate until they're appointed.
    expect admin().get("{estate.path}/stock").status() == 404
  })
}

test "a new token ends the last one" {
  with_server(() => {
    ann = add_account("ann")
    expect ann.client.get("/my/estates").status() == 200
    expect admin().post("/accounts/{ann.id}/token", "").status() == 201
    expect ann.client.get("/my/estates").status() == 401
  })
}

test "the admin's token is only replaced by its setting" {
  rows: Sql = "update account set token_hash = sha256('a second token') where id = 1"
  scenes.with_upgrade(:with_stored_admin_token, rows, () => {
    expect admin().post("/accounts/1/token", "").status() == 409
    expect scenes.with_token("thief", "a second token").get("/estates").status() == 401
  })
}

test "an account of any kind has just one token that works, after a request to replace it" {
  id = each(1, 2, 3)
  rows: Sql = """
    insert into account (name, role, token_hash)
    values ('sue', 'staff', sha256('token 2')), ('ann', 'member', sha256('token 3'))
    """
  scenes.with_upgrade(:with_stored_admin_token, rows, () => {
    var holders: List<TestClient> = [
      if id == 1 { admin() } else { scenes.with_token("old", "token {id}") },
    ]
    reply = admin().post("/accounts/{id}/token", "")
    if reply.status() == 201 {
      holders.push(scenes.with_token("new", reply.text_at("token")))
    }

    expect holders.count(holder => holder.get("/my/estates").status() == 200) == 1
  })
}
