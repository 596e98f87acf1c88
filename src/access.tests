import keys { KeyChecks }
import server/access_test { Customer }
import server/scenarios
import server/test_db
import ./scenes { add_account, admin, open_estate, with_server }

with scenarios, Keys, KeyChecks = scenes.fake_keys()

fn set_up_estate(name: Str) -> Customer {
  estate = open_estate(name)
  (heir, spare) = (estate.add_heir("{name}-heir", 1), add_account("{name}-spare"))
  _ = (estate.add_heir("{name}-cousin", 1), estate.appoint(spare, `{"part":"clerk"}`))
  wine = estate.add_wine("{name}'s claret")
  _ = (estate.value(wine, 100), estate.give(heir.id, wine, 2, shrink_order: 1))
  _ = (estate.find(wine, [6], loose: 6), estate.hand_over(heir.id, [3]))
  _ = estate.clerk.post("{estate.path}/sales", `{"bottles":[2,7],"proceeds_cents":9,"note":"fees"}`)
  _ = (estate.void(estate.lose([1]).int_at("id")), estate.collection(heir.client, heir.id))

  Customer {
    people: [estate.executor, estate.clerk, heir.client],
    never_changes: [
      ([estate.executor, heir.client], "select * from bottle"),
      ([estate.executor, heir.client], "select * from movement"),
      (
        [estate.clerk, heir.client],
        "select id, value_cents from wine where value_cents is not null",
      ),
      ([estate.clerk, heir.client], "select * from heir"),
      ([estate.clerk, heir.client], "select * from gift"),
      ([estate.executor, estate.clerk, heir.client], "select * from member"),
    ],
    never_sees: [([heir.client], "select name from heir where id <> {heir.id}")],
    refused: [
      (heir.client, "/estates/:estate_id/* except /estates/:estate_id/heirs/:heir_id/collection"),
    ],
    leavers: [
      (spare.client, admin().new_request("DELETE", "{estate.path}/members/{spare.id}", "")),
    ],
  }
}

// This finds each route by itself, including any that's added later.
test "each route keeps estates apart, and each part to its own work" {
  set_time_limit(5m)
  access_test.run(with_server, set_up_estate, read_rows: test_db.rows, [
    // Only staff can call these, which the next test checks.
    :untested("/accounts/*"),
    :untested("/estates"),
    :untested("/estates/:estate_id/members/*"),
  ])
}

// Every estate has a bottle 1, so the test above can't always tell whose a number is.
test "a bottle's number only reaches the caller's own estate" {
  with_server(() => {
    (estate, other) = (open_estate(), open_estate("otto"))
    _ = (estate.find(estate.add_wine("Latour"), [6]), other.find(other.add_wine("Latour"), [2]))
    expect other.lose([3]).status() == 404 and other.void(1).status() == 404
    expect other.clerk.post("{estate.path}/losses", `{"bottles":[1]}`).status() == 404
    expect other.void(other.lose([1, 2]).int_at("id")).status() == 200
    expect other.void(2).status() == 200
    expect estate.clerk.get("{estate.path}/stock").int_at("items.0.held") == 6
  })
}

test "only staff manage accounts, estates and members" {
  with_server(() => {
    estate = open_estate()
    for client in [estate.executor, estate.clerk, estate.add_heir("ann", 1).client] {
      expect client.post("/accounts", `{"name":"me","role":"staff"}`).status() == 403
      expect client.post("/accounts/2/token", "").status() == 403
      expect client.get("/estates").status() == 403
      expect client.get("{estate.path}/members").status() == 403
      expect client.put("{estate.path}/members/3", `{"part":"executor"}`).status() == 403
      expect client.delete("{estate.path}/members/2").status() == 403
    }

    // Staff have no part in an estate until they're appointed.
    expect admin().get("{estate.path}/stock").status() == 404
  })
}

test "a new token ends the last one" {
  with_server(() => {
    ann = add_account("ann")
    expect ann.client.get("/my/estates").status() == 200
    expect admin().post("/accounts/{ann.id}/token", "").status() == 201
    expect ann.client.get("/my/estates").status() == 401
  })
}
