import keys { KeyChecks }
import server/scenarios { TestClient, anonymous, served_routes }
import server/test_db
import ./scenes { Estate, add_account, admin, ann, open_estate, red, with_red_and_white }
import ./seen { bottles_in, bottles_of }

with scenarios, Keys, KeyChecks = scenes.fake_keys()

fn held_and_fixed(estate: Estate) -> Int {
  bottles_of(estate).count(bottle => bottle.state == "held" and bottle.fixed_to is not none)
}

test "a request to fix, release or lose isn't carried out with part of it ignored" {
  with_red_and_white(estate => {
    (allotment, one) = ("{estate.path}/allotment", `{"bottles": [1]}`)
    expect estate.executor.post(allotment, one).status() == 400 and held_and_fixed(estate) == 0
    expect estate.executor.post(allotment, `{}`).body == `{"fixed":15}`

    stranger = open_estate("otto").executor
    for (client, status) in [
      (copy estate.executor, 400),
      (copy estate.clerk, 403),
      (stranger, 404),
    ] {
      expect client.call("DELETE", allotment, one).status() == status
      expect client.delete("{allotment}?heir_id=1").status() == status
    }

    expect estate.clerk.post("{estate.path}/losses?dry_run=1", one).status() == 400
    expect held_and_fixed(estate) == 15
  })
}

test "a filter that the bottles don't have is refused by name" {
  with_red_and_white(estate => {
    refusal = estate.executor.get("{estate.path}/bottles?wine=2")
    expect refusal.status() == 400 and refusal.text_at("field") == "wine"

    white = "{estate.path}/bottles?wine_id=2&limit=2"
    first = estate.executor.get(white)
    second = estate.executor.get("{white}&after={first.text_at("next")}")
    expect bottles_in(first).map(bottle => bottle.number) == [13, 14]
    expect bottles_in(second).map(bottle => bottle.number) == [15]
  })
}

test "a read ignores a body, and the health check a query, but a list names the first wrong one" {
  with_red_and_white(estate => {
    proposal = "{estate.path}/proposal"
    with_body = estate.executor.call("GET", proposal, `{"bottles": [1]}`)
    expect with_body.status() == 200 and with_body.body == estate.executor.get(proposal).body
    expect anonymous().get("/healthz?x=1").status() == 200

    refusal = estate.executor.get("{estate.path}/bottles?limit=2&case=1&wine=2")
    expect refusal.status() == 400 and refusal.text_at("field") == "case"
  })
}

test "an heir or a wine that the estate doesn't have is a 404, which says which if it's in a body" {
  with_red_and_white(estate => {
    other = open_estate("otto")
    (heir, wine) = (other.add_heir("cy", 1).id, other.add_wine("Port"))
    for (reply, reason) in [
      (estate.hand_over(heir, [99]), "the estate has no such heir"),
      (estate.find(wine, [6]), "the estate has no such wine"),
      (estate.fix(heir, [99]), "it wasn't found"),
      (estate.give(heir, red, 1, shrink_order: 1), "it wasn't found"),
      (estate.give(ann, wine, 1, shrink_order: 1), "it wasn't found"),
    ] {
      expect reply.status() == 404 and reply.contains(reason)
    }
  })
}

// ## Every route, including any that's added later

// The API as README.md gives it.
const paged: List<Text> = [
  "bottles", "estates", "gifts", "heirs", "members", "movements", "stock", "wines",
]

const filters: List<Text> = ["wine_id", "case_number", "state"]

fn is_documented(method: Str, pattern: Str, name: Str) -> Bool {
  list = pattern.cut_last('/').1 else ""
  method == "GET"
    and (paged.has(list) and name is "after" | "limit" or list == "bottles" and filters.has(name))
}

table value_for(name: Str) -> Str {
  "after" => ""
  "state" => "held"
  else    => "1"
}

// Every id is of something that a request could change.
fn path_for(pattern: Str) -> Text {
  pattern
    .replace(":estate_id", "1")
    .replace(":account_id", "4")
    .replace(":heir_id", "1")
    .replace(":wine_id", "2")
    .replace(":id", "2")
}

fn all_rows() -> List<List<Text?>> {
  test_db.rows("""
    select account::text from account union all select estate::text from estate
    union all select member::text from member union all select wine::text from wine
    union all select heir::text from heir union all select gift::text from gift
    union all select bottle::text from bottle union all select movement::text from movement
    union all select fixing::text from fixing order by 1
    """)
}

// Calls `check` with each route that needs a token, and with each kind of caller. It also gets the
// status that the caller is refused with, if they may not use the route. No row may change.
fn for_each_route(check: fn(TestClient, Str, Str, Int?)) {
  with_red_and_white(estate => {
    _ = (estate.give(1, 2, 1, shrink_order: 1), estate.fix(1, [1, 2]))
    (heir, stranger) = (estate.add_heir("cy", 0).client, add_account("otto").client)
    before = all_rows()
    for (method, pattern) in served_routes().filter(route => route.1 != "/healthz") {
      is_for_staff = not pattern.starts_with("/my/")
        and (not pattern.contains(":estate_id") or pattern.contains("/members"))
      is_for_clerk = method == "POST"
        and ["finds", "sales", "losses", "handovers", "void"].any(end => pattern.ends_with(end))
      allowed = if is_for_staff {
        admin()
      } else if is_for_clerk {
        copy estate.clerk
      } else {
        copy estate.executor
      }

      check(allowed, method, pattern, none)
      check(anonymous(), method, pattern, 401)
      if not pattern.starts_with("/my/") {
        check(heir, method, pattern, 403)
        check(stranger, method, pattern, if is_for_staff { 403 } else { 404 })
      }
    }

    expect all_rows() == before
  })
}

test "each route refuses a query parameter that it doesn't have, by name, and only those" {
  name = each("surprise", "after", "limit", "wine_id", "case_number", "state", "heir_id", "Limit")
  for_each_route((client, method, pattern, refusal) => {
    reply = client.call(method, "{path_for(pattern)}?{name}={value_for(name)}", "")
    if refusal is some(status) {
      expect reply.status() == status
    } else if is_documented(method, pattern, name) {
      expect reply.status() == 200
    } else {
      expect reply.status() == 400 and reply.text_at("field") == name
    }
  })
}

test "each write refuses a body that it doesn't take" {
  body = each(`{"surprise":1}`, `{"":null}`, "[]", "null", `""`, `{}{}`, "bottles=1")
  for_each_route((client, method, pattern, refusal) => {
    if method == "GET" { return }
    expect client.call(method, path_for(pattern), body).status() == (refusal else 400)
  })
}

test "an empty body, or an empty object, counts as none" {
  body = each("", "\n", `{}`, " \{\r\n }\n")
  with_red_and_white(estate => {
    _ = estate.give(1, 2, 1, shrink_order: 1)
    expect estate.executor.post("{estate.path}/allotment?", body).status() == 200
    expect estate.executor.call("DELETE", "{estate.path}/allotment", body).status() == 200
    for path in ["heirs/1/gifts/2", "wines/2/valuation"] {
      expect estate.executor.call("DELETE", "{estate.path}/{path}", body).status() == 204
    }

    expect admin().post("/accounts/2/token", body).status() == 201
    expect admin().call("DELETE", "{estate.path}/members/2", body).status() == 204
  })
}

test "a parameter is known by its decoded name, wherever it comes, and even in a retry" {
  with_red_and_white(estate => {
    bottles = "{estate.path}/bottles"
    expect bottles_in(estate.clerk.get("{bottles}?&wine%5Fid=2&")).size == 3
    expect estate.clerk.call("HEAD", "{bottles}?limit=1", "").status() == 200
    for query in ["limit=1&wine", "=2", "wine_id[]=2", "wine_id+=2", "%FF", "?limit=1"] {
      expect estate.clerk.get("{bottles}?{query}").status() == 400
    }

    executor = estate.executor.with_header("idempotency-key", "a key for fixing the lists")
    expect executor.post("{estate.path}/allotment", "").status() == 200
    expect executor.post("{estate.path}/allotment?heir_id=1", "").text_at("field") == "heir_id"
  })
}
