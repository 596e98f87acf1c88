// Changes what someone may not know, and expects every reply that they get to stay the same, so
// that it can't leak through a count, an order or a refusal. The reads are listed by hand, since
// server/two_worlds tries too many on this server to finish.
import json
import keys { KeyChecks }
import server/scenarios { TestClient, anonymous }
import ./scenes { Estate, admin, open_estate, with_server }

with scenarios, Keys, KeyChecks = scenes.fake_keys()

const reads: List<Text> = [
  "bottles", "gifts", "heirs", "members", "movements", "proposal", "stock", "wines",
  "heirs/1/collection", "heirs/2/collection", "heirs/3/collection",
]

// What a client is sent when they read all of an estate, and try to lose a bottle, release one,
// void a find or take back a valuation.
fn replies_to(client: TestClient, estate: Estate) -> List<(Int, Text)> {
  var replies = reads.map(path => client.get("{estate.path}/{path}"))
  replies.push(client.get("/my/estates"))
  replies.push(client.post("{estate.path}/losses", `{"bottles":[7]}`))
  replies.push(client.post("{estate.path}/allotment/releases", `{"bottles":[9]}`))
  replies.push(client.post("{estate.path}/movements/2/void", `{"reason":"a guess"}`))
  replies.push(client.delete("{estate.path}/wines/2/valuation"))
  replies.map(reply => (Int(reply.status()), copy reply.body))
}

// Ann is heir 1, and is to collect bottles 1 to 6.
fn anns_estate() -> (Estate, TestClient) {
  estate = open_estate()
  (ann, wine) = (estate.add_heir("ann", 1), estate.add_wine("Port"))
  _ = (estate.value(wine, 100), estate.find(wine, [6]))
  expect estate.collection(ann.client, ann.id).int_at("account.to_collect_cents") == 600
  (estate, ann.client)
}

// Adds heir 2, who has no share, and a wine that all goes to his gift. Its find is movement 2.
fn add_bos_legacy(estate: Estate) {
  body = json.object().text("name", "bo").int("share", 0).finish()
  (bo, wine) =
    (estate.executor.post("{estate.path}/heirs", body).int_at("id"), estate.add_wine("Latour"))
  _ = (estate.value(wine, 9000), estate.give(bo, wine, 12, shrink_order: 1))
  _ = (estate.find(wine, [12]), estate.sell([7]), estate.hand_over(bo, [8]))
  expect estate.fix(bo, [9, 10]).int_at("fixed") == 2
  expect estate.executor.get("{estate.path}/stock").contains(`"held":10,"sold":1`)
}

test "nobody outside an estate can tell what's in its cellar, and nor can staff" {
  with_server(() => {
    (other, ann) = anns_estate()
    estate = open_estate("otto")
    outsiders = [copy other.executor, copy other.clerk, ann, admin(), anonymous()]
    before = outsiders.map(client => replies_to(client, estate) + replies_to(client, other))
    add_bos_legacy(estate)
    for i, client in outsiders {
      expect replies_to(client, estate) + replies_to(client, other) == before[i]
    }
  })
}

test "an heir can't tell of another heir whose gift and handover take nothing from them" {
  with_server(() => {
    (estate, ann) = anns_estate()
    before = replies_to(ann, estate)
    add_bos_legacy(estate)
    expect replies_to(ann, estate) == before
  })
}
