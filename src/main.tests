// These tests run the real server beside an empty database, on a simulated network and clock.
import json
import keys { FakeKeys }
import tasks
import server/db { Schema }
import server/scenarios {
  Reply, TestClient, anonymous, as_user, becomes_true, day, kill, start, wait,
}
import server/test_db
import ./scenes { add_account, admin, admin_token, open_estate }

with scenarios

// The test database accepts any client, so its password is empty.
with Keys, KeyChecks =
  FakeKeys.with_keys([("DATABASE_URL", "".bytes), ("ADMIN_TOKEN", admin_token.bytes)])

fn with_server(scene: fn()) { test_db.run(main, database.Migrations.steps, scene) }

test "only staff open an estate" {
  with_server(() => {
    body = `{"name":"Aunt Vera"}`
    expect anonymous().post("/estates", body).status() == 401
    expect add_account("ann").client.post("/estates", body).status() == 403
    expect admin().post("/estates", body).status() == 201
    expect admin().post("/estates", `{"name":" "}`).status() == 400
  })
}

test "staff appoint and dismiss an estate's members" {
  with_server(() => {
    (estate, ann) = (open_estate(), add_account("ann"))
    seat = "{estate.path}/members/{ann.id}"
    expect estate.executor.put(seat, `{"part":"clerk"}`).status() == 403
    expect admin().put("{estate.path}/members/99", `{"part":"clerk"}`).status() == 404
    expect ann.client.get("/my/estates").int_at("items.size") == 0

    for part in ["clerk", "executor"] {
      expect estate.appoint(ann, json.object().text("part", part).finish()).status() == 204
      expect ann.client.get("/my/estates").text_at("items.0.part") == part
      expect admin().get("{estate.path}/members").int_at("items.size") == 3
    }

    expect admin().delete(seat).status() == 204
    expect ann.client.get("/my/estates").int_at("items.size") == 0
    expect admin().get("/estates").text_at("items.0.name") == "vera"
  })
}
