import json
import server/scenarios { anonymous }
import ./scenes { add_account, admin, open_estate, with_server }

with scenarios, Keys, KeyChecks = scenes.fake_keys()

test "only staff open an estate" {
  with_server(() => {
    body = `{"name":"Aunt Vera"}`
    expect anonymous().post("/estates", body).status() == 401
    expect add_account("ann").client.post("/estates", body).status() == 403
    expect admin().post("/estates", body).status() == 201
    expect admin().post("/estates", `{"name":" "}`).status() == 400
  })
}

test "staff appoint and dismiss an estate's members" {
  with_server(() => {
    (estate, ann) = (open_estate(), add_account("ann"))
    seat = "{estate.path}/members/{ann.id}"
    expect estate.executor.put(seat, `{"part":"clerk"}`).status() == 403
    expect admin().put("{estate.path}/members/99", `{"part":"clerk"}`).status() == 404
    expect ann.client.get("/my/estates").int_at("items.size") == 0

    for part in ["clerk", "executor"] {
      expect estate.appoint(ann, json.object().text("part", part).finish()).status() == 204
      expect ann.client.get("/my/estates").text_at("items.0.part") == part
      expect admin().get("{estate.path}/members").int_at("items.size") == 3
    }

    expect admin().delete(seat).status() == 204
    expect ann.client.get("/my/estates").int_at("items.size") == 0
    expect admin().get("/estates").text_at("items.0.name") == "vera"
  })
}
