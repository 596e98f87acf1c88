import keys { KeyChecks }
import server/scenarios
import ./scenes { open_estate, with_server }

with scenarios, Keys, KeyChecks = scenes.fake_keys()

test "a wine is listed once, and only the executor values it" {
  with_server(() => {
    estate = open_estate()
    (wines, wine) = ("{estate.path}/wines", "{estate.path}/wines/{estate.add_wine("Latour 1982")}")
    expect estate.executor.post(wines, `{"name":"LATOUR 1982"}`).status() == 409
    expect not estate.clerk.get(wines).contains("value_cents")

    expect estate.clerk.put("{wine}/valuation", `{"value_cents":1}`).status() == 403
    expect estate.executor.put("{wine}/valuation", `{"value_cents":-1}`).status() == 400
    expect estate.executor.put("{wine}/valuation", `{"value_cents":250000}`).status() == 204
    expect estate.clerk.get(wines).int_at("items.0.value_cents") == 250_000
  })
}

test "a wine can be renamed, but not to another's name" {
  with_server(() => {
    estate = open_estate()
    wine = "{estate.path}/wines/{estate.add_wine("Latuor")}"
    _ = estate.add_wine("Margaux")
    expect estate.clerk.put(wine, `{"name":"Margaux"}`).status() == 409
    expect estate.clerk.put(wine, `{"name":"Latour"}`).status() == 204
    expect estate.clerk.get("{estate.path}/wines").text_at("items.0.name") == "Latour"
  })
}

test "another estate's executor can't reach a wine" {
  with_server(() => {
    (estate, other) = (open_estate(), open_estate("otto"))
    wine = estate.add_wine("Latour")
    for path in [estate.path, other.path] {
      expect other.executor.put("{path}/wines/{wine}/valuation", `{"value_cents":1}`).status()
        == 404
    }
  })
}

test "a wine is listed once, however its name is typed" {
  typed = each("Château Οινος ", " château οινος", "Cha\u{302}teau Οινος", "CHÂTEAU ΟΙΝΟΣ")
  with_server(() => {
    estate = open_estate()
    (_, other) = (estate.add_wine("Château Οινος"), estate.add_wine("Chateau Οινος"))
    body = json.object().text("name", typed).finish()
    expect estate.executor.post("{estate.path}/wines", body).status() == 409
    expect estate.executor.put("{estate.path}/wines/{other}", body).status() == 409
  })
}

test "wines from before names had keys are kept, even twins, and get no new twin" {
  rows: Sql = """
    insert into estate (name) values ('vera');
    insert into member (estate_id, account_id, part) values (1, 1, 'clerk');
    insert into wine (estate_id, name) values (1, 'Großes Gewächs '), (1, 'Großes Gewächs')
    """
  scenes.with_upgrade(19, rows, () => {
    clerk = scenes.admin()
    expect clerk.post("/estates/1/wines", `{"name":"Grosses Gewächs"}`).status() == 409
    expect clerk.put("/estates/1/wines/2", `{"name":"Großes Gewächs 2019"}`).status() == 204
    expect clerk.get("/estates/1/wines").int_at("items.size") == 2
  })
}
