import keys { KeyChecks }
import server/scenarios { Reply }
import ./scenes { Estate, ann, bo, open_estate, red, white, with_red_and_white, with_server }
import ./seen { accounts, bottles_by_line, cents, payments }

with scenarios, Keys, KeyChecks = scenes.fake_keys()

test "a wine is listed once, and only the executor values it" {
  with_server(() => {
    estate = open_estate()
    (wines, wine) = ("{estate.path}/wines", "{estate.path}/wines/{estate.add_wine("Latour 1982")}")
    expect estate.executor.post(wines, `{"name":"LATOUR 1982"}`).status() == 409
    expect not estate.clerk.get(wines).contains("value_cents")

    expect estate.clerk.put("{wine}/valuation", `{"value_cents":1}`).status() == 403
    expect estate.executor.put("{wine}/valuation", `{"value_cents":-1}`).status() == 400
    expect estate.executor.put("{wine}/valuation", `{"value_cents":250000}`).status() == 204
    expect estate.clerk.get(wines).int_at("items.0.value_cents") == 250_000
  })
}

test "a wine can be renamed, but not to another's name" {
  with_server(() => {
    estate = open_estate()
    wine = "{estate.path}/wines/{estate.add_wine("Latuor")}"
    _ = estate.add_wine("Margaux")
    expect estate.clerk.put(wine, `{"name":"Margaux"}`).status() == 409
    expect estate.clerk.put(wine, `{"name":"Latour"}`).status() == 204
    expect estate.clerk.get("{estate.path}/wines").text_at("items.0.name") == "Latour"
  })
}

test "another estate's executor can't reach a wine" {
  with_server(() => {
    (estate, other) = (open_estate(), open_estate("otto"))
    wine = estate.add_wine("Latour")
    for path in [estate.path, other.path] {
      expect other.executor.put("{path}/wines/{wine}/valuation", `{"value_cents":1}`).status()
        == 404
    }
  })
}

test "a wine is listed once, however its name is typed" {
  typed = each("Château Οινος ", " château οινος", "Cha\u{302}teau Οινος", "CHÂTEAU ΟΙΝΟΣ")
  with_server(() => {
    estate = open_estate()
    (_, other) = (estate.add_wine("Château Οινος"), estate.add_wine("Chateau Οινος"))
    body = json.object().text("name", typed).finish()
    expect estate.executor.post("{estate.path}/wines", body).status() == 409
    expect estate.executor.put("{estate.path}/wines/{other}", body).status() == 409
  })
}

test "wines from before names had keys are kept, even twins, and get no new twin" {
  rows: Sql = """
    insert into estate (name) values ('vera');
    insert into member (estate_id, account_id, part) values (1, 1, 'clerk');
    insert into wine (estate_id, name) values (1, 'Großes Gewächs '), (1, 'Großes Gewächs')
    """
  scenes.with_upgrade(:without_wine_name_keys, rows, () => {
    clerk = scenes.admin()
    expect clerk.post("/estates/1/wines", `{"name":"Grosses Gewächs"}`).status() == 409
    expect clerk.put("/estates/1/wines/2", `{"name":"Großes Gewächs 2019"}`).status() == 204
    expect clerk.get("/estates/1/wines").int_at("items.size") == 2
  })
}

// ## Taking a valuation back

fn Estate.read(self, path: Str) -> Reply { @executor.get("{@path}/{path}") }

// The proposal, and both lists.
fn Estate.statements(self) -> List<Reply> {
  [@read("proposal"), @collection(@executor, ann), @collection(@executor, bo)]
}

fn Estate.bodies(self) -> List<Text> { @statements().map(reply => copy reply.body) }

data NamedWine is Json { name: Text, value_cents: Int? }

fn Estate.values(self) -> List<Int?> {
  json.decode<List<NamedWine>>(@read("wines").json_at("items")).map(wine => wine.value_cents)
}

// Whether the proposal and both lists name just these wines.
fn Estate.awaits(self, names: [Text]) -> Bool {
  @statements().all(reply => {
    wines = json.decode<List<NamedWine>>(reply.json_at("awaiting_valuation"))
    wines.map(wine => copy wine.name) == names
  })
}

test "a wine whose valuation is taken back is left out, but stays in stock" {
  with_red_and_white(estate => {
    expect cents(estate, :remainder) == [66_000, 66_000] and payments(estate) == [-2000, 2000]
    before = estate.read("stock").body
    expect estate.take_back(white).status() == 204

    expect bottles_by_line(estate, ann) == [[1, 2, 3, 4, 5, 6]]
      and bottles_by_line(estate, bo) == [[7, 8, 9, 10, 11, 12]]
    expect cents(estate, :remainder) == [60_000, 60_000] and payments(estate) == [0, 0]
    expect estate.awaits(["White"]) and estate.values() == [10_000, none]
    expect estate.read("stock").body == before
  })
}

test "the same valuation puts everything back, and another counts as usual" {
  with_red_and_white(estate => {
    at_first = estate.bodies()
    expect estate.take_back(white).status() == 204 and estate.value(white, 4000).status() == 204
    expect estate.bodies() == at_first

    _ = (estate.take_back(white), estate.value(white, 6000))
    expect cents(estate, :remainder) == [69_000, 69_000] and payments(estate) == [-3000, 3000]
  })
}

test "a wine's gifts and handovers stay on record, and count again once it's valued" {
  with_red_and_white(estate => {
    _ = (estate.give(ann, white, 2, shrink_order: 1), estate.hand_over(bo, [15]))
    expect payments(estate) == [2000, -2000]

    _ = estate.take_back(white)
    for figure in [seen.Figure.gifts, :collected, :payment] {
      expect cents(estate, figure) == [0, 0]
    }

    expect estate.read("gifts").int_at("items.0.bottles") == 2
    expect estate.read("bottles?state=handed_over").int_at("items.0.number") == 15

    _ = estate.value(white, 4000)
    expect payments(estate) == [2000, -2000]
  })
}

test "clerks go on recording a wine whose valuation is taken back" {
  with_red_and_white(estate => {
    _ = estate.take_back(white)
    expect estate.lose([13]).status() == 201 and estate.hand_over(bo, [14]).status() == 201
    expect payments(estate) == [0, 0]

    _ = estate.value(white, 4000)
    expect cents(estate, :remainder) == [64_000, 64_000] and payments(estate) == [0, 0]
    expect bottles_by_line(estate, ann).last() == [15]
  })
}

test "a valuation of 0 is taken back like any other, and so is the last one" {
  with_red_and_white(estate => {
    _ = estate.value(white, 0)
    expect bottles_by_line(estate, ann)[1].size == 2 and bottles_by_line(estate, bo)[1].size == 1
    expect estate.take_back(white).status() == 204
    expect bottles_by_line(estate, ann) == [[1, 2, 3, 4, 5, 6]]
      and bottles_by_line(estate, bo) == [[7, 8, 9, 10, 11, 12]]
    expect estate.awaits(["White"])

    _ = estate.take_back(red)
    expect bottles_by_line(estate, ann).is_empty() and bottles_by_line(estate, bo).is_empty()
    expect accounts(estate) == [[0, 0, 0, 0, 0], [0, 0, 0, 0, 0]]
    expect estate.awaits(["Red", "White"])
  })
}

test "only the estate's own executor takes a valuation back, and may do it twice" {
  with_red_and_white(estate => {
    (heir, other) = (estate.add_heir("cy", 0).client, open_estate("otto"))
    for (client, status) in [(copy estate.clerk, 403), (heir, 403), (copy other.executor, 404)] {
      expect Estate { ..copy estate, executor: client }.take_back(white).status() == status
    }

    foreign = other.add_wine("Port")
    expect estate.take_back(foreign).status() == 404
    _ = other.value(foreign, 700)
    expect estate.take_back(foreign).status() == 404 and other.values() == [700]
    expect estate.values() == [10_000, 4000]

    expect estate.take_back(white).status() == 204 and estate.take_back(white).status() == 204
  })
}

test "a valuation can't be taken back until the wine's held bottles are released" {
  value = each(0, 4000)
  with_red_and_white(estate => {
    _ = (estate.value(white, value), estate.fix_lists(), estate.release([13, 15]))
    before = estate.bodies()
    refusal = estate.take_back(white)
    expect refusal.status() == 409 and refusal.contains("still_fixed")
    expect refusal.contains("bottle 14") and estate.bodies() == before

    // Red's bottles are still fixed, and so is another estate's bottle 14.
    other = open_estate("otto")
    (cy, port_wine) = (other.add_heir("cy", 1), other.add_wine("Port"))
    _ = (other.value(port_wine, 700), other.find(port_wine, [15]))
    expect other.fix(cy.id, [14]).int_at("fixed") == 1
    expect estate.release([14]).int_at("fixed") == 12 and estate.take_back(white).status() == 204
  })
}

test "fixed bottles that have left don't stop it, and are withdrawn again once it's valued" {
  with_red_and_white(estate => {
    _ = (estate.fix(bo, [1, 13, 14, 15]), estate.give(ann, white, 1, shrink_order: 1))
    _ = (estate.sell([13]), estate.lose([1, 14]), estate.hand_over(ann, [15]))
    before = estate.bodies()
    expect estate.collection(estate.executor, bo).int_at("withdrawn.size") == 4

    expect estate.take_back(white).status() == 204
    list = estate.collection(estate.executor, bo)
    expect list.status() == 200 and list.int_at("withdrawn.size") == 1
    expect list.text_at("withdrawn.0.wine.name") == "Red"

    _ = estate.value(white, 4000)
    expect estate.bodies() == before
  })
}

// Bottle 13 is fixed to Bo and lost. It turns up after White's valuation has been taken back.
fn with_fixed_bottle_unvalued(scene: fn(Estate)) {
  with_red_and_white(estate => {
    _ = estate.fix(bo, [13])
    loss = estate.lose([13]).int_at("id")
    expect estate.take_back(white).status() == 204 and estate.void(loss).status() == 200
    scene(estate)
  })
}

test "a fixed bottle that a void puts back waits for its wine's next valuation" {
  with_fixed_bottle_unvalued(estate => {
    expect bottles_by_line(estate, bo) == [[7, 8, 9, 10, 11, 12]] and estate.awaits(["White"])
    expect estate.take_back(white).status() == 204
    expect estate.fix_lists().int_at("fixed") == 13

    _ = estate.value(white, 4000)
    expect bottles_by_line(estate, bo).has([13])
  })
}

test "a fixed bottle with no valuation is only handed to the heir whose list it would be on" {
  is_gift = each(false, true)
  with_fixed_bottle_unvalued(estate => {
    if is_gift { _ = estate.give(ann, white, 3, shrink_order: 1) }
    (theirs, other) = if is_gift { (ann, bo) } else { (bo, ann) }
    refusal = estate.hand_over(other, [13])
    expect refusal.status() == 409 and refusal.contains("not_theirs")
    expect estate.hand_over(theirs, [13]).status() == 201
  })
}
