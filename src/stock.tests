import keys { KeyChecks }
import server/scenarios
import ./scenes { open_estate, with_server }

with scenarios, Keys, KeyChecks = scenes.fake_keys()

test "each bottle is in one state, and the stock counts them" {
  with_server(() => {
    estate = open_estate()
    (latour, _, ann) =
      (estate.add_wine("Latour"), estate.add_wine("Margaux"), estate.add_heir("ann", 1))
    _ = estate.find(latour, [6], loose: 4)
    _ = (estate.sell([1, 2, 7]), estate.lose([3]), estate.hand_over(ann.id, [4, 8]))

    stock = estate.executor.get("{estate.path}/stock")
    expect stock.json_at("items.0")
      == `{"wine_id":1,"name":"Latour","found":10,"held":4,"sold":3,"lost":1,"handed_over":2}`
    expect stock.int_at("items.1.found") == 0

    bottles = "{estate.path}/bottles"
    expect estate.clerk.get("{bottles}?state=handed_over&case_number=1").json_at("items")
      == `[{"number":4,"wine_id":1,"case_number":1,"state":"handed_over","heir_id":1}]`
    expect estate.clerk.get("{bottles}?wine_id=2").int_at("items.size") == 0

    next = estate.clerk.get("{bottles}?state=held&limit=2").text_at("next")
    expect estate.clerk.get("{bottles}?state=held&after={next}").int_at("items.0.number") == 9
  })
}

test "each page of the stock counts just its own wines" {
  with_server(() => {
    estate = open_estate()
    stock = "{estate.path}/stock"
    expect estate.clerk.get(stock).int_at("items.size") == 0

    for loose in 1..=3 { _ = estate.find(estate.add_wine("Wine {loose}"), [], loose) }
    first = estate.clerk.get("{stock}?limit=2")
    expect first.int_at("items.size") == 2
    expect (first.int_at("items.0.found"), first.int_at("items.1.found")) == (1, 2)
    expect estate.clerk.get("{stock}?after={first.text_at("next")}").json_at("items")
      == `[{"wine_id":3,"name":"Wine 3","found":3,"held":3,"sold":0,"lost":0,"handed_over":0}]`
  })
}
