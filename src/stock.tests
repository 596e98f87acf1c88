import keys { KeyChecks }
import server/scenarios
import ./scenes { open_estate, with_server }

with scenarios, Keys, KeyChecks = scenes.fake_keys()

test "each bottle is in one state, and the stock counts them" {
  with_server(() => {
    estate = open_estate()
    (latour, _, ann) =
      (estate.add_wine("Latour"), estate.add_wine("Margaux"), estate.add_heir("ann", 1))
    _ = estate.find(latour, [6], loose: 4)
    _ = (estate.sell([1, 2, 7]), estate.lose([3]), estate.hand_over(ann.id, [4, 8]))

    stock = estate.executor.get("{estate.path}/stock")
    expect stock.json_at("items.0")
      == `{"wine_id":1,"name":"Latour","found":10,"held":4,"sold":3,"lost":1,"handed_over":2}`
    expect stock.int_at("items.1.found") == 0

    bottles = "{estate.path}/bottles"
    expect estate.clerk.get("{bottles}?state=handed_over&case_number=1").json_at("items")
      == `[{"number":4,"wine_id":1,"case_number":1,"state":"handed_over","heir_id":1}]`
    expect estate.clerk.get("{bottles}?wine_id=2").int_at("items.size") == 0

    next = estate.clerk.get("{bottles}?state=held&limit=2").text_at("next")
    expect estate.clerk.get("{bottles}?state=held&after={next}").int_at("items.0.number") == 9
  })
}
