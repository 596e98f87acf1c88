import keys { KeyChecks }
import server/scenarios
import ./scenes { open_estate, with_server }

with scenarios, Keys, KeyChecks = scenes.fake_keys()

test "the executor enters, replaces and removes a gift" {
  with_server(() => {
    estate = open_estate()
    (wine, ann) = (estate.add_wine("Latour"), estate.add_heir("ann", 0))
    (gifts, gift) = ("{estate.path}/gifts", "{estate.path}/heirs/{ann.id}/gifts/{wine}")
    expect ann.client.put(gift, `{"bottles":6,"shrink_order":1}`).status() == 403
    expect estate.give(ann.id, wine, 0, shrink_order: 1).status() == 400
    expect estate.give(ann.id, 99, 6, shrink_order: 1).status() == 404

    expect estate.give(ann.id, wine, 6, shrink_order: 1).status() == 204
    expect estate.give(ann.id, wine, 12, shrink_order: 2).status() == 204
    expect estate.clerk.get(gifts).json_at("items")
      == `[{"heir_id":1,"wine_id":1,"bottles":12,"shrink_order":2}]`

    expect estate.clerk.delete(gift).status() == 403
    expect estate.executor.delete(gift).status() == 204
    expect estate.clerk.get(gifts).int_at("items.size") == 0
  })
}
