// Runs generated histories on the server and on a plain list of bottles, written from the spec.
import keys { KeyChecks }
import server/scenarios { kill, start }
import ./scenes { Estate, open_estate, with_server }

with scenarios, Keys, KeyChecks = scenes.fake_keys()

type OfTwo = Int where 1 <= it <= 2
type OfThree = Int where 1 <= it <= 3
type Few = Int where 2 <= it <= 6
type Number = Int where 1 <= it <= 12
type Fate = held | sold | lost | with_heir(OfThree)

type Action =
  | find(wine: OfTwo, case_size: Few)
  | move(bottle: Number, fate: Fate)
  | value(wine: OfTwo, cents: BottleValue)
  | give(heir: OfThree, wine: OfTwo, bottles: Few, order: OfTwo)
  | crash

type Actions = List<Action> where it.size <= 14

data ModelBottle { wine: Int, fate: Fate = :held, left_by: Int = 0 }

// Bottles, wines and heirs are all numbered from 1.
data Model {
  bottles: List<ModelBottle> = [],
  values: Map<Int, Int> = Map(),
  promised: Map<(Int, Int), Int> = Map(),  // By heir and wine.
}

fn Model.act(edit self, estate: Estate, action: Action) {
  match action {
    :find(wine, case_size) => {
      expect estate.find(wine, [case_size], loose: 1).status() == 201
      @bottles.grow_by(case_size + 1, ModelBottle { wine })
    }
    :move(number, fate) => if number <= @bottles.size {
      @bottles[number - 1].move(estate, number, fate)
    }
    :value(wine, cents) => {
      expect estate.value(wine, cents).status() == 204
      @values[wine] = cents
    }
    :give(heir, wine, bottles, order) => {
      expect estate.give(heir, wine, bottles, order).status() == 204
      @promised[(heir, wine)] = bottles
    }
    :crash => {
      kill()
      start([])
    }
  }
}

fn ModelBottle.move(edit self, estate: Estate, number: Int, fate: Fate) {
  reply = match fate {
    :held => {
      if @fate is not :held { expect estate.void(@left_by).status() == 200 }
      @fate = :held
      return
    }
    :sold => estate.sell([number])
    :lost => estate.lose([number])
    :with_heir(heir) => estate.hand_over(heir, [number])
  }

  expect reply.status() == if @fate is :held { 201 } else { 409 }
  if @fate is :held {
    self = ModelBottle { wine: @wine, fate, left_by: reply.int_at("id") }
  }
}

fn Model.value_of(self, bottle: ModelBottle) -> Int {
  @values.get(bottle.wine) else panic("both wines are valued")
}

fn Model.check_lists(self, estate: Estate) {
  var listed = List<Int>(), payments = 0, entitlements = 0
  for heir in 1..=3 {
    reply = estate.collection(estate.executor, heir)
    lines = json.decode<List<ModelLine>>(reply.json_at("to_collect"))
    numbers = lines.flat_map(line => copy line.bottles)
    collected = @bottles.filter(bottle => bottle.fate == :with_heir(heir))
    received = collected + numbers.map(number => @bottles[number - 1])

    payment = reply.int_at("account.payment_cents")
    entitlement = reply.int_at("account.gifts_cents") + reply.int_at("account.remainder_cents")
    expect received.sum(bottle => @value_of(bottle)) + payment == entitlement
    for wine in 1..=2 {
      if @can_fill_gifts(wine) {
        expect received.count(bottle => bottle.wine == wine) >= (@promised.get((heir, wine)) else 0)
      }
    }

    listed.extend(numbers)
    payments += payment
    entitlements += entitlement
  }

  all_numbers = List.filled_by(@bottles.size, i => i + 1)
  expect listed.sorted() == all_numbers.filter(number => @bottles[number - 1].fate is :held)
  expect payments == 0
  expect entitlements == @bottles
    .filter(bottle => bottle.fate is :held | :with_heir(_))
    .sum(bottle => @value_of(bottle))
}

data ModelLine is Json { bottles: List<Int> }

// Whether the held bottles of a wine can cover all that the heirs have yet to get of its gifts.
fn Model.can_fill_gifts(self, wine: Int) -> Bool {
  bottles = @bottles.filter(bottle => bottle.wine == wine)
  lacking = [1, 2, 3].sum(heir => {
    collected = bottles.count(bottle => bottle.fate == :with_heir(heir))
    max((@promised.get((heir, wine)) else 0) - collected, 0)
  })

  bottles.count(bottle => bottle.fate is :held) >= lacking
}

test "the lists agree with a plain list of bottles, whatever has happened" (actions: Actions) {
  set_time_limit(120s)
  with_server(() => {
    estate = open_estate()
    _ = (estate.add_heir("ann", 2), estate.add_heir("bo", 1), estate.add_heir("cy", 0))
    _ = (estate.add_wine("Latour"), estate.add_wine("Port"))
    var model = Model {}
    opening: List<Action> = [
      :value(1, 999),
      :value(2, 70),
      :find(1, 6),
      :find(2, 4),
      :give(3, 1, 4, 1),
    ]
    for action in opening { model.act(estate, action) }
    for action in actions {
      model.act(estate, action)
      model.check_lists(estate)
    }
  })
}
