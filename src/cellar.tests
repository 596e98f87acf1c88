// Runs generated histories on the server and on a plain list of bottles, written from the spec.
import keys { KeyChecks }
import server/scenarios { Reply, kill, start }
import ./division/plain { Gift, Sources }
import ./scenes { Estate, open_estate, with_server }
import ./seen {
  SeenCollected, SeenGift, SeenLine, SeenList, SeenWine, SeenWithdrawal, account_at, bottles_of,
  lines_of,
}

with scenarios, Keys, KeyChecks = scenes.fake_keys()

type OfTwo = Int where 1 <= it <= 2
type OfThree = Int where 1 <= it <= 3
type Few = Int where 2 <= it <= 6
type Share = Int where 0 <= it <= 3
type Number = Int where 1 <= it <= 19
type Fate = held | sold | lost | with_heir(OfThree)

type Action =
  | find(wine: OfTwo, case_size: Few)
  | void_find(find: OfThree)
  | move(bottle: Number, fate: Fate)
  | value(wine: OfTwo, cents: BottleValue)
  | take_back(wine: OfTwo)
  | give(heir: OfThree, wine: OfTwo, bottles: Few, order: OfTwo)
  | remove_gift(heir: OfThree, wine: OfTwo)
  | set_share(heir: OfThree, share: Share)
  | fix(heir: OfThree, bottle: Number)
  | release(bottle: Number)
  | fix_lists
  | release_all
  | crash

type Actions = List<Action> where it.size <= 14

// ## The model

data ModelBottle {
  number: Int,
  wine: Int,
  case_number: Int?,
  found_by: Int,
  fate: Fate = :held,
  left_by: Int = 0,
  fixed_to: Int? = none,
}

// Bottles, cases, finds, wines and heirs are all numbered from 1.
data Model {
  bottles: List<ModelBottle> = [],
  struck_off: List<ModelBottle> = [],
  last_number: Int = 0,
  finds: List<Int> = [],  // Their ids. Each has one case.
  values: Map<Int, Int> = Map(),
  gifts: Map<(Int, Int), Gift> = Map(),  // By heir and wine.
  shares: List<Int> = [2, 1, 0],
}

const heir_names: List<Text> = ["ann", "bo", "cy"]
const wine_ids: List<Int> = [1, 2]

fn Model.act(edit self, estate: Estate, action: Action) {
  match action {
    :find(wine, case_size) => @find(estate, wine, case_size)
    :void_find(find) => if @finds.get(find - 1) is some(id) { @void_find(estate, id) }
    :move(number, fate) => @move(estate, number, fate)
    :value(wine, cents) => {
      expect estate.value(wine, cents).status() == 204
      @values[wine] = cents
    }
    :take_back(wine) => @take_back(estate, wine)
    :give(heir, wine, bottles, order) => {
      expect estate.give(heir, wine, bottles, order).status() == 204
      @gifts[(heir, wine)] = Gift { bottles, order }
    }
    :remove_gift(heir, wine) => {
      status = estate.executor.delete("{estate.path}/heirs/{heir}/gifts/{wine}").status()
      removed = @gifts.swap_remove((heir, wine))
      expect status == if removed is none { 404 } else { 204 }
    }
    :set_share(heir, share) => @set_share(estate, heir, share)
    :fix(heir, number) => @refix(estate.fix(heir, [number]), number, heir)
    :release(number) => @refix(estate.release([number]), number, none)
    :fix_lists => @fix_lists(estate)
    :release_all => {
      for edit bottle in @bottles { bottle.fixed_to = none }
      for edit bottle in @struck_off { bottle.fixed_to = none }
      @check_tally(estate.release_all())
    }
    :crash => {
      kill()
      start([])
    }
  }
}

fn Model.take_back(edit self, estate: Estate, wine: Int) {
  before = statements_of(estate)
  reply = estate.take_back(wine)
  if @values.has(wine) and not @held_and_fixed(wine).is_empty() {
    expect reply.status() == 409 and reply.contains("still_fixed")
    expect statements_of(estate) == before
    return
  }

  expect reply.status() == 204

  // Entering the same one again would leave every list and payment as it was.
  cents = @values.swap_remove(wine) else return
  expect estate.value(wine, cents).status() == 204 and statements_of(estate) == before
  expect estate.take_back(wine).status() == 204
}

fn Model.held_and_fixed(self, wine: Int) -> List<Int> {
  [1, 2, 3].flat_map(heir => @held(wine, heir))
}

fn statements_of(estate: Estate) -> List<Text> {
  replies = [1, 2, 3].map(heir => estate.collection(estate.executor, heir))
  (replies + [estate.executor.get("{estate.path}/proposal")]).map(reply => copy reply.body)
}

fn Model.set_share(edit self, estate: Estate, heir: Int, share: Int) {
  @shares[heir - 1] = share
  expect estate.executor.put("{estate.path}/heirs/{heir}", @heir_body(heir)).status() == 204
}

fn Model.heir_body(self, heir: Int) -> Text {
  json.object().text("name", heir_names[heir - 1]).int("share", @shares[heir - 1]).finish()
}

fn Model.find(edit self, estate: Estate, wine: Int, case_size: Int) {
  reply = estate.find(wine, [case_size], loose: 1)
  expect reply.status() == 201
  found_by = reply.int_at("id")
  @finds.push(found_by)
  for i in 0..=case_size {
    @last_number += 1
    case_number: Int? = if i < case_size { @finds.size } else { none }
    @bottles.push(ModelBottle { number: @last_number, wine, case_number, found_by })
  }
}

fn Model.void_find(edit self, estate: Estate, id: Int) {
  found = @bottles.filter(bottle => bottle.found_by == id)
  can_void = not found.is_empty() and found.all(bottle => bottle.fate is :held)
  expect estate.void(id).status() == if can_void { 200 } else { 409 }
  if not can_void { return }
  @bottles.retain(bottle => bottle.found_by != id)
  @struck_off.append(found)
}

fn Model.move(edit self, estate: Estate, number: Int, fate: Fate) {
  is_fixed =
    @bottles.any(each => each.number == number and each.fate is :held and each.fixed_to is not none)
  if is_fixed and fate is :with_heir(heir) and @listed_for(estate, number) != heir {
    refusal = estate.hand_over(heir, [number])
    expect refusal.status() == 409 and refusal.contains("not_theirs")
    return
  }

  reply = match fate {
    :held => return @put_back(estate, number)
    :sold => estate.sell([number])
    :lost => estate.lose([number])
    :with_heir(heir) => estate.hand_over(heir, [number])
  }

  edit bottle = @bottles.first_where(each => each.number == number) else {
    expect reply.status() == 404
    return
  }

  expect reply.status() == if bottle.fate is :held { 201 } else { 409 }
  if bottle.fate is :held { (bottle.fate, bottle.left_by) = (fate, reply.int_at("id")) }
}

fn Model.put_back(edit self, estate: Estate, number: Int) {
  edit bottle = @bottles.first_where(each => each.number == number) else return
  if bottle.fate is not :held { expect estate.void(bottle.left_by).status() == 200 }
  bottle.fate = :held
}

// Takes the reply to fixing one bottle, or to releasing it.
fn Model.refix(edit self, reply: Reply, number: Int, heir: Int?) {
  edit bottle = @bottles.first_where(each => each.number == number) else {
    expect reply.status() == 404
    return
  }

  if bottle.fate is not :held {
    expect reply.status() == 409 and reply.contains("not_held")
  } else if heir is not none and not @values.has(bottle.wine) {
    expect reply.status() == 409 and reply.contains("no_valuation")
  } else {
    bottle.fixed_to = heir
    @check_tally(reply)
  }
}

fn Model.fix_lists(edit self, estate: Estate) {
  if @shares.sum() == 0 {
    expect estate.fix_lists().contains("no_shares")
    return
  }

  (holders, summary) = (holders_in(estate), estate.executor.get("{estate.path}/proposal"))
  for edit bottle in @bottles {
    if holders.get(bottle.number) is some(heir) { bottle.fixed_to = heir }
  }

  @check_tally(estate.fix_lists())
  expect holders_in(estate) == holders
  expect estate.executor.get("{estate.path}/proposal").body == summary.body
}

fn Model.check_tally(self, reply: Reply) {
  expect reply.int_at("fixed")
    == @bottles.count(each => each.fate is :held and each.fixed_to is not none)
}

// Takes a fixed bottle. If its wine has no valuation, it asks what the lists would be with one.
fn Model.listed_for(edit self, estate: Estate, number: Int) -> Int? {
  wine = try @bottles.first_where(bottle => bottle.number == number)?.wine
  if @values.has(wine) { return @holders(estate).get(number) }
  _ = estate.value(wine, 500)
  holders = @holders(estate)

  // That can only be taken back while the fixed bottles are away.
  loss = estate.lose(@held_and_fixed(wine)).int_at("id")
  expect estate.take_back(wine).status() == 204 and estate.void(loss).status() == 200
  holders.get(number)
}

// If nobody has a share there are no lists, so it asks what they'd be if Ann had one.
fn Model.holders(edit self, estate: Estate) -> Map<Int, Int> {
  if @shares.sum() > 0 { return holders_in(estate) }
  @set_share(estate, 1, 1)
  holders = holders_in(estate)
  @set_share(estate, 1, 0)
  holders
}

// Returns whose list each bottle is on.
fn holders_in(estate: Estate) -> Map<Int, Int> {
  var holders = Map<Int, Int>()
  for heir in 1..=3 {
    for line in lines_of(estate, heir) {
      for number in line.bottles { holders[number] = heir }
    }
  }

  holders
}

// ## What each heir is entitled to

fn Model.count(self, wine: Int, fate: Fate) -> Int {
  @bottles.count(bottle => bottle.wine == wine and bottle.fate == fate)
}

fn Model.to_divide(self, wine: Int) -> Int {
  @bottles.count(bottle => bottle.wine == wine and bottle.fate is :held | :with_heir(_))
}

fn Model.gift(self, heir: Int, wine: Int) -> Gift {
  @gifts.get((heir, wine)) else Gift { bottles: 0, order: 0 }
}

fn Model.awards(self, wine: Int) -> List<Int> {
  plain.award(@to_divide(wine), [1, 2, 3].map(heir => @gift(heir, wine)))
}

// The numbers of a wine's held bottles that are fixed to an heir, or to nobody.
fn Model.held(self, wine: Int, fixed_to: Int?) -> List<Int> {
  @bottles
    .filter(each => each.wine == wine and each.fate is :held and each.fixed_to == fixed_to)
    .map(each => each.number)
}

// The held bottles go to what's left of each award. If they're too few, the order applies again.
fn Model.sources(self, wine: Int) -> List<Sources> {
  awards = @awards(wine)
  needs = [1, 2, 3].map(heir => {
    lacking = max(awards[heir - 1] - @count(wine, :with_heir(heir)), 0)
    Gift { ..@gift(heir, wine), bottles: lacking }
  })

  plain.sources(needs, [1, 2, 3].map(heir => @held(wine, heir).size), @held(wine, none).size)
}

fn Model.set_aside(self, wine: Int) -> List<Int> {
  @sources(wine).map(each => each.own + each.unfixed + each.others)
}

// A wine with no valuation adds nothing.
fn Model.worth(self, bottles_of: fn(Int) -> Int) -> Int {
  @values.map((wine, cents) => cents * bottles_of(wine)).sum()
}

// ## Checking the replies

fn Model.check_lists(self, estate: Estate) {
  summary = estate.executor.get("{estate.path}/proposal")
  replies = [1, 2, 3].map(heir => estate.collection(estate.executor, heir))
  if @shares.sum() == 0 {
    expect (replies + [summary]).all(reply => reply.status() == 409 and reply.contains("no_shares"))
    return
  }

  var lines = List<List<SeenLine>>()
  for i, reply in replies {
    expect reply.json_at("account") == summary.json_at("accounts.{i}")
    expect reply.json_at("awaiting_valuation") == summary.json_at("awaiting_valuation")
    list = json.decode<SeenList>(reply.body)
    @check_lines(list.to_collect)
    @check_gifts(i + 1, list)
    @check_fixed(i + 1, list)
    @check_account(i + 1, reply, list.to_collect)
    lines.push(list.to_collect)
  }

  for wine, _ in @values {
    @check_cases(wine, lines)
    @check_promised_cases(wine, lines)
  }

  @check_wines_at_zero(lines)

  listed = lines.flat_map(of_heir => of_heir.flat_map(line => copy line.bottles))
  held = @bottles.filter(bottle => bottle.fate is :held and @values.has(bottle.wine))
  expect listed.sorted() == held.map(bottle => bottle.number)
  expect replies.sum(reply => reply.int_at("account.payment_cents")) == 0

  named = json.decode<List<UnvaluedWine>>(summary.json_at("awaiting_valuation"))
  expect named.map(each => each.wine_id) == wine_ids.filter(id => {
    not @values.has(id) and (@to_divide(id) > 0 or @gifts.any((key, _) => key.1 == id))
  })
}

fn Model.check_lines(self, lines: [SeenLine]) {
  for line in lines {
    expect @values.get(line.wine.id) == line.wine.value_cents
    for bottle in @bottles.filter(each => line.bottles.has(each.number)) {
      expect (line.wine.id, line.case_number) == (bottle.wine, bottle.case_number)
    }
  }
}

fn Model.check_fixed(self, heir: Int, list: SeenList) {
  var withdrawn = List<SeenWithdrawal>()
  for id in wine_ids {
    wine = SeenWine { id, value_cents: @values.get(id) else continue }
    lines = list.to_collect.filter(line => line.wine.id == id)
    (own, unfixed) = (@held(id, heir), @held(id, none))
    for line in lines {
      expect line.bottles.all(number => own.has(number) == line.fixed)
      if line.basis != "gift" {
        expect line.bottles.all(number => (own + unfixed).has(number))
      }
    }

    given = lines.filter(line => line.basis == "gift").flat_map(line => copy line.bottles)
    expect (given.count(number => own.has(number)), given.count(number => unfixed.has(number)))
      == (@sources(id)[heir - 1].own, @sources(id)[heir - 1].unfixed)

    // Whatever is fixed to them, and neither listed nor collected, has to be withdrawn.
    missing = (@bottles + @struck_off).filter(bottle => {
      bottle.wine == id
        and bottle.fixed_to == heir
        and bottle.fate != :with_heir(heir)
        and not lines.any(line => line.bottles.has(bottle.number))
    })

    for reason in ["sold", "lost", "gift", "voided"] {
      bottles = missing
        .filter(bottle => reason_for(@struck_off.has(bottle), bottle.fate) == reason)
        .map(bottle => bottle.number)
        .sorted()
      if not bottles.is_empty() { withdrawn.push(SeenWithdrawal { wine, reason, bottles }) }
    }
  }

  expect list.withdrawn == withdrawn
}

table reason_for(is_struck_off: Bool, fate: Fate) -> Str {
  true | _     => "voided"
  _    | :sold => "sold"
  _    | :lost => "lost"
  _    | _     => "gift"
}

// `lists` has each heir's lines. These rules on cases are only about the unfixed bottles.
fn Model.check_cases(self, wine: Int, lists: [List<SeenLine>]) {
  var held = List<Int>(), whole = List<Int>(), splits_any = false, splits_whole = false
  unfixed = @held(wine, none)
  cased = @bottles.filter(bottle => bottle.wine == wine and bottle.case_number is not none)
  for case_number, found in cased.group_by(bottle => bottle.case_number) {
    in_case = lists.map(lines => lines.filter(line => {
      line.case_number == case_number and line.bottles.any(number => unfixed.has(number))
    }))

    is_split_by_gift = in_case.count(lines => not lines.is_empty()) > 1
      and in_case.any(lines => lines.any(line => line.basis == "gift"))
    held.push(found.count(bottle => unfixed.has(bottle.number)))
    splits_any = splits_any or is_split_by_gift
    if found.all(bottle => unfixed.has(bottle.number)) {
      whole.push(found.size)
      splits_whole = splits_whole or is_split_by_gift
    }
  }

  (needs, all_held) =
    (@sources(wine).map(each => each.unfixed).filter(bottles => bottles > 0), unfixed.size)
  if needs.sum() <= all_held - whole.sum() { expect not splits_whole }
  [need] = needs else return
  if plain.make_up(need, held, spare: all_held - held.sum()) { expect not splits_any }
  if plain.make_up(need, whole, spare: all_held - whole.sum()) { expect not splits_whole }
}

// A wine's only gift leaves other heirs' partly fixed cases alone, if it can do without them.
fn Model.check_promised_cases(self, wine: Int, lists: [List<SeenLine>]) {
  sources = @sources(wine)
  [heir] = [1, 2, 3].filter(each => sources[each - 1].unfixed > 0) else return
  held = @bottles.filter(bottle => bottle.wine == wine and bottle.fate is :held)
  var loose = 0, cases = List<Int>()
  for case_number, bottles in held.group_by(bottle => bottle.case_number) {
    unfixed = bottles.count(bottle => bottle.fixed_to is none)
    if case_number is none {
      loose = unfixed
    } else if bottles.all(bottle => (bottle.fixed_to else heir) == heir) {
      cases.push(unfixed)
    }
  }

  if not plain.make_up(sources[heir - 1].unfixed, cases, spare: loose) { return }
  for line in lists[heir - 1] {
    if line.wine.id != wine or line.basis != "gift" or line.case_number is none { continue }
    if not line.bottles.any(number => @held(wine, none).has(number)) { continue }
    expect lists.count(lines => lines.any(each => each.case_number == line.case_number)) == 1
  }
}

// They go by number. No case here has over 6 bottles, so keeping one together is worth one at most.
fn Model.check_wines_at_zero(self, lists: [List<SeenLine>]) {
  wines = wine_ids.filter(id => @values.get(id) == 0)
  parts = plain.split(wines.sum(wine => @to_divide(wine) - @awards(wine).sum()), @shares)
  for i, lines in lists {
    due = parts[i] + wines.sum(wine => @awards(wine)[i] - @count(wine, :with_heir(i + 1)))
    kept = lines.filter(line => wines.has(line.wine.id) and line.fixed and line.basis != "gift")
    theirs = wines.sum(wine => @set_aside(wine)[i]) + kept.sum(line => line.bottles.size)
    most = if theirs >= due { theirs } else { due + 1 }
    expect wines.sum(wine => count_of(lines, wine)) <= most
  }
}

fn count_of(lines: [SeenLine], wine: Int) -> Int {
  lines.filter(line => line.wine.id == wine).sum(line => line.bottles.size)
}

fn Model.check_gifts(self, heir: Int, list: SeenList) {
  var gifts = List<SeenGift>(), collected = List<SeenCollected>()
  for id in wine_ids {
    wine = SeenWine { id, value_cents: @values.get(id) else continue }
    (promised, count) = (@gift(heir, id).bottles, @count(id, :with_heir(heir)))
    if promised > 0 {
      gifts.push(SeenGift { wine, promised, awarded: @awards(id)[heir - 1] })
    }

    if count > 0 { collected.push(SeenCollected { wine, count }) }

    expect count_of(list.to_collect.filter(line => line.basis == "gift"), id)
      == @set_aside(id)[heir - 1]
    if @can_fill_gifts(id) { expect count + count_of(list.to_collect, id) >= promised }
  }

  expect list.gifts == gifts and list.collected == collected
}

// Whether the held bottles of a wine can cover all that the heirs have yet to get of its gifts.
fn Model.can_fill_gifts(self, wine: Int) -> Bool {
  @count(wine, :held) >= [1, 2, 3].sum(heir => {
    max(@gift(heir, wine).bottles - @count(wine, :with_heir(heir)), 0)
  })
}

fn Model.check_account(self, heir: Int, reply: Reply, lines: [SeenLine]) {
  gifts = @worth(wine => @awards(wine)[heir - 1])
  remainder = plain.split(@worth(wine => @to_divide(wine) - @awards(wine).sum()), @shares)[heir - 1]
  collected = @worth(wine => @count(wine, :with_heir(heir)))
  to_collect = @worth(wine => count_of(lines, wine))

  expect account_at(reply, "account")
    == [gifts, remainder, collected, to_collect, gifts + remainder - collected - to_collect]
  expect reply.text_at("account.name") == heir_names[heir - 1]
}

fn Model.check_stock(self, estate: Estate) {
  expect bottles_of(estate).map(bottle => (bottle.number, bottle.fixed_to))
    == @bottles.map(bottle => (bottle.number, bottle.fixed_to))

  reply = estate.clerk.get("{estate.path}/stock")
  columns: List<Str> = ["held", "sold", "lost", "handed_over"]
  for i, wine in wine_ids {
    held = @count(wine, :held)
    expect columns.map(column => reply.int_at("items.{i}.{column}"))
      == [held, @count(wine, :sold), @count(wine, :lost), @to_divide(wine) - held]
  }
}

// ## Histories

fn run_history(opening: [Action], actions: [Action]) {
  with_server(() => {
    estate = open_estate()
    var model = Model {}
    for heir in 1..=3 {
      _ = estate.executor.post("{estate.path}/heirs", model.heir_body(heir))
    }

    _ = (estate.add_wine("Latour"), estate.add_wine("Port"))
    for action in opening { model.act(estate, action) }
    for action in actions {
      model.act(estate, action)
      model.check_lists(estate)
      model.check_stock(estate)
    }
  })
}

test "the lists agree with a plain list of bottles, whatever has happened" (actions: Actions) {
  set_time_limit(120s)
  run_history([:value(1, 999), :value(2, 70), :find(1, 6), :find(2, 4), :give(3, 1, 4, 1)], actions)
}

// Wine 1 has bottles 1 to 7, and 11 are promised. Wine 2 has bottles 8 to 12, and no valuation.
const short_and_unvalued: List<Action> = [
  :value(1, 999),
  :find(1, 6),
  :find(2, 4),
  :give(1, 1, 3, 1),
  :give(2, 1, 4, 2),
  :give(3, 1, 4, 1),
  :give(2, 2, 3, 1),
  :move(8, :with_heir(3)),
]

test "the lists agree with a plain list, when one wine is short and one unvalued" (
  actions: Actions,
) {
  set_time_limit(120s)
  run_history(short_and_unvalued, actions)
}

test "the lists agree with a plain list, in states that chance seldom reaches" {
  set_time_limit(120s)
  run_history(short_and_unvalued, [
    // Two gifts tie for an odd bottle. Then Cy collects more than his share of the shortage.
    :give(3, 1, 3, 1),
    :move(1, :with_heir(3)),
    :move(2, :with_heir(3)),
    :move(3, :with_heir(3)),
    :move(4, :with_heir(3)),

    // Cy loses his gift, and has to pay for what the others' gifts need.
    :remove_gift(3, 1),
    :remove_gift(3, 1),
    :move(5, :sold),
    :move(6, :lost),
    :move(7, :lost),
    :value(2, 71),

    // Nobody has a share, and then only Cy does.
    :set_share(1, 0),
    :set_share(2, 0),
    :set_share(3, 3),

    // A find is voided once its bottles are back, which leaves a gift with no wine.
    :void_find(2),
    :move(8, :held),
    :void_find(2),
    :void_find(2),
    :move(9, :sold),
    :crash,
    :find(2, 6),
    :value(2, 0),
  ])
}

test "the lists agree with a plain list, as cases are opened and made whole again" (
  actions: Actions,
) {
  set_time_limit(120s)
  opening: List<Action> = [:value(1, 999), :find(1, 6), :find(1, 6), :give(3, 1, 3, 1)]
  run_history(opening, [Action.move(8, :sold)] + actions)
}

test "the lists agree with a plain list, when a gift could take the rest of a promised case" (
  actions: Actions,
) {
  set_time_limit(120s)
  opening: List<Action> = [:value(1, 999), :find(1, 6), :find(1, 3), :give(3, 1, 5, 1)]
  run_history(opening, [Action.fix(2, 1)] + actions)
}

test "the lists agree with a plain list, when wines are valued at 0" (actions: Actions) {
  set_time_limit(120s)
  opening: List<Action> = [:value(1, 0), :value(2, 0), :find(1, 6), :find(2, 4), :give(3, 1, 2, 1)]
  run_history(opening, [Action.move(8, :with_heir(2))] + actions)
}

test "the lists agree with a plain list, once they've been fixed" (actions: Actions) {
  set_time_limit(120s)
  opening: List<Action> = [
    :value(1, 999),
    :value(2, 0),
    :find(1, 6),
    :find(1, 4),
    :find(2, 4),
    :give(3, 1, 4, 1),
    :fix_lists,
  ]
  run_history(opening, [Action.give(2, 1, 6, 2)] + actions)
}

test "the lists agree with a plain list, as gifts take fixed bottles and give them back" {
  set_time_limit(120s)
  run_history(short_and_unvalued, [
    // Cy's gift shrinks, and the others' take what he has beyond it.
    :fix(3, 8),
    :fix(3, 9),
    :fix(3, 1),
    :fix(3, 2),
    :fix(3, 3),
    :fix(3, 4),
    :fix(3, 7),
    :move(7, :with_heir(3)),

    // With no shares, a bottle still only goes to the heir whose gift has taken it.
    :set_share(1, 0),
    :set_share(2, 0),
    :fix_lists,
    :move(7, :with_heir(2)),
    :move(7, :with_heir(1)),
    :set_share(3, 1),
    :release(7),
    :move(7, :held),

    // The lists are fixed, and then more is found.
    :fix_lists,
    :move(5, :sold),
    :crash,
    :find(1, 6),
    :fix_lists,
    :void_find(3),
    :release_all,
    :move(5, :held),
  ])
}

test "the lists agree with a plain list, once a find of fixed bottles is voided" (
  actions: Actions,
) {
  set_time_limit(120s)
  opening: List<Action> = [
    :value(1, 999),
    :value(2, 0),
    :find(1, 4),
    :find(1, 4),
    :find(2, 4),
    :fix_lists,
    :give(3, 1, 4, 1),
    :move(1, :sold),
  ]
  run_history(opening, [Action.void_find(2)] + actions)
}

// Wine 1 has bottles 1 to 7, and no valuation. Ann's bottles 1 and 2 are back, and Bo's 3 is sold.
const fixed_and_taken_back: List<Action> = [
  :value(1, 999),
  :value(2, 70),
  :find(1, 6),
  :find(2, 4),
  :fix(1, 1),
  :fix(1, 2),
  :fix(2, 3),
  :move(1, :lost),
  :move(2, :with_heir(1)),
  :move(3, :sold),
  :take_back(1),
  :move(1, :held),
  :move(2, :held),
]

test "the lists agree with a plain list, once fixed bottles have lost their valuation" (
  actions: Actions,
) {
  set_time_limit(120s)
  run_history(fixed_and_taken_back, actions)
}

test "the lists agree with a plain list, as valuations are taken back around fixed bottles" {
  set_time_limit(120s)
  run_history(fixed_and_taken_back, [
    // Cy's gift will need one of Ann's bottles, and so she can't have both.
    :take_back(1),
    :give(3, 1, 5, 1),
    :move(1, :with_heir(1)),
    :move(2, :with_heir(1)),
    :move(1, :with_heir(3)),
    :move(2, :held),
    :fix(2, 2),

    // Fixing the lists keeps wine 2's valuation in place, and then wine 1's new one.
    :fix_lists,
    :take_back(2),
    :crash,
    :value(1, 0),
    :take_back(1),
    :release(2),
    :take_back(1),
    :release_all,
    :take_back(2),
  ])
}
