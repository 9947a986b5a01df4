// Compares the map with a plain model, which works everything out afresh from the spec's words.

import ingredients { Bag, CountError, IngredientMap, MakeError, PlanError, Report, Times }
import random

// With three items and small amounts, steps often meet at the same key or threshold.
type Item = Int where 0 <= it < 3
type Need = Int where 0 <= it <= 3
type Amount = Int where -3 <= it <= 4
type Repeats = Int where -1 <= it <= 2

type Step =
  | put(Need, Need, Need, u8)
  | remove(u8)
  | adjust(Item, Amount)
  | apply(List<(Item, Amount)>)
  | add(Need, Need, Need)
  | use_up(Need, Need, Need)
  | change_plan(List<(u8, Amount)>)
  | plan_one(u8)
  | make(u8, Repeats)
  | shop
  | add_shortfall(u8)
  | set_capacity(Item, Amount)
  | clear_capacity(Item)

// A count for each item.
type Counts = [Int; 3]

type Limit = Int where 0 <= it <= 3

type Model {
  near_limit: Int,
  entries: Map<Counts, u8> = Map(),
  stock: Counts = [0; 3],
  planned: Map<Counts, Int> = Map(),
  capacities: Map<Int, Int> = Map(),
}

fn covers(stock: Counts, needs: Counts) -> Bool {
  [0, 1, 2].all(item => stock[item] >= needs[item])
}

fn Model.lacks(self, needs: Counts) -> Counts {
  var missing = [0; 3]
  for item in 0..3 { missing[item] = max(needs[item] - @stock[item], 0) }
  missing
}

fn Model.is_near(self, needs: Counts) -> Bool {
  not covers(@stock, needs) and @lacks(needs).count(count => count > 0) <= @near_limit
}

fn Model.planned_count(self, needs: Counts) -> Int { @planned.get(needs) else 0 }

fn Model.demand(self) -> Counts {
  var demand = [0; 3]
  for needs, count in @planned {
    for item in 0..3 { demand[item] += needs[item] * count }
  }

  demand
}

fn Model.spare(self) -> Counts {
  var spare = [0; 3]
  for item in 0..3 { spare[item] = max(@stock[item] - @demand()[item], 0) }
  spare
}

// Makes the entry again and again, until something runs out.
fn times(stock: Counts, needs: Counts) -> Times {
  if needs == [0; 3] { return :unlimited }
  var left = stock, made = 0
  while covers(left, needs) {
    for item in 0..3 { left[item] -= needs[item] }
    made += 1
  }

  :up_to(made)
}

fn Model.keys_where(self, is_wanted: fn(Counts) -> Bool) -> List<Counts> {
  @entries.keys().filter(is_wanted).sorted()
}

// Returns one of the keys, or now and then a bag that needn't be one.
fn Model.pick(self, pick: u8) -> Counts {
  @entries.keys().get(Int(pick) % (@entries.size + 1)) else [1; 3]
}

// Returns the keys that `to` covers and `from` doesn't.
fn Model.gained(self, from: Counts, to: Counts) -> List<Counts> {
  @keys_where(needs => covers(to, needs) and not covers(from, needs))
}

fn to_bag(counts: Counts) -> Bag<Int> { Bag.of([2, 0, 1].map(item => (item, counts[item]))) }

fn to_counts(bag: Bag<Int>) -> Counts { [bag.count(0), bag.count(1), bag.count(2)] }

fn in_order(bags: [Bag<Int>]) -> List<Counts> { bags.map(to_counts).sorted() }

fn expect_report(report: Report<Int>, before: Model, after: Model) {
  expect in_order(report.now_possible) == after.gained(before.stock, after.stock)
  expect in_order(report.now_impossible) == after.gained(after.stock, before.stock)
  expect in_order(report.now_extra) == after.gained(before.spare(), after.spare())
  expect in_order(report.no_longer_extra) == after.gained(after.spare(), before.spare())
}

fn expect_refusal<E: Equal>(expected: E, call: fn() -> Report<Int> fails E) {
  _ = call() catch error {
    expect error == expected
    return
  }

  panic("the change should have been refused")
}

fn Model.refusal_to_stock(self, stock: Counts) -> CountError<Int>? {
  for item, count in stock {
    if count < 0 { return :negative(item) }

    // An item may always rise to exactly its demand, or to what some entry's key has of it.
    if count == @demand()[item] or @entries.keys().any(needs => needs[item] == count) { continue }
    if count > @stock[item] and @capacities.get(item) is some(capacity) and count > capacity {
      return :too_large(item)
    }
  }

  none
}

// Makes some changes to the model's stock, and expects the same outcome from the real call.
fn expect_change(
  edit model: Model,
  changes: [(Int, Int)],
  call: fn() -> Report<Int> fails CountError<Int>,
) {
  var after = copy model
  for (item, amount) in changes { after.stock[item] += amount }
  if model.refusal_to_stock(after.stock) is some(error) { return expect_refusal(error, call) }

  expect_report(call(), model, after)
  model = after
}

fn change_plan(edit map: IngredientMap<Int, u8>, edit model: Model, changes: [(Counts, Int)]) {
  batch = changes.map(((needs, amount)) => (to_bag(needs), amount))
  var after = copy model
  for (needs, amount) in changes { after.planned[needs] = after.planned_count(needs) + amount }
  for key in batch.map(change => change.0).sorted() {
    if not model.entries.has(to_counts(key)) {
      return expect_refusal(PlanError<Int>.no_entry(key), () => map.change_plan(batch))
    }

    if after.planned_count(to_counts(key)) < 0 {
      return expect_refusal(PlanError<Int>.count_negative(key), () => map.change_plan(batch))
    }
  }

  expect_report(map.change_plan(batch), model, after)
  model = after
}

fn Model.refusal_to_make(self, needs: Counts, repeats: Int) -> MakeError<Int>? {
  if not @entries.has(needs) { return :no_entry }
  if repeats < 0 { return :negative_times }
  if repeats > @planned_count(needs) { return :more_than_planned }
  :short_of(try [0, 1, 2].find_where(item => @stock[item] < repeats * needs[item]))
}

fn make(edit map: IngredientMap<Int, u8>, edit model: Model, needs: Counts, repeats: Int) {
  key = to_bag(needs)
  if model.refusal_to_make(needs, repeats) is some(error) {
    return expect_refusal(error, () => map.make(key, repeats))
  }

  var after = copy model
  for item in 0..3 { after.stock[item] -= repeats * needs[item] }
  after.planned[needs] = model.planned_count(needs) - repeats
  expect_report(map.make(key, repeats), model, after)
  model = after
}

fn take_step(edit map: IngredientMap<Int, u8>, edit model: Model, step: Step) {
  match step {
    :put(a, b, c, value) => {
      needs: Counts = [a, b, c]
      expect map.put(to_bag(needs), value) == model.entries.put(needs, value)
    }
    :remove(pick) => {
      needs = model.pick(pick)
      model.planned.swap_remove(needs)
      expect map.remove(to_bag(needs)) == model.entries.swap_remove(needs)
    }
    :adjust(item, amount) =>
      expect_change(edit model, [(item, amount)], () => map.adjust(item, amount))
    :apply(batch) => {
      changes = batch.map(((item, amount)) => (Int(item), Int(amount)))
      expect_change(edit model, changes, () => map.apply(changes))
    }
    :add(a, b, c) =>
      expect_change(edit model, [(0, a), (1, b), (2, c)], () => map.add_stock(to_bag([a, b, c])))
    :use_up(a, b, c) => expect_change(
      edit model,
      [(0, -a), (1, -b), (2, -c)],
      () => map.take_stock(to_bag([a, b, c])),
    )
    :change_plan(batch) => {
      changes = batch.map(((pick, amount)) => (model.pick(pick), Int(amount)))
      change_plan(edit map, edit model, changes)
    }
    :plan_one(pick) => {
      needs = model.pick(pick)
      change_plan(edit map, edit model, [(needs, 1)])
    }
    :make(pick, repeats) => {
      needs = model.pick(pick)
      make(edit map, edit model, needs, repeats)
    }
    :shop => {
      [a, b, c] = model.lacks(model.demand())
      expect_change(edit model, [(0, a), (1, b), (2, c)], () => map.add_stock(map.shopping_list()))
    }
    :add_shortfall(pick) => {
      needs = model.pick(pick)
      [a, b, c] = model.lacks(needs)
      lacks = map.shortfall(to_bag(needs))
      expect_change(edit model, [(0, a), (1, b), (2, c)], () => map.add_stock(lacks))
    }
    :set_capacity(item, capacity) if capacity < 0 => {
      expect map.set_capacity(item, capacity) fails :negative(item)
    }
    :set_capacity(item, capacity) => {
      map.set_capacity(item, capacity)
      model.capacities[item] = capacity
    }
    :clear_capacity(item) => {
      map.clear_capacity(item)
      model.capacities.swap_remove(item)
    }
  }
}

fn expect_same(map: IngredientMap<Int, u8>, model: Model) {
  expect map.size() == model.entries.size
  expect in_order(map.keys()) == model.keys_where(_ => true)
  expect [0, 1, 2].all(item => map.in_stock(item) == model.stock[item])
  expect map.stock() == to_bag(model.stock)
  expect [0, 1, 2].all(item => map.capacity(item) == model.capacities.get(item))
  expect in_order(map.possible()) == model.keys_where(needs => covers(model.stock, needs))
  expect map.near_misses().map(miss => (to_counts(miss.needs), to_counts(miss.lacks))).sorted()
    == model.keys_where(needs => model.is_near(needs)).map(needs => (needs, model.lacks(needs)))

  expect map.plan().map(((needs, count)) => (to_counts(needs), count)).sorted()
    == model.planned.map((needs, count) => (needs, count)).filter(pair => pair.1 > 0).sorted()
  expect [0, 1, 2].all(item => map.demand(item) == model.demand()[item])
  expect [0, 1, 2].all(item => map.spare(item) == model.spare()[item])
  expect map.shopping_list() == to_bag(model.lacks(model.demand()))
  expect in_order(map.extras()) == model.keys_where(needs => covers(model.spare(), needs))

  for needs, value in model.entries {
    key = to_bag(needs)
    expect map.get(key) == value
    expect map.is_possible(key) == covers(model.stock, needs)
    expect map.times(key) == times(model.stock, needs)
    expect map.shortfall(key) == to_bag(model.lacks(needs))
    expect map.planned_count(key) == model.planned_count(needs)
    expect map.is_extra(key) == covers(model.spare(), needs)
    expect map.spare_times(key) == times(model.spare(), needs)
  }
}

test "the map agrees with the model after every step" (near_limit: Limit, steps: List<Step>) {
  var map = IngredientMap<Int, u8>.new(near_limit), model = Model { near_limit }
  for step in steps {
    take_step(edit map, edit model, step)
    expect_same(map, model)
  }
}

// This doesn't ask the model what the shopping list should be.
test "the shopping list is just enough to make the whole plan, in any order" (
  steps: List<Step>,
  seed: u8,
) {
  var map = IngredientMap<Int, u8>.new(), model = Model { near_limit: 1 }, rng = random.new(seed)
  for step in steps { take_step(edit map, edit model, step) }
  var orders = map.plan().flat_map(((needs, count)) => List.filled(count, needs))
  rng.shuffle(edit orders)

  list = map.shopping_list()
  _ = map.add_stock(list)
  for portion in list.portions() {
    var one_short = copy map
    _ = one_short.adjust(portion.item, -1)
    expect make_each(edit one_short, orders) fails :short_of(portion.item)
  }

  make_each(edit map, orders)
  expect map.plan().is_empty()
}

// Nor does this ask the model what should be accepted.
test "a shortfall or the shopping list can be added one item at a time, in any order" (
  steps: List<Step>,
  capacities: [Limit; 3],
  seed: u8,
) {
  var map = IngredientMap<Int, u8>.new(), model = Model { near_limit: 1 }, rng = random.new(seed)
  for step in steps { take_step(edit map, edit model, step) }
  for item, capacity in capacities { map.set_capacity(item, capacity) }
  for lacks in map.keys().map(needs => map.shortfall(needs)) + [map.shopping_list()] {
    var whole = copy map, unpacked = copy map, portions = copy lacks.portions()
    _ = whole.add_stock(lacks)
    rng.shuffle(edit portions)
    for portion in portions { _ = unpacked.adjust(portion.item, portion.count) }
    expect unpacked.stock() == whole.stock()
  }
}

fn make_each(edit map: IngredientMap<Int, u8>, orders: [Bag<Int>]) {
  for needs in orders { _ = map.make(needs, 1) }
}
