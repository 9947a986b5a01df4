// Compares the map with a plain model, which works everything out afresh from the spec's words.

import ingredients { Bag, CountError, IngredientMap, Report, Times }

// With three items and small amounts, steps often meet at the same key or threshold.
type Item = Int where 0 <= it < 3
type Need = Int where 0 <= it <= 3
type Amount = Int where -3 <= it <= 4

type Step =
  | put(Need, Need, Need, u8)
  | remove(u8)
  | adjust(Item, Amount)
  | apply(List<(Item, Amount)>)
  | add(Need, Need, Need)
  | use_up(Need, Need, Need)

// A count for each item.
type Counts = [Int; 3]

type Limit = Int where 0 <= it <= 3

type Model { near_limit: Int, entries: Map<Counts, u8> = Map(), stock: Counts = [0; 3] }

fn covers(stock: Counts, needs: Counts) -> Bool {
  [0, 1, 2].all(item => stock[item] >= needs[item])
}

fn Model.lacks(self, needs: Counts) -> Counts {
  var missing = [0; 3]
  for item in 0..3 { missing[item] = max(needs[item] - @stock[item], 0) }
  missing
}

fn Model.is_near(self, needs: Counts) -> Bool {
  not covers(@stock, needs) and @lacks(needs).count(count => count > 0) <= @near_limit
}

// Makes the entry again and again, until something runs out.
fn Model.times(self, needs: Counts) -> Times {
  if needs == [0; 3] { return :unlimited }
  var left = @stock, made = 0
  while covers(left, needs) {
    for item in 0..3 { left[item] -= needs[item] }
    made += 1
  }

  :up_to(made)
}

fn Model.keys_where(self, is_wanted: fn(Counts) -> Bool) -> List<Counts> {
  @entries.keys().filter(is_wanted).sorted()
}

fn to_bag(counts: Counts) -> Bag<Int> { Bag.of([2, 0, 1].map(item => (item, counts[item]))) }

fn to_counts(bag: Bag<Int>) -> Counts { [bag.count(0), bag.count(1), bag.count(2)] }

fn in_order(bags: [Bag<Int>]) -> List<Counts> { bags.map(to_counts).sorted() }

// Makes some changes to the model's stock, and expects the same outcome from the real call.
fn expect_change(
  edit model: Model,
  changes: [(Int, Int)],
  call: fn() -> Report<Int> fails CountError<Int>,
) {
  before = model.stock
  var after = before
  for (item, amount) in changes { after[item] += amount }
  if after.find_where(count => count < 0) is some(item) {
    _ = call() catch error {
      expect error == :negative(item)
      return
    }

    panic("the change should have been refused")
  }

  model.stock = after
  report = call()
  expect in_order(report.now_possible)
    == model.keys_where(needs => covers(after, needs) and not covers(before, needs))
  expect in_order(report.now_impossible)
    == model.keys_where(needs => covers(before, needs) and not covers(after, needs))
}

fn take_step(edit map: IngredientMap<Int, u8>, edit model: Model, step: Step) {
  match step {
    :put(a, b, c, value) => {
      needs: Counts = [a, b, c]
      expect map.put(to_bag(needs), value) == model.entries.put(needs, value)
    }
    :remove(pick) => {
      needs: Counts = model.entries.keys().get(Int(pick) % (model.entries.size + 1)) else [1; 3]
      expect map.remove(to_bag(needs)) == model.entries.swap_remove(needs)
    }
    :adjust(item, amount) =>
      expect_change(edit model, [(item, amount)], () => map.adjust(item, amount))
    :apply(batch) => {
      changes = batch.map(((item, amount)) => (Int(item), Int(amount)))
      expect_change(edit model, changes, () => map.apply(changes))
    }
    :add(a, b, c) =>
      expect_change(edit model, [(0, a), (1, b), (2, c)], () => map.add_stock(to_bag([a, b, c])))
    :use_up(a, b, c) => expect_change(
      edit model,
      [(0, -a), (1, -b), (2, -c)],
      () => map.take_stock(to_bag([a, b, c])),
    )
  }
}

fn expect_same(map: IngredientMap<Int, u8>, model: Model) {
  expect map.size() == model.entries.size
  expect in_order(map.keys()) == model.keys_where(_ => true)
  expect [0, 1, 2].all(item => map.in_stock(item) == model.stock[item])
  expect map.stock() == to_bag(model.stock)
  expect in_order(map.possible()) == model.keys_where(needs => covers(model.stock, needs))
  expect map.near_misses().map(miss => (to_counts(miss.needs), to_counts(miss.lacks))).sorted()
    == model.keys_where(needs => model.is_near(needs)).map(needs => (needs, model.lacks(needs)))

  for needs, value in model.entries {
    key = to_bag(needs)
    expect map.get(key) == value
    expect map.is_possible(key) == covers(model.stock, needs)
    expect map.times(key) == model.times(needs)
    expect map.shortfall(key) == to_bag(model.lacks(needs))
  }
}

test "the map agrees with the model after every step" (near_limit: Limit, steps: List<Step>) {
  var map = IngredientMap<Int, u8>.new(near_limit), model = Model { near_limit }
  for step in steps {
    take_step(edit map, edit model, step)
    expect_same(map, model)
  }
}
