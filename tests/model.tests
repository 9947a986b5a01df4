// Compares the map with a plain model, which works everything out afresh from the spec's words.

import ingredients { Bag, IngredientMap, Report }

// With three items and small amounts, steps often meet at the same key or threshold.
type Item = Int where 0 <= it < 3
type Need = Int where 0 <= it <= 3
type Amount = Int where -3 <= it <= 4

type Step = put(Need, Need, Need, u8) | remove(u8) | adjust(Item, Amount)

// A count for each item.
type Counts = [Int; 3]

type Model { entries: Map<Counts, u8> = Map(), stock: Counts = [0; 3] }

fn covers(stock: Counts, needs: Counts) -> Bool {
  [0, 1, 2].all(item => stock[item] >= needs[item])
}

fn Model.keys_where(self, is_wanted: fn(Counts) -> Bool) -> List<Counts> {
  @entries.keys().filter(is_wanted).sorted()
}

fn to_bag(counts: Counts) -> Bag<Int> { Bag.of([2, 0, 1].map(item => (item, counts[item]))) }

fn to_counts(bag: Bag<Int>) -> Counts { [bag.count(0), bag.count(1), bag.count(2)] }

fn in_order(bags: [Bag<Int>]) -> List<Counts> { bags.map(to_counts).sorted() }

fn expect_report(report: Report<Int>, before: Counts, model: Model) {
  expect in_order(report.now_possible)
    == model.keys_where(needs => covers(model.stock, needs) and not covers(before, needs))
  expect in_order(report.now_impossible)
    == model.keys_where(needs => covers(before, needs) and not covers(model.stock, needs))
}

fn take_step(edit map: IngredientMap<Int, u8>, edit model: Model, step: Step) {
  before = model.stock
  match step {
    :put(a, b, c, value) => {
      needs: Counts = [a, b, c]
      expect map.put(to_bag(needs), value) == model.entries.put(needs, value)
    }
    :remove(pick) => {
      needs: Counts = model.entries.keys().get(Int(pick) % (model.entries.size + 1)) else [1; 3]
      expect map.remove(to_bag(needs)) == model.entries.swap_remove(needs)
    }
    :adjust(item, amount) => if before[item] + amount < 0 {
      expect map.adjust(item, amount) fails :negative(_)
    } else {
      model.stock[item] += amount
      expect_report(map.adjust(item, amount), before, model)
    }
  }
}

fn expect_same(map: IngredientMap<Int, u8>, model: Model) {
  expect map.size() == model.entries.size
  expect in_order(map.keys()) == model.keys_where(_ => true)
  expect [0, 1, 2].all(item => map.in_stock(item) == model.stock[item])
  expect in_order(map.possible()) == model.keys_where(needs => covers(model.stock, needs))
  for needs, value in model.entries {
    key = to_bag(needs)
    expect map.get(key) == value
    expect map.is_possible(key) == covers(model.stock, needs)
  }
}

test "the map agrees with the model after every step" (steps: List<Step>) {
  var map = IngredientMap<Int, u8>.new(), model = Model {}
  for step in steps {
    take_step(edit map, edit model, step)
    expect_same(map, model)
  }
}
