// Follows what a small cookbook allows as food is bought and used up.

import ingredients { Bag, IngredientMap, Report }

type Cookbook = IngredientMap<Text, Text>

fn print_report(event: Str, report: Report<Text>, cookbook: Cookbook) {
  Console.print(event)
  for needs in report.now_possible { Console.print("  now possible: {cookbook.at(needs)}") }
  for needs in report.now_impossible { Console.print("  now impossible: {cookbook.at(needs)}") }
  for miss in cookbook.near_misses() {
    Console.print("  near miss: {cookbook.at(miss.needs)} (needs another {miss.lacks})")
  }
}

fn main() {
  pancakes = Bag<Text>.of([("egg", 2), ("g flour", 250), ("ml milk", 300)])
  var cookbook = Cookbook.new()
  cookbook.put(pancakes, "pancakes")
  cookbook.put(Bag<Text>.of([("egg", 3), ("g butter", 10)]), "omelet")
  cookbook.put(Bag<Text>.of([("g flour", 300), ("g butter", 200), ("g sugar", 100)]), "shortbread")

  shopping = cookbook.apply([("egg", 4), ("g flour", 1000), ("ml milk", 1000), ("g butter", 250)])
  print_report("After shopping:", shopping, cookbook)
  if cookbook.times(pancakes) is :up_to(times) {
    Console.print("  enough for pancakes {times} times")
  }

  breakfast = cookbook.take_stock(pancakes)
  print_report("After making pancakes:", breakfast, cookbook)
}
