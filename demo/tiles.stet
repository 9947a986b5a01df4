// Follows which words can be spelled as letter tiles are drawn.

import ingredients { Bag, IngredientMap }

fn tiles(word: Str) -> Bag<Char> { Bag.of_items(word.char_list()) }

fn main() {
  // Anagrams have the same key, so each entry holds a list of words.
  var words = IngredientMap<Char, List<Text>>.new()
  for word in ["listen", "silent", "lines", "tennis", "tinsel", "quiet"] {
    key = tiles(word)
    if edit words.get(key) is some(anagrams) { anagrams.push(word) } else { words.put(key, [word]) }
  }

  for drawn in ["nsiel", "t"] {
    Console.print("After drawing {drawn}:")
    for key in words.add_stock(tiles(drawn)).now_possible {
      Console.print("  now possible: {words.at(key).join(", ")}")
    }
  }

  for miss in words.near_misses() {
    Console.print("  near miss: {words.at(miss.needs).join(", ")} (needs another {miss.lacks})")
  }
}
