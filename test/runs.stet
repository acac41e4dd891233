// Checks that a long list of forbidden words at most doubles the time of a search.

import labels { CodeSet, Quota, Rules, Search }
import ./pickups { digits, letters }
import ./timing
import ./words

fn main() {
  two_letters = [Quota { group: letters, least: 2, most: 2 }]
  four_letters = [Quota { group: letters, least: 4, most: 4 }]
  clash = [Quota { group: letters, least: 5, most: 8 }, Quota { group: digits, least: 5, most: 8 }]
  half = [Quota { group: "GC", least: 6, most: 6 }]
  numbers = Rules.new("0123456789", length: 8, distance: 5)
  shaped = pickups.shaped_rules(distance: 5)
  spread = Rules.new(pickups.alphabet, length: 8, distance: 6, quotas: two_letters)
  tight = Rules.new(pickups.alphabet, length: 8, distance: 6, quotas: four_letters)
  clashing = Rules.new(pickups.alphabet, length: 8, distance: 3, quotas: clash)
  tags = Rules.new("ACGT", length: 12, distance: 5, quotas: half)
  long_tags = Rules.new("ACGT", length: 40, distance: 26)

  // No code could contain these. slow/word_lists.stet asks the same of the default search.
  expect_little_cost("numbers", numbers, words.all_of("BCDFGHJKMN", 3))
  expect_little_cost("pickups", shaped, words.all_of("BCDFGHJKMN", 3))
  expect_little_cost("pickups", shaped, words.drawn_from(letters, 3000, 4, 12))

  // From a quarter to most of all words contain one of these.
  expect_little_cost("numbers", numbers, words.drawn_from("0123456789", 3000, 4, 8))
  expect_little_cost("numbers", numbers, words.drawn_from("0123456789", 3000, 4, 4))
  expect_little_cost("pickups", shaped, words.drawn_from(digits, 2000, 4, 4))
  expect_little_cost("pickups", shaped, words.drawn_from(pickups.alphabet, 5000, 3, 3))
  expect_little_cost("spread", spread, words.all_of(letters, 2))
  expect_little_cost("tight", tight, words.all_of(letters, 2))
  expect_little_cost("clashing", clashing, words.drawn_from(pickups.alphabet, 5000, 3, 4))
  expect_little_cost("tags", tags, words.drawn_from("ACGT", 3000, 6, 12))
  expect_little_cost("long tags", long_tags, words.drawn_from("ACGT", 3000, 7, 20))
}

// Each of these searches uses up all its refusals, so it tries as many candidates with the runs.
fn expect_little_cost(name: Str, plain: Rules, runs: [Text]) {
  alphabet = Text.from_chars(plain.alphabet)
  rules = Rules.new(alphabet, plain.length, plain.distance, runs, plain.quotas)
  (usual, time) = timing.best_times(() => search(plain), () => search(rules))
  Console.print("{name}: {time.ms()} ms with {runs.size} runs, and {usual.ms()} ms without")
  if time > usual * 2 { panic("the runs more than doubled the time") }
}

fn search(rules: Rules) {
  var set = CodeSet.new()
  if set.extend(rules, 10_000, Search { max_refusals: 10_000 }) is not :shortfall(_, _, :gave_up) {
    panic("the search should give up")
  }
}
