// Checks that a long list of forbidden words at most doubles the time of a search.

import labels { CodeSet, Quota, Rules, Search, Stretch }
import ./timing
import ./words

const digits = "23456789"
const letters = "ABCDEFGHJKMNPQRSTVWXYZ"

fn main() { words_that_no_code_could_contain() }

// slow/word_lists.stet asks the same of the default search.
fn words_that_no_code_could_contain() {
  shape = [
    Quota { group: letters, least: 2, most: 2, stretch: Stretch { first: 0, last: 1 } },
    Quota { group: digits, least: 6, most: 6, stretch: Stretch { first: 2, last: 7 } },
  ]

  rude = words.all_of("BCDFGHJKMN", 3)
  expect_little_cost("digits", Rules.new("0123456789", length: 8, distance: 5), rude)
  expect_little_cost("shape", Rules.new(digits + letters, 8, distance: 5, quotas: shape), rude)
}

// Each of these searches uses up all its refusals, so it tries as many candidates with the runs.
fn expect_little_cost(name: Str, plain: Rules, runs: [Text]) {
  alphabet = Text.from_chars(plain.alphabet)
  rules = Rules.new(alphabet, plain.length, plain.distance, runs, plain.quotas)
  (usual, time) = timing.best_times(() => search(plain), () => search(rules))
  Console.print("{name}: {time.ms()} ms with {runs.size} runs, and {usual.ms()} ms without")
  if time > usual * 2 { panic("the runs more than doubled the time") }
}

fn search(rules: Rules) {
  var set = CodeSet.new()
  if set.extend(rules, 10_000, Search { max_refusals: 10_000 }) is not :shortfall(_, _, :gave_up) {
    panic("the search should give up")
  }
}
