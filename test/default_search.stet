// Checks how far the default search gets in large spaces. Each of these spends a million refusals
// on random codes first, which is too slow for an ordinary test.

import labels { CodeSet, Rules, Search }

fn main() {
  digits_at_their_full_distance()
  bases_at_their_full_distance()
  tags_that_correct_two_slips()
  batches_lose_room()
  only_crowded_codes_ignore_the_seed()
}

fn digits_at_their_full_distance() {
  var set = CodeSet.new()
  outcome = set.extend(Rules.new("0123456789", length: 7, distance: 7), 10)
  if outcome != :complete(set.codes) or set.codes.sorted() != labels.repeats("0123456789", 7) {
    panic("ten codes of seven digits fit, but got {outcome}")
  }
}

fn bases_at_their_full_distance() {
  var set = CodeSet.new()
  outcome = set.extend(Rules.new("ACGT", length: 16, distance: 16), 5)
  if outcome != :shortfall(set.codes, missing: 1, cause: :no_room)
      or set.codes.sorted() != labels.repeats("ACGT", 16) {
    panic("exactly four codes of 16 bases fit, but got {outcome}")
  }
}

fn tags_that_correct_two_slips() {
  var set = CodeSet.new()
  outcome = set.extend(Rules.new("ACGT", length: 12, distance: 5), 270)
  if outcome != :complete(set.codes) or set.codes.size != 270 {
    panic("270 codes of 12 bases fit, but got {set.codes.size}")
  }

  if not (set.radius() is some(radius) and radius >= 2) { panic("the radius is below 2") }
}

// This is README.md's example of batches.
fn batches_lose_room() {
  rules = Rules.new("ACGT", length: 8, distance: 3, labels.repeats("ACGT", 3))
  var batched = CodeSet.new(), whole = CodeSet.new()
  for _ in 0..2 { _ = batched.extend(rules, 96) }
  if batched.extend(rules, 96) is not :shortfall(_, _, :no_room) or batched.codes.size != 226 {
    panic("three batches should leave no room at 226 codes, but got {batched.codes.size}")
  }

  _ = whole.extend(rules, 288)
  if whole.codes.size != 279 {
    panic("one call should give 279, but got {whole.codes.size}")
  }
}

// This is README.md's example of seeds.
fn only_crowded_codes_ignore_the_seed() {
  crowded = numbers(length: 6, seed: 0)
  if crowded[..3].join(" ") != "000000 000111 000222" { panic("the list begins {crowded[..3]}") }
  if numbers(length: 6, seed: 12345) != crowded { panic("the seed changed the list in order") }
  (first, second) = (numbers(length: 7, seed: 0), numbers(length: 7, seed: 12345))
  if first.count(code => second.has(code)) > 10 { panic("longer codes should vary with the seed") }
}

fn numbers(length: Size, seed: Int) -> List<Text> {
  var set = CodeSet.new()
  outcome = set.extend(Rules.new("0123456789", length, distance: 3), 1100, Search { seed })
  :complete(codes) = outcome else panic("1,100 codes fit")
  codes
}
