// Checks how far the default search gets in large spaces. Each of these spends a million refusals
// on random codes first, which is too slow for an ordinary test.

import labels { CodeSet, Rules, Search }

fn main() {
  digits_at_their_full_distance()
  bases_at_their_full_distance()
  tags_that_correct_two_slips()
  only_crowded_codes_ignore_the_seed()
}

fn digits_at_their_full_distance() {
  var set = CodeSet.new()
  outcome = set.extend(Rules.new("0123456789", length: 7, distance: 7), 10)
  if outcome != :complete(set.codes) or set.codes.sorted() != labels.repeats("0123456789", 7) {
    panic("ten codes of seven digits fit, but got {outcome}")
  }
}

fn bases_at_their_full_distance() {
  var set = CodeSet.new()
  outcome = set.extend(Rules.new("ACGT", length: 16, distance: 16), 5)
  if outcome != :shortfall(set.codes, missing: 1, cause: :no_room)
      or set.codes.sorted() != labels.repeats("ACGT", 16) {
    panic("exactly four codes of 16 bases fit, but got {outcome}")
  }
}

fn tags_that_correct_two_slips() {
  var set = CodeSet.new()
  outcome = set.extend(Rules.new("ACGT", length: 12, distance: 5), 270)
  if outcome != :complete(set.codes) or set.codes.size != 270 {
    panic("270 codes of 12 bases fit, but got {set.codes.size}")
  }

  if not (set.radius() is some(radius) and radius >= 2) { panic("the radius is below 2") }
}

// This is README.md's example.
fn only_crowded_codes_ignore_the_seed() {
  crowded = numbers(length: 6, seed: 0)
  if crowded[..3].join(" ") != "000000 000111 000222" { panic("the list begins {crowded[..3]}") }
  if numbers(length: 6, seed: 12345) != crowded { panic("the seed changed the list in order") }
  (first, second) = (numbers(length: 7, seed: 0), numbers(length: 7, seed: 12345))
  if first.count(code => second.has(code)) > 10 { panic("longer codes should vary with the seed") }
}

fn numbers(length: Size, seed: Int) -> List<Text> {
  var set = CodeSet.new()
  outcome = set.extend(Rules.new("0123456789", length, distance: 3), 1100, Search { seed })
  :complete(codes) = outcome else panic("1,100 codes fit")
  codes
}
