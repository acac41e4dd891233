// Checks how far the default search gets under quotas, and that it takes under 10 seconds.

import labels { CodeSet, Extension, Quota, Rules, Search }
import ./pickups { letters }
import ./timing
import ./words

fn main() {
  tags_that_are_half_g_or_c()
  tags_that_are_almost_all_a()
  pickup_codes_with_a_shape()
  pickup_codes_with_one_letter()
  for seed in 0..10 { pickup_codes_with_no_letters_side_by_side(seed) }
}

fn tags_that_are_half_g_or_c() {
  half = Quota { group: "GC", least: 4, most: 4 }
  rules = Rules.new("ACGT", length: 8, distance: 3, labels.repeats("ACGT", 3), [half])
  :complete(tags) = extended(rules, 190) else panic("190 tags fit")
  :shortfall(packed, _, :no_room) = extended(rules, 384) else panic("384 tags don't fit")
  if packed.size < 193 { panic("193 tags fit, but got {packed.size}") }
  for tag in tags + packed {
    if tag.count("G") + tag.count("C") != 4 { panic("{tag} isn't half G or C") }
  }
}

fn tags_that_are_almost_all_a() {
  almost_all = Quota { group: "A", least: 29, most: 30 }
  outcome = extended(Rules.new("ACGT", length: 30, distance: 1, quotas: [almost_all]), 100)
  if not (outcome is :shortfall(added, 9, :no_room) and added.size == 91) {
    panic("exactly 91 tags fit, but got {outcome}")
  }
}

fn pickup_codes_with_a_shape() {
  for codes in pickup_codes(pickups.shape()) {
    if not codes.all(code => shape_of(code) == "LLDDDDDD") { panic("a code has the wrong shape") }
    for letter in letters.bytes {
      count = codes.count(code => code[0] == letter)
      if count < 40 { panic("only {count} codes begin with {Char(letter)}") }
    }
  }
}

fn pickup_codes_with_one_letter() {
  for codes in pickup_codes([Quota { group: letters, least: 1, most: 1 }]) {
    if not codes.all(code => shape_of(code).count("L") == 1) { panic("a code hasn't one letter") }
    for at in 0..8 {
      count = codes.count(code => letters.has(code[at]))
      if count < 150 { panic("only {count} codes have their letter at {at}") }
    }
  }
}

fn pickup_codes_with_no_letters_side_by_side(seed: Int) {
  two = letters_by_position(2, seed)
  if not (480 <= two[0] <= 660 and 480 <= two[7] <= 660 and two.all(count => count >= 350)) {
    panic("two letters fell in these positions: {two}")
  }

  one = letters_by_position(1, seed)
  if one.any(count => count < 150) { panic("one letter fell in these positions: {one}") }
}

// Returns how many of 2,000 codes have a letter in each position.
fn letters_by_position(count: Size, seed: Int) -> List<Size> {
  exactly = Quota { group: letters, least: count, most: count }
  rules = Rules.new(pickups.alphabet, length: 8, distance: 3, words.all_of(letters, 2), [exactly])
  :complete(codes) = extended(rules, 2000, Search { seed }) else panic("2,000 codes fit")
  List.filled_by(8, at => codes.count(code => letters.has(code[at])))
}

fn shape_of(code: Str) -> Text {
  Text.from_chars(code.bytes.map(byte => if letters.has(byte) { 'L' } else { 'D' }))
}

// Returns 2,000 codes for each of two seeds.
fn pickup_codes(quotas: [Quota]) -> List<List<Text>> {
  rules = Rules.new(pickups.alphabet, length: 8, distance: 3, quotas: quotas)
  :complete(first) = extended(rules, 2000, Search { seed: 0 }) else panic("2,000 codes fit")
  :complete(second) = extended(rules, 2000, Search { seed: 1 }) else panic("2,000 codes fit")
  if first.sorted() == second.sorted() { panic("both seeds gave the same codes") }
  [first, second]
}

fn extended(rules: Rules, count: Size, search: Search = Search {}) -> Extension {
  var set = CodeSet.new()
  (outcome, time) = timing.timed(() => set.extend(rules, count, search))
  Console.print("{set.codes.size} of {count} codes of {rules.length}: {time.ms()} ms")
  if time > 10s { panic("the search took {time}") }
  outcome
}
