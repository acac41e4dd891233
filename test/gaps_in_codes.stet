// Reads sets of a realistic size in which some codes were issued with hyphens.

import labels { CodeSet, Match, Rules }
import random
import ./pickups
import ./timing
import ./words { with_gaps }

fn main() {
  gaps_in_issued_codes_dont_slow_reading(length: 25, distance: 11)
  gaps_in_issued_codes_dont_slow_reading(length: 16, distance: 7)
  gaps_in_issued_codes_dont_slow_reading(length: 8, distance: 3)
  grouped_and_plain_codes_are_found_as_themselves()
}

// A read should do the same work whether one code was issued with gaps, or all, or none.
fn gaps_in_issued_codes_dont_slow_reading(length: Size, distance: Size) {
  var plain = CodeSet.new(), rng = random.new(length)
  rules = Rules.new(pickups.alphabet, length, distance)
  :complete(codes) = plain.extend(rules, 500) else panic("500 codes fit")
  sequences = codes.flat_map(code => ["{code} box 2", with_gaps(code, rng.between(1, 4), edit rng)])
  for count in [1, codes.size] {
    gapped = codes[..count].map(code => with_gaps(code, rng.between(1, 4), edit rng))
    set = CodeSet.new(gapped + codes[count..])
    (usual, time) =
      timing.best_times(() => read_all(plain, sequences), () => read_all(set, sequences))
    Console.print("{count} codes of {length} with gaps: {time}, against {usual}")
    if time > usual * 2 { panic("gaps in the codes more than doubled the time") }
  }
}

fn read_all(set: CodeSet, sequences: [Text]) {
  for _ in 0..25 {
    for sequence in sequences {
      if set.read(sequence) is not :found(_) { panic("{sequence} wasn't found") }
    }
  }
}

// The set has an old code of another shape, 2,000 that were issued in groups, and 2,000 plain ones.
fn grouped_and_plain_codes_are_found_as_themselves() {
  rules = pickups.shaped_rules(distance: 3)
  var plain = CodeSet.new(["OLD-0001"])
  :complete(first) = plain.extend(rules, 2000) else panic("2,000 codes fit")
  var set = CodeSet.new(plain.codes[..1] + first.map(code => grouped(code, "-")))
  :complete(second) = set.extend(rules, 2000) else panic("2,000 more codes fit")
  for at, code in first + second {
    expect_clean_read(set, at + 1, "{code[..2]}-{code[2..5]} {code[5..]}")
    for typed in with_any_one_digit(code) {
      for gap in ["-", " ", ""] { _ = found_as(set, at + 1, grouped(typed, gap)) }
    }
  }
}

fn expect_clean_read(set: CodeSet, id: Size, sequence: Str) {
  pickup = found_as(set, id, sequence)
  if not pickup.repairs.is_empty() or pickup.remainder_start != sequence.size {
    panic("{sequence} was read as {pickup}")
  }
}

fn found_as(set: CodeSet, id: Size, sequence: Str) -> Match {
  if set.read(sequence) is :found(pickup) and pickup.id == id and pickup.code == set.codes[id] {
    return pickup
  }

  panic("{sequence} wasn't found as {set.codes[id]}")
}

fn grouped(code: Str, gap: Str) -> Text { "{code[..2]}{gap}{code[2..5]}{gap}{code[5..]}" }

// Returns the code with each digit in each place, so the clean code is among them.
fn with_any_one_digit(code: Str) -> List<Text> {
  var typed = List<Text>()
  for at in 2..8 {
    for digit in pickups.digits.chars { typed.push("{code[..at]}{digit}{code[at + 1..]}") }
  }

  typed
}
