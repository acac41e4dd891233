// Reads sets of a realistic size in which some codes were issued with hyphens.

import labels { CodeSet, Rules }
import random
import ./pickups
import ./timing
import ./words { with_gaps }

fn main() {
  gaps_in_issued_codes_dont_slow_reading(length: 25, distance: 11)
  gaps_in_issued_codes_dont_slow_reading(length: 16, distance: 7)
  gaps_in_issued_codes_dont_slow_reading(length: 8, distance: 3)
  grouped_and_plain_codes_are_found_as_themselves()
}

// A read should do the same work whether one code was issued with gaps, or all, or none.
fn gaps_in_issued_codes_dont_slow_reading(length: Size, distance: Size) {
  var plain = CodeSet.new(), rng = random.new(length)
  rules = Rules.new(pickups.alphabet, length, distance)
  :complete(codes) = plain.extend(rules, 500) else panic("500 codes fit")
  sequences = codes.flat_map(code => ["{code} box 2", with_gaps(code, rng.between(1, 4), edit rng)])
  for count in [1, codes.size] {
    gapped = codes[..count].map(code => with_gaps(code, rng.between(1, 4), edit rng))
    set = CodeSet.new(gapped + codes[count..])
    (usual, time) =
      timing.best_times(() => read_all(plain, sequences), () => read_all(set, sequences))
    Console.print("{count} codes of {length} with gaps: {time}, against {usual}")
    if time > usual * 2 { panic("gaps in the codes more than doubled the time") }
  }
}

fn read_all(set: CodeSet, sequences: [Text]) {
  for _ in 0..25 {
    for sequence in sequences {
      if set.read(sequence) is not :found(_) { panic("{sequence} wasn't found") }
    }
  }
}

fn grouped_and_plain_codes_are_found_as_themselves() {
  rules = pickups.shaped_rules(distance: 3)
  var plain = CodeSet.new()
  :complete(first) = plain.extend(rules, 2000) else panic("2,000 codes fit")
  var set = CodeSet.new(first.map(code => grouped(code, "-")))
  :complete(second) = set.extend(rules, 2000) else panic("2,000 more codes fit")
  for id, code in first + second {
    for typed in with_any_one_digit(code) {
      for gap in ["-", " ", ""] {
        sequence = grouped(typed, gap)
        if not (set.read(sequence) is :found(pickup) and pickup.id == id) {
          panic("{sequence} wasn't found as {set.codes[id]}")
        }
      }
    }
  }
}

fn grouped(code: Str, gap: Str) -> Text { "{code[..2]}{gap}{code[2..5]}{gap}{code[5..]}" }

// Returns the code with each digit in each place, so the clean code is among them.
fn with_any_one_digit(code: Str) -> List<Text> {
  var typed = List<Text>()
  for at in 2..8 {
    for digit in pickups.digits.chars { typed.push("{code[..at]}{digit}{code[at + 1..]}") }
  }

  typed
}
