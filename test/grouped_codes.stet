// Reads sets of a realistic size in which some codes were issued with hyphens.

import labels { CodeSet, Quota, Rules, Stretch }

const digits = "23456789"
const letters = "ABCDEFGHJKMNPQRSTVWXYZ"

fn main() { grouped_and_plain_codes_are_found_as_themselves() }

fn grouped_and_plain_codes_are_found_as_themselves() {
  shape = [
    Quota { group: letters, least: 2, most: 2, stretch: Stretch { first: 0, last: 1 } },
    Quota { group: digits, least: 6, most: 6, stretch: Stretch { first: 2, last: 7 } },
  ]

  rules = Rules.new(digits + letters, length: 8, distance: 3, quotas: shape)
  var plain = CodeSet.new()
  :complete(first) = plain.extend(rules, 2000) else panic("2,000 codes fit")
  var set = CodeSet.new(first.map(code => grouped(code, "-")))
  :complete(second) = set.extend(rules, 2000) else panic("2,000 more codes fit")
  for id, code in first + second {
    for typed in with_any_one_digit(code) {
      for gap in ["-", " ", ""] {
        sequence = grouped(typed, gap)
        if not (set.read(sequence) is :found(pickup) and pickup.id == id) {
          panic("{sequence} wasn't found as {set.codes[id]}")
        }
      }
    }
  }
}

fn grouped(code: Str, gap: Str) -> Text { "{code[..2]}{gap}{code[2..5]}{gap}{code[5..]}" }

// Returns the code with each digit in each place, so the clean code is among them.
fn with_any_one_digit(code: Str) -> List<Text> {
  var typed = List<Text>()
  for at in 2..8 {
    for digit in digits.chars { typed.push("{code[..at]}{digit}{code[at + 1..]}") }
  }

  typed
}
