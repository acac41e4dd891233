// What a new code has to be like.

import ./casing
import ./edits { symbols }

pub type Rules {
  pub readonly alphabet: List<Char>,
  pub readonly length: Size,
  pub readonly distance: Size,
  pub readonly forbidden: List<Text>,
} where not alphabet.is_empty() and 1 <= distance <= length
  claim casing.are_right(@alphabet, @forbidden)

pub type InvalidRules =
  | empty_alphabet
  | repeated_symbol(Char)
  | length_out_of_range(Int)
  | distance_out_of_range(Int)
  | empty_run
  // The first run that has a letter which the alphabet only has in the other case.
  | wrong_case(Text)

InvalidRules is Shown {
  fn text(self) -> Text {
    match self {
      :empty_alphabet => "the alphabet is empty"
      :repeated_symbol(symbol) => "the alphabet has {symbol} twice"
      :length_out_of_range(length) => "a code can't have a length of {length}"
      :distance_out_of_range(distance) => "the distance is {distance}, and not from 1 to the length"
      :empty_run => "a forbidden run is empty, which would forbid every code"
      :wrong_case(run) => "the forbidden run {run} has a letter in the wrong case"
    }
  }
}

// Why a candidate can't be a new code.
pub type Refusal =
  | wrong_length(Size)
  | unknown_symbol(Char)
  | forbidden_run(Text)
  // The set's first code that has a letter which the alphabet only has in the other case.
  | wrong_case(id: Size)
  // One of the codes that it's too close to, which may not be the closest.
  | too_close(id: Size, distance: Size)

Refusal is Shown {
  fn text(self) -> Text {
    match self {
      :wrong_length(length) => "it has {length.with_noun("symbol", "symbols")}"
      :unknown_symbol(symbol) => "{symbol} isn't in the alphabet"
      :forbidden_run(run) => "it has the forbidden run {run}"
      :wrong_case(id) => "code {id} has a letter in the wrong case"
      :too_close(id, distance) => "its distance from code {id} is only {distance}"
    }
  }
}

// Each character of the alphabet is a symbol. To correct n slips, ask for a distance of 2n + 1.
pub fn Rules.new(alphabet: Str, length: Int, distance: Int, forbidden: [Text] = []) -> Rules
    fails InvalidRules {
  claim if succeeds {
    result.alphabet == symbols(alphabet)
      and result.length == length
      and result.distance == distance
      and result.forbidden == forbidden
  }

  spec is_well_formed = not alphabet.is_empty()
    and (every symbol in symbols(alphabet) { symbols(alphabet).count_of(symbol) == 1 })
    and 1 <= distance <= length <= 1 << 56
    and every run in forbidden { not run.is_empty() }
  claim succeeds == (is_well_formed and casing.are_right(symbols(alphabet), forbidden))
  claim if fails InvalidRules(why) {
    if why is :wrong_case(named) {
      is_well_formed and any at, run in forbidden {
        run == named and casing.is_first_wrong(symbols(alphabet), forbidden, at)
      }
    } else {
      not is_well_formed
    }
  }

  letters = alphabet.char_list()
  if letters.is_empty() { fail :empty_alphabet }
  var seen = Set<Char>()
  for at, symbol in letters {
    invariant every other: Char { letters[..at].count_of(other) == Int(seen.has(other)) }

    if seen.has(symbol) { fail :repeated_symbol(symbol) }
    seen.add(symbol)
  }

  if length < 1 or Size.of(length) is none { fail :length_out_of_range(length) }
  if not (1 <= distance <= length) { fail :distance_out_of_range(distance) }
  if forbidden.any(run => run.is_empty()) { fail :empty_run }
  for run in forbidden {
    if run.char_list().any(symbol => casing.is_in_wrong_case(letters, symbol)) {
      fail :wrong_case(run)
    }
  }

  Rules { alphabet: letters, length, distance, forbidden }
}

pub spec fn is_well_spelled(rules: Rules, code: Str) -> Bool {
  symbols(code).size == rules.length
    and (every symbol in symbols(code) { rules.alphabet.has(symbol) })
    and every run in rules.forbidden { not code.contains(run) }
}

// The code really has this fault.
pub spec fn is_misspelling(why: Refusal, rules: Rules, code: Str) -> Bool {
  match why {
    :wrong_length(length) => length == symbols(code).size and length != rules.length
    :unknown_symbol(symbol) => symbols(code).has(symbol) and not rules.alphabet.has(symbol)
    :forbidden_run(run) => rules.forbidden.has(run) and code.contains(run)
    :wrong_case(_) | :too_close(_, _) => false
  }
}

// Checks all that doesn't depend on the other codes.
pub fn check_spelling(rules: Rules, code: Str) fails Refusal {
  claim succeeds == is_well_spelled(rules, code)
  claim if fails Refusal(why) { is_misspelling(why, rules, code) }

  word = code.char_list()
  if word.size != rules.length { fail :wrong_length(word.size) }
  for symbol in word {
    if not rules.alphabet.has(symbol) { fail :unknown_symbol(symbol) }
  }

  for run in rules.forbidden {
    if code.contains(run) { fail :forbidden_run(run) }
  }
}
