// What a new code has to be like.

import ./casing
import ./edits { symbols }
import ./gaps
import ./quotas as code_quotas { Quota, QuotaFault, counted, is_met, is_sound }
import ./runs as code_runs { Runs }

pub type Rules {
  pub readonly alphabet: List<Char>,
  pub readonly length: Size,
  pub readonly distance: Size,
  pub readonly forbidden: List<Text>,
  pub readonly quotas: List<Quota>,
  runs: Runs,
} where not alphabet.is_empty() and 1 <= distance <= length
  claim every symbol in @alphabet { not gaps.is_gap_spec(symbol) }
  claim casing.are_right(@alphabet, @forbidden)
  claim @runs.words.size == @forbidden.size
  claim every place, word in @runs.words { word == symbols(@forbidden[place]) }
  claim every quota in @quotas { is_sound(quota, @alphabet, @length) }

// Users can only compare a record that has a private field if this is said.
Rules is Equal

pub type InvalidRules =
  // The alphabet's first space or hyphen. It would count for nothing in a code.
  | gap_in_alphabet(Char)
  | empty_alphabet
  | repeated_symbol(Char)
  | length_out_of_range(Int)
  | distance_out_of_range(Int)
  | empty_run
  // The first run that has a letter which the alphabet only has in the other case.
  | wrong_case(Text)
  // The first quota that has a fault, by its place in the list.
  | invalid_quota(place: Size, fault: QuotaFault)

InvalidRules is Shown {
  fn text(self) -> Text {
    match self {
      :gap_in_alphabet(gap) => "the alphabet has the gap '{gap}'"
      :empty_alphabet => "the alphabet is empty"
      :repeated_symbol(symbol) => "the alphabet has {symbol} twice"
      :length_out_of_range(length) => "a code can't have a length of {length}"
      :distance_out_of_range(distance) => "the distance is {distance}, and not from 1 to the length"
      :empty_run => "a forbidden run is empty, which would forbid every code"
      :wrong_case(run) => "the forbidden run {run} has a letter in the wrong case"
      :invalid_quota(place, fault) => "quota {place} is invalid: {fault}"
    }
  }
}

// Why a candidate can't be a new code.
pub type Refusal =
  | wrong_length(Size)
  | unknown_symbol(Char)
  | forbidden_run(Text)
  // The first quota that it misses, by its place in the list, and the count that it has.
  | missed_quota(place: Size, count: Size)
  // The set's first code that has a letter which the alphabet only has in the other case.
  | wrong_case(id: Size)
  // One of the codes that it's too close to, which may not be the closest.
  | too_close(id: Size, distance: Size)

Refusal is Shown {
  fn text(self) -> Text {
    match self {
      :wrong_length(length) => "it has {length.with_noun("symbol", "symbols")}"
      :unknown_symbol(symbol) => "{symbol} isn't in the alphabet"
      :forbidden_run(run) => "it has the forbidden run {run}"
      :missed_quota(place, count) => "it misses quota {place}, with a count of {count}"
      :wrong_case(id) => "code {id} has a letter in the wrong case"
      :too_close(id, distance) => "its distance from code {id} is only {distance}"
    }
  }
}

// Each character of the alphabet is a symbol. To correct n slips, ask for a distance of 2n + 1.
pub fn Rules.new(
  alphabet: Str,
  length: Int,
  distance: Int,
  forbidden: [Text] = [],
  quotas: [Quota] = [],
) -> Rules fails InvalidRules {
  claim if succeeds {
    result.alphabet == symbols(alphabet)
      and result.length == length
      and result.distance == distance
      and result.forbidden == forbidden
      and result.quotas == quotas
  }

  spec first_gap = symbols(alphabet).find_where(symbol => gaps.is_gap_spec(symbol))
  spec is_well_formed = first_gap is none
    and not alphabet.is_empty()
    and (every symbol in symbols(alphabet) { symbols(alphabet).count_of(symbol) == 1 })
    and 1 <= distance <= length <= 1 << 56
    and every run in forbidden { not run.is_empty() }
  spec is_right_so_far = is_well_formed and casing.are_right(symbols(alphabet), forbidden)
  claim succeeds
    == (is_right_so_far and every quota in quotas { is_sound(quota, symbols(alphabet), length) })
  claim if fails InvalidRules(why) {
    match why {
      :gap_in_alphabet(gap) => first_gap is some(at) and gap == symbols(alphabet)[at]
      :wrong_case(named) => is_well_formed and any at, run in forbidden {
        run == named and casing.is_first_wrong(symbols(alphabet), forbidden, at)
      }
      :invalid_quota(place, fault) => is_right_so_far
        and place < quotas.size
        and code_quotas.is_first_fault(fault, quotas[place], symbols(alphabet), length)
        and every quota in quotas[..place] { is_sound(quota, symbols(alphabet), length) }
      else => first_gap is none and not is_well_formed
    }
  }

  all_symbols = alphabet.char_list()
  if all_symbols.first_where(gaps.is_gap) is some(gap) { fail :gap_in_alphabet(gap) }
  if all_symbols.is_empty() { fail :empty_alphabet }
  var seen = Set<Char>()
  for at, symbol in all_symbols {
    invariant every other: Char { all_symbols[..at].count_of(other) == Int(seen.has(other)) }

    if seen.has(symbol) { fail :repeated_symbol(symbol) }
    seen.add(symbol)
  }

  if length < 1 or Size.of(length) is none { fail :length_out_of_range(length) }
  if not (1 <= distance <= length) { fail :distance_out_of_range(distance) }
  if forbidden.any(run => run.is_empty()) { fail :empty_run }
  for run in forbidden {
    if run.char_list().any(symbol => casing.is_in_wrong_case(all_symbols, symbol)) {
      fail :wrong_case(run)
    }
  }

  for place, quota in quotas {
    if code_quotas.first_fault(quota, all_symbols, length) is some(fault) {
      fail :invalid_quota(place, fault)
    }
  }

  Rules { alphabet: all_symbols, length, distance, forbidden, quotas, runs: Runs.new(forbidden) }
}

pub fn has_run(rules: Rules, word: [Char]) -> Bool { rules.runs.first_in(word) is not none }

pub fn ends_in_run(rules: Rules, word: [Char]) -> Bool {
  claim result == any run in rules.forbidden { code_runs.is_ending(symbols(run), word) }

  rules.runs.first_ending(word) is not none
}

// Returns whether a word has a run that takes in this position, if it has none elsewhere.
pub fn has_run_at(rules: Rules, word: [Char], at: Size) -> Bool {
  for last in at..min(at + rules.runs.longest, word.size) {
    if ends_in_run(rules, word[..last + 1]) { return true }
  }

  false
}

// Returns the symbols that would complete no run at this position.
pub fn allowed_at(rules: Rules, word: [Char], at: Size) -> List<Char> {
  proved require at < word.size

  var trial = copy word, allowed = List<Char>()
  for symbol in rules.alphabet {
    trial[at] = symbol
    if not has_run_at(rules, trial, at) { allowed.push(symbol) }
  }

  allowed
}

// The code meets every rule that doesn't depend on the other codes.
pub spec fn is_well_spelled(rules: Rules, code: Str) -> Bool {
  is_well_spelled_but_for_quotas(rules, code)
    and every quota in rules.quotas { is_met(quota, symbols(code)) }
}

spec fn is_well_spelled_but_for_quotas(rules: Rules, code: Str) -> Bool {
  symbols(code).size == rules.length
    and (every symbol in symbols(code) { rules.alphabet.has(symbol) })
    and every run in rules.forbidden { not code.contains(run) }
}

// The code really has this fault, and none of an earlier kind.
pub spec fn is_misspelling(why: Refusal, rules: Rules, code: Str) -> Bool {
  match why {
    :wrong_length(length) => length == symbols(code).size and length != rules.length
    :unknown_symbol(symbol) => symbols(code).size == rules.length
      and symbols(code).has(symbol)
      and not rules.alphabet.has(symbol)
    :forbidden_run(run) => symbols(code).size == rules.length
      and (every symbol in symbols(code) { rules.alphabet.has(symbol) })
      and rules.forbidden.has(run)
      and code.contains(run)
    :missed_quota(place, count) => is_well_spelled_but_for_quotas(rules, code)
      and place < rules.quotas.size
      and count == counted(rules.quotas[place], symbols(code))
      and not is_met(rules.quotas[place], symbols(code))
      and every quota in rules.quotas[..place] { is_met(quota, symbols(code)) }
    :wrong_case(_) | :too_close(_, _) => false
  }
}

// Checks all that doesn't depend on the other codes.
pub fn check_spelling(rules: Rules, code: Str) fails Refusal {
  claim succeeds == is_well_spelled(rules, code)
  claim if fails Refusal(why) { is_misspelling(why, rules, code) }

  word = code.char_list()
  if word.size != rules.length { fail :wrong_length(word.size) }
  for symbol in word {
    if not rules.alphabet.has(symbol) { fail :unknown_symbol(symbol) }
  }

  prove every run in rules.forbidden {
    code.contains(run) == code_runs.occurs(symbols(run), word)
  } by {
    code_runs.a_run_is_in_both_or_neither(run, code)
  }

  if rules.runs.first_in(word) is some(place) { fail :forbidden_run(rules.forbidden[place]) }
  for place, quota in rules.quotas {
    count = code_quotas.count(quota, word)
    if not (quota.least <= count <= quota.most) { fail :missed_quota(place, count) }
  }
}
