// Numbers the words of a code's length in the alphabet's order, for claims about how far a search
// has looked. None of this is compiled.

import ./edits { symbols }
import ./rules as code_rules { Rules }

// How many words there are, whether they're forbidden or not.
pub spec fn word_count(rules: Rules) -> Int { words_per_start(rules, 0) }

// How many words come before this one.
pub spec fn place(rules: Rules, code: Str) -> Int { words_before(rules, picks_of(rules, code)) }

// A pick is a symbol's position in the alphabet.
pub spec fn picks_of(rules: Rules, code: Str) -> [Size] {
  symbols(code).map(symbol => rules.alphabet.find(symbol) else 0)
}

pub spec fn is_start(rules: Rules, picks: [Size]) -> Bool {
  picks.size <= rules.length and every pick in picks { pick < rules.alphabet.size }
}

// How many words share each start of this size.
pub spec fn words_per_start(rules: Rules, size: Int) -> Int {
  claim result >= 1
  claim result == rules.alphabet.size.power(max(rules.length - size, 0))
  decreases rules.length - size

  if size >= rules.length { 1 } else { rules.alphabet.size * words_per_start(rules, size + 1) }
}

// How many words come before the first that starts with these picks.
pub spec fn words_before(rules: Rules, picks: [Size]) -> Int {
  claim result >= 0
  decreases picks.size

  last = picks.last() else return 0
  words_before(rules, picks[..picks.size - 1]) + last * words_per_start(rules, picks.size)
}

// The same, with the words that start with these picks counted too.
pub spec fn words_through(rules: Rules, picks: [Size]) -> Int {
  words_before(rules, picks) + words_per_start(rules, picks.size)
}

// The words that share a start are among those that share a shorter one.
pub proof fn longer_starts_lie_within(rules: Rules, picks: [Size], size: Int) {
  require is_start(rules, picks), 0 <= size <= picks.size
  claim words_before(rules, picks[..size]) <= words_before(rules, picks)
  claim words_through(rules, picks) <= words_through(rules, picks[..size])
  decreases picks.size

  if size < picks.size {
    longer_starts_lie_within(rules, picks[..picks.size - 1], size)
  }
}

proof fn other_starts_lie_apart(rules: Rules, a: [Size], b: [Size]) {
  require is_start(rules, a), is_start(rules, b), a.size == b.size
  claim a == b
    or words_through(rules, a) <= words_before(rules, b)
    or words_through(rules, b) <= words_before(rules, a)
  decreases a.size

  if a.size > 0 {
    last = a.size - 1
    other_starts_lie_apart(rules, a[..last], b[..last])
    longer_starts_lie_within(rules, a, last)
    longer_starts_lie_within(rules, b, last)
  }
}

pub proof fn a_place_fixes_the_start(rules: Rules, start: [Size], picks: [Size]) {
  require is_start(rules, start), is_start(rules, picks), picks.size == rules.length
  require words_before(rules, start) <= words_before(rules, picks) < words_through(rules, start)
  claim start.is_prefix_of(picks)

  longer_starts_lie_within(rules, picks, start.size)
  other_starts_lie_apart(rules, start, picks[..start.size])
}

pub spec fn spelled(rules: Rules, picks: [Size]) -> [Char] {
  picks.map(pick => rules.alphabet.get(pick) else rules.alphabet[0])
}

pub proof fn a_code_has_a_place(rules: Rules, code: Str) {
  require code_rules.is_well_spelled(rules, code)

  spec picks = picks_of(rules, code)
  claim is_start(rules, picks) and spelled(rules, picks) == symbols(code)
  claim place(rules, code) < word_count(rules)

  longer_starts_lie_within(rules, picks, 0)
}
