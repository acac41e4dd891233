// Proposes new codes. Nothing here is trusted, since a set checks each candidate for itself.
//
// A candidate stops short where forbidden runs leave it no way on. It's still proposed, and
// refused, so that dead ends count against the caller's limit like any other failed try.

// labels.stet asks this too, but `stet add` only rules out this file's guards if it's said here.
must not panic

part proofs/candidates

import random
import ./edits { symbols }
import ./order { is_start, place, word_count, words_before, words_through }
import ./rules { Rules, is_well_spelled }
import ./texts { encoded }

// Picks each symbol evenly from those that don't complete a forbidden run.
pub fn draw(rules: Rules, edit rng: random.Rng) -> Text {
  var candidate = ""
  for _ in 0..rules.length {
    candidate.push_char(rules.alphabet[rng.below(rules.alphabet.size)])
    if not ends_in_run(rules, candidate) { continue }

    _ = candidate.pop()
    allowed = rules.alphabet.filter(symbol => not ends_in_run(rules, "{candidate}{symbol}"))
    candidate.push_char(rng.choice(allowed) else break)
  }

  candidate
}

// Goes through every word in the alphabet's order, and skips all that start with a forbidden one.
// `picks` is the start of the next word, as positions in the alphabet, and is empty at the end.
pub type Sweep { picks: List<Size> }

pub fn Sweep.new() -> Sweep {
  claim every rules: Rules { result.suits(rules) and result.passed(rules) == 0 }

  Sweep { picks: [0] }
}

pub spec fn Sweep.suits(self, rules: Rules) -> Bool { is_start(rules, @picks) }

// How many words it has proposed or skipped.
pub spec fn Sweep.passed(self, rules: Rules) -> Int {
  if @picks.is_empty() { word_count(rules) } else { words_before(rules, @picks) }
}

pub fn Sweep.next(edit self, rules: Rules) -> Text? {
  proved require @suits(rules)
  spec from = (old self).passed(rules)
  claim @suits(rules)
  claim if result is none {
    from == word_count(rules)
  } else {
    from < @passed(rules) <= word_count(rules)
  }

  // It skips no word that could be a code.
  claim if result is some(candidate) { is_only_code(rules, candidate, from, @passed(rules)) }

  if @picks.is_empty() { return none }
  var candidate = Text.from_chars(@picks.map(pick => rules.alphabet[pick]))
  proof texts.symbols_decide_the_bytes(candidate, order.spelled(rules, @picks))
  while @picks.size < rules.length and not ends_in_run(rules, candidate) {
    invariant @suits(rules) and words_before(rules, @picks) == from
    invariant candidate.bytes == encoded(order.spelled(rules, @picks))
    decreases rules.length - @picks.size

    prove order.spelled(rules, @picks + [0]) == order.spelled(rules, @picks) + [rules.alphabet[0]]
    @picks.push(0)
    candidate.push_char(rules.alphabet[0])
  }

  // Carrying, as in a count, leaves the end of the start's stretch of words where it is.
  spec to = words_through(rules, @picks)
  proof order.longer_starts_lie_within(rules, @picks, 0)
  proof a_finished_start_hides_no_code(rules, @picks, candidate)
  while @picks.last() == rules.alphabet.size - 1 {
    invariant @suits(rules) and words_through(rules, @picks) == to

    _ = @picks.pop()
  }

  spec start = @picks
  if edit @picks.last() is some(pick) { pick += 1 }
  prove if start.size > 0 { @picks[..start.size - 1] == start[..start.size - 1] }
  prove @passed(rules) == to
  candidate
}

// No other word with a place in this range is spelled as the rules ask.
pub spec fn is_only_code(rules: Rules, candidate: Str, from: Int, to: Int) -> Bool {
  every code: Text {
    if is_well_spelled(rules, code) and from <= place(rules, code) < to { code == candidate }
  }
}

fn ends_in_run(rules: Rules, text: Str) -> Bool { rules.forbidden.any(run => text.ends_with(run)) }
