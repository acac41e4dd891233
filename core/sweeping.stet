// Proposes the words in the alphabet's order. A set checks each candidate for itself, but it relies
// on the claims here that no code was skipped. `no_room` rests on those, as does what `gave_up`
// says about the first words.
//
// A candidate stops short where a forbidden run, a quota or one of the set's codes rules its start
// out. It's still proposed, and refused, so that the start counts against the caller's limit.

// labels.stet asks this too, but `stet add` only rules out this file's guards if it's said here.
must not panic

part proofs/sweeping

import ./edits as lemmas { edits_to_start, separation, symbols }
import ./index { Index }
import ./order { is_start, place, word_count, words_before, words_through }
import ./quotas
import ./rules { Rules, ends_in_run, is_well_spelled }
import ./runs
import ./texts { encoded }

// A pass through every word, in which a start that's ruled out stands for all that have it.
pub type Sweep {
  // The start of the next word, as positions in the alphabet. It's empty at the end.
  picks: List<Size>,
  // How many codes there were at the last step.
  codes_seen: Size = 0,
}

pub fn Sweep.new() -> Sweep {
  claim every rules: Rules { result.suits(rules) and result.passed(rules) == 0 }

  Sweep { picks: [0] }
}

pub spec fn Sweep.suits(self, rules: Rules) -> Bool { is_start(rules, @picks) }

// How many words it has proposed or skipped.
pub spec fn Sweep.passed(self, rules: Rules) -> Int {
  if @picks.is_empty() { word_count(rules) } else { words_before(rules, @picks) }
}

pub fn Sweep.next(edit self, rules: Rules, codes: Index) -> Text? {
  proved require @suits(rules)
  spec from = (old self).passed(rules)
  claim @suits(rules)
  claim if result is none {
    from == word_count(rules)
  } else {
    from < @passed(rules) <= word_count(rules)
  }

  // It skips no word that could be a code.
  claim if result is some(candidate) {
    is_only_code(rules, codes.words, candidate, from, @passed(rules))
  }

  if @picks.is_empty() { return none }

  // Only a new code can crowd out a start that the sweep is already inside.
  if codes.words.size > @codes_seen { @back_out(rules, codes) }
  @codes_seen = codes.words.size

  var start = spell(rules, @picks), candidate = Text.from_chars(start)
  proof texts.symbols_decide_the_bytes(candidate, order.spelled(rules, @picks))
  while @picks.size < rules.length
      and not ends_in_run(rules, start)
      and not misses_a_quota(rules, start)
      and not is_crowded_out(rules, codes, start) {
    invariant words_before(rules, @picks) <= from < words_through(rules, @picks)
    invariant words_before(rules, @picks) == from or any_crowds_out(rules, codes.words, start)
    invariant start == order.spelled(rules, @picks) and candidate.bytes == encoded(start)
    decreases rules.length - @picks.size

    @picks.push(0)
    start.push(rules.alphabet[0])
    candidate.push_char(rules.alphabet[0])
  }

  // Carrying, as in a count, leaves the end of the start's stretch of words where it is.
  spec to = words_through(rules, @picks)
  proof order.longer_starts_lie_within(rules, @picks, 0)
  proof a_finished_start_hides_no_code(rules, codes.words, @picks, candidate)
  while @picks.last() == rules.alphabet.size - 1 {
    invariant @suits(rules) and words_through(rules, @picks) == to

    _ = @picks.pop()
  }

  if edit @picks.last() is some(pick) { pick += 1 }
  prove @passed(rules) == to
  candidate
}

// Takes some steps as if there were no codes, and returns whether that brought it to the end.
pub fn Sweep.ends_within(edit self, rules: Rules, steps: Size) -> Bool {
  proved require @suits(rules)
  claim @suits(rules)

  for _ in 0..steps { _ = @next(rules, Index.new()) }
  @picks.is_empty()
}

// Drops the last pick for as long as the ones before it are crowded out already.
fn Sweep.back_out(edit self, rules: Rules, codes: Index) {
  proved require @suits(rules) and not @picks.is_empty()
  spec from = words_before(rules, old @picks)
  claim @suits(rules) and not @picks.is_empty()
  claim words_before(rules, @picks) <= from < words_through(rules, @picks)
  claim @picks == old @picks or any_crowds_out(rules, codes.words, order.spelled(rules, @picks))

  while @picks.size > 1 and is_crowded_out(rules, codes, spell(rules, @picks[..@picks.size - 1])) {
    invariant @suits(rules) and not @picks.is_empty()
    invariant words_before(rules, @picks) <= from < words_through(rules, @picks)
    decreases @picks.size

    _ = @picks.pop()
  }
}

fn spell(rules: Rules, picks: [Size]) -> List<Char> {
  proved require is_start(rules, picks)
  claim result == order.spelled(rules, picks)

  picks.map(pick => rules.alphabet[pick])
}

// Returns whether some code is too close to every word that starts like this, however it goes on.
fn is_crowded_out(rules: Rules, codes: Index, start: [Char]) -> Bool {
  claim result == any_crowds_out(rules, codes.words, start)

  limit = rules.distance - 1
  left = rules.length - start.size

  // The test before each search only saves time, where the start is too short for it to succeed.
  left <= limit and not codes.search(start, :separation, limit - left, :first).is_empty()
    or codes.shortest - start.size <= limit
      and not codes.search(start, :reading, limit, :first).is_empty()
}

// Either the start is so close to the code that a slip for each symbol that's left wouldn't be
// enough, or too few slips turn the whole code into a part of it, and then the rest doesn't matter.
spec fn any_crowds_out(rules: Rules, codes: [List<Char>], start: [Char]) -> Bool {
  any code in codes {
    separation(code, start) + rules.length - start.size < rules.distance
      or edits_to_start(code, start) < rules.distance
  }
}

// No other word with a place in this range is spelled as the rules ask, and far from all the codes.
pub spec fn is_only_code(
  rules: Rules,
  codes: [List<Char>],
  candidate: Str,
  from: Int,
  to: Int,
) -> Bool {
  every word: Text {
    if is_well_spelled(rules, word) and from <= place(rules, word) < to {
      word == candidate or any code in codes { separation(code, symbols(word)) < rules.distance }
    }
  }
}

fn misses_a_quota(rules: Rules, start: [Char]) -> Bool {
  claim result == any quota in rules.quotas { quotas.is_out_of_reach(quota, start, rules.length) }

  rules.quotas.any(quota => quotas.rules_out(quota, start, rules.length))
}
