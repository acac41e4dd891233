// Proposes new codes. Nothing here is trusted, since a set checks each candidate for itself.
//
// A candidate stops short where forbidden runs leave it no way on. It's still proposed, and
// refused, so that dead ends count against the caller's limit like any other failed try.

import random
import ./rules { Rules }

// Picks each symbol evenly from those that don't complete a forbidden run.
pub fn draw(rules: Rules, edit rng: random.Rng) -> Text {
  var candidate = ""
  for _ in 0..rules.length {
    candidate.push_char(rules.alphabet[rng.below(rules.alphabet.size)])
    if not ends_in_run(rules, candidate) { continue }

    _ = candidate.pop()
    allowed = rules.alphabet.filter(symbol => not ends_in_run(rules, "{candidate}{symbol}"))
    candidate.push_char(rng.choice(allowed) else break)
  }

  candidate
}

// Goes through every word in the alphabet's order, and skips all that start with a forbidden one.
// `picks` is the start of the next word, as positions in the alphabet, and is empty at the end.
pub type Sweep { picks: List<Size> }

pub fn Sweep.new() -> Sweep { Sweep { picks: [0] } }

pub fn Sweep.next(edit self, rules: Rules) -> Text? {
  if @picks.is_empty() { return none }
  var candidate = Text.from_chars(@picks.map(pick => rules.alphabet[pick]))
  while @picks.size < rules.length and not ends_in_run(rules, candidate) {
    @picks.push(0)
    candidate.push_char(rules.alphabet[0])
  }

  while @picks.last() == rules.alphabet.size - 1 { _ = @picks.pop() }
  if edit @picks.last() is some(pick) { pick += 1 }
  candidate
}

fn ends_in_run(rules: Rules, text: Str) -> Bool { rules.forbidden.any(run => text.ends_with(run)) }
