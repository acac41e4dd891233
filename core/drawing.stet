// Proposes random candidates. Nothing here is trusted, since a set checks each one for itself.
//
// A candidate stops short where forbidden runs leave it no way on. It's still proposed, and
// refused, so that dead ends count against the caller's limit like any other failed try.

// labels.stet asks this too, but `stet add` only rules out this file's guards if it's said here.
must not panic

import random
import ./mending
import ./rules { Rules, allowed_at, ends_in_run }

// Under quotas, this mends a word whose symbols are all picked evenly. Otherwise it picks each
// symbol evenly from those that don't complete a forbidden run.
pub fn draw(rules: Rules, edit rng: random.Rng) -> Text {
  if not rules.quotas.is_empty() {
    even = List.filled_by(rules.length, _ => rules.alphabet[rng.below(rules.alphabet.size)])
    return Text.from_chars(mending.mend(rules, even, edit rng))
  }

  var word = List<Char>()
  for at in 0..rules.length {
    word.push(rules.alphabet[rng.below(rules.alphabet.size)])
    if not ends_in_run(rules, word) { continue }

    allowed = allowed_at(rules, word, at)
    word[at] = rng.choice(allowed) else return Text.from_chars(word[..at])
  }

  Text.from_chars(word)
}
