// Decides how long a search draws random candidates before it turns to the sweep.

// labels.stet asks this too, but `stet add` only rules out this file's guards if it's said here.
must not panic

import ./order { word_count }
import ./rules { Rules }
import ./sweeping { Sweep }

// Random candidates get one refusal for this many words. A sweep finds all the room that's left
// for at most one refusal a word, so drawing for much longer would cost more than sweeping, while
// stopping much sooner would leave more codes to come in order. The proofs hold for any number from
// 1 up, but another would change the codes that a seed gives.
const words_per_refusal = 4

pub type Allowance {
  // How many more random candidates may be refused.
  pub readonly left: Size,
  // Quotas can leave far fewer words than the alphabet and the length do. This sweep goes through
  // those, by `words_per_refusal` steps for each refusal, and the allowance ends when it does.
  scout: Sweep,
}

// It's at most about half of the limit. If there are few enough words, that leaves the sweep enough
// to finish.
pub fn Allowance.new(rules: Rules, max_refusals: Size) -> Allowance {
  claim result.suits(rules) and result.left <= min(word_count(rules), max_refusals / 2 + 1)

  half = max_refusals / 2 + 1
  left = match rules.alphabet.size.checked_pow(rules.length) {
    some(words) => min(words.ceil_div(words_per_refusal), half)
    none => half
  }

  Allowance { left, scout: Sweep.new() }
}

pub spec fn Allowance.suits(self, rules: Rules) -> Bool { @scout.suits(rules) }

// Counts one refusal.
pub fn Allowance.spend(edit self, rules: Rules) {
  proved require @suits(rules) and @left > 0
  claim @suits(rules) and @left < old @left

  @left -= 1
  if @left > 0 and not rules.quotas.is_empty() and @scout.ends_within(rules, words_per_refusal) {
    @left = 0
  }
}
