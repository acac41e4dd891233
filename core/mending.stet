// Changes a random word until it meets the quotas. Nothing here is trusted, since a set checks each
// candidate for itself.
//
// It picks each symbol again, and takes the positions in a random order. Steering a draw from left
// to right would tend to bunch a group at one end.

// labels.stet asks this too, but `stet add` only rules out this file's guards if it's said here.
must not panic

import random
import ./edits { symbols }
import ./quotas { Quota, Stretch }
import ./rules as code_rules { Rules }

// A word that still misses a quota after this many passes is left to be refused. One is usually
// enough, unless quotas pull against each other.
const max_passes = 8

pub fn mend(rules: Rules, edit word: List<Char>, edit rng: random.Rng) {
  var tallies = rules.quotas.map(quota => Tally.new(quota, word))
  var order = List<Size>.filled_by(word.size, at => at)
  for _ in 0..max_passes {
    if tallies.all(tally => tally.is_met()) { return }
    rng.shuffle(edit order)
    for at in order {
      // Each count stays the word's own, which is why it can't overflow.
      invariant every tally in tallies { tally.describes(word) }

      spec before = word
      for edit tally in tallies { tally.count -= tally.share(at, word[at]) }
      if rng.choice(best_symbols(rules.alphabet, tallies, at)) is some(symbol) { word[at] = symbol }
      if code_rules.has_run_at(rules, word, at) {
        allowed = code_rules.allowed_at(rules, word, at)
        if rng.choice(best_symbols(allowed, tallies, at)) is some(symbol) { word[at] = symbol }
      }

      prove every tally in tallies {
        tally.count + tally.share(at, word[at]) == quotas.counted(tally.quota, word)
      } by {
        quotas.one_change(tally.quota, before, at, word[at])
      }

      for edit tally in tallies { tally.count += tally.share(at, word[at]) }
    }

    for edit tally in tallies {
      if not tally.is_met() { tally.weight *= 2.0 }
    }
  }
}

// How a word stands with one quota.
type Tally {
  quota: Quota,
  group: Set<Char>,
  stretch: Stretch,
  count: Int,
  // It grows while the quota is missed, until those that pull the other way have to give in.
  weight: F64 = 1.0,
}

fn Tally.new(quota: Quota, word: [Char]) -> Tally {
  Tally {
    quota,
    group: Set.of(quota.group.char_list()),
    stretch: quotas.stretch_of(quota, word.size),
    count: quotas.count(quota, word),
  }
}

spec fn Tally.describes(self, word: [Char]) -> Bool {
  @count == quotas.counted(@quota, word)
    and @stretch == quotas.stretch_of(@quota, word.size)
    and every symbol: Char { @group.has(symbol) == symbols(@quota.group).has(symbol) }
}

fn Tally.is_met(self) -> Bool { @quota.least <= @count <= @quota.most }

fn Tally.covers(self, at: Size) -> Bool { @stretch.first <= at <= @stretch.last }

// What this symbol adds to the count, at this position.
fn Tally.share(self, at: Size, symbol: Char) -> Int { Int(@covers(at) and @group.has(symbol)) }

// Returns the symbols that would do the quotas most good at a position that the tallies leave out.
fn best_symbols(alphabet: [Char], tallies: [Tally], at: Size) -> List<Char> {
  var best = List<Char>(), highest = -F64.infinity()
  for symbol in alphabet {
    var gain = 0.0
    for tally in tallies {
      if tally.share(at, symbol) == 0 { continue }
      if tally.count < tally.quota.least { gain += tally.weight }
      if tally.count >= tally.quota.most { gain -= tally.weight }
    }

    if gain > highest {
      best.clear()
      highest = gain
    }

    if gain == highest { best.push(symbol) }
  }

  best
}
