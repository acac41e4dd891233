// Changes a random word until it meets the quotas and has no forbidden run. Nothing here is
// trusted, since a set checks each candidate for itself.
//
// No step may favor an end of the word. Always working from left to right would tend to bunch a
// group at one of them.

// labels.stet asks this too, but `stet add` only rules out this file's guards if it's said here.
must not panic

import random
import ./edits { symbols }
import ./quotas { Quota, Stretch }
import ./rules { Rules, allowed_at, has_run, has_run_at }

// A word that still misses a quota after this many passes is left to be refused. One is usually
// enough, unless quotas pull against each other.
const max_passes = 8

// The runs play no part until the quotas are met. Before that, the word has runs that no code could
// have, and steering round those would only skew it and take time.
pub fn mend(rules: Rules, take word: List<Char>, edit rng: random.Rng) -> List<Char> {
  var draft = Draft { tallies: rules.quotas.map(quota => Tally.new(quota, word)), word }
  draft.meet_quotas(rules, avoids_runs: false, edit rng)
  if draft.meets_quotas() and has_run(rules, draft.word) {
    is_clear = draft.clear_runs(rules, seeks_quotas: false, edit rng)
    if is_clear { draft.meet_quotas(rules, avoids_runs: true, edit rng) }
  }

  take draft.word
}

type Draft { word: List<Char>, tallies: List<Tally> }
  // Each count stays the word's own, which is why it can't overflow.
  claim every tally in @tallies { tally.describes(@word) }

fn Draft.meets_quotas(self) -> Bool { @tallies.all(tally => tally.is_met()) }

// Picks each symbol again, and takes the positions in a random order.
fn Draft.meet_quotas(edit self, rules: Rules, avoids_runs: Bool, edit rng: random.Rng) {
  var order = List<Size>.filled_by(@word.size, at => at)
  for _ in 0..max_passes {
    if @meets_quotas() { return }
    rng.shuffle(edit order)
    for at in order {
      @pick_again(at, rules.alphabet, edit rng)
      if avoids_runs and has_run_at(rules, @word, at) {
        @pick_again(at, allowed_at(rules, @word, at), edit rng)
      }
    }

    for edit tally in @tallies {
      if not tally.is_met() { tally.weight *= 2.0 }
    }

    // Tight runs can hold each symbol in place, so that no one change helps.
    if avoids_runs and not @meets_quotas() {
      if not @clear_runs(rules, seeks_quotas: true, edit rng) { return }
    }
  }
}

// Goes through the word from a random end, and picks each symbol again that completes a run with
// those before it. That may break a quota. If it seeks the quotas, it also picks each symbol again
// while one is missed. It returns false at a dead end.
fn Draft.clear_runs(edit self, rules: Rules, seeks_quotas: Bool, edit rng: random.Rng) -> Bool {
  size = @word.size
  is_forward = rng.chance(0.5)
  for passed in 0..size {
    at = if is_forward { passed } else { size - 1 - passed }
    (from, to) = if is_forward { (0, at + 1) } else { (at, size) }
    is_wanted = seeks_quotas and not @meets_quotas()
    if not is_wanted and not has_run_at(rules, @word[from..to], at - from) { continue }
    allowed = allowed_at(rules, @word[from..to], at - from)
    if allowed.is_empty() { return false }
    @pick_again(at, allowed, edit rng)
  }

  true
}

// Puts one of the choices that do the quotas most good in this position.
fn Draft.pick_again(edit self, at: Size, choices: [Char], edit rng: random.Rng) {
  proved require at < @word.size
  claim @word.size == old @word.size

  spec before = @word
  for edit tally in @tallies { tally.count -= tally.share(at, @word[at]) }
  if rng.choice(best_symbols(choices, @tallies, at)) is some(symbol) { @word[at] = symbol }
  prove every tally in @tallies {
    tally.count + tally.share(at, @word[at]) == quotas.counted(tally.quota, @word)
  } by {
    quotas.one_change(tally.quota, before, at, @word[at])
  }

  for edit tally in @tallies { tally.count += tally.share(at, @word[at]) }
}

// How a word stands with one quota.
type Tally {
  quota: Quota,
  group: Set<Char>,
  stretch: Stretch,
  count: Int,
  // It grows while the quota is missed, until those that pull the other way have to give in.
  weight: F64 = 1.0,
}

fn Tally.new(quota: Quota, word: [Char]) -> Tally {
  Tally {
    quota,
    group: Set.of(quota.group.char_list()),
    stretch: quotas.stretch_of(quota, word.size),
    count: quotas.count(quota, word),
  }
}

spec fn Tally.describes(self, word: [Char]) -> Bool {
  @count == quotas.counted(@quota, word)
    and @stretch == quotas.stretch_of(@quota, word.size)
    and every symbol: Char { @group.has(symbol) == symbols(@quota.group).has(symbol) }
}

fn Tally.is_met(self) -> Bool { @quota.least <= @count <= @quota.most }

fn Tally.covers(self, at: Size) -> Bool { @stretch.first <= at <= @stretch.last }

// What this symbol adds to the count, at this position.
fn Tally.share(self, at: Size, symbol: Char) -> Int { Int(@covers(at) and @group.has(symbol)) }

// Returns the symbols that would do the quotas most good at a position that the tallies leave out.
fn best_symbols(alphabet: [Char], tallies: [Tally], at: Size) -> List<Char> {
  var best = List<Char>(), highest = -F64.infinity()
  for symbol in alphabet {
    var gain = 0.0
    for tally in tallies {
      if tally.share(at, symbol) == 0 { continue }
      if tally.count < tally.quota.least { gain += tally.weight }
      if tally.count >= tally.quota.most { gain -= tally.weight }
    }

    if gain > highest {
      best.clear()
      highest = gain
    }

    if gain == highest { best.push(symbol) }
  }

  best
}
