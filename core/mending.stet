// Changes a random word until it meets the quotas and has no forbidden run. Nothing here is
// trusted, since a set checks each candidate for itself.
//
// No step may favor an end of the word. Always working from left to right would tend to bunch a
// group at one of them.

// labels.stet asks this too, but `stet add` only rules out this file's guards if it's said here.
must not panic

import random
import ./edits { symbols }
import ./quotas { Quota, Stretch }
import ./rules { Rules, allowed_at, has_run, has_run_at }

// A word that still misses a quota after this many passes is left to be refused. One is usually
// enough, unless quotas pull against each other.
const max_passes = 8

// There are three steps: meet the quotas, clear the runs, and restore any quota which that broke.
// The runs play no part in the first. Until it's done, the word has runs that no code could have,
// and steering round those would only skew it and take time.
pub fn mend(rules: Rules, take word: List<Char>, edit rng: random.Rng) -> List<Char> {
  var draft = Draft { tallies: rules.quotas.map(quota => Tally.new(quota, word)), word }
  draft.meet_quotas(rules, edit rng)
  if draft.meets_quotas() and has_run(rules, draft.word) {
    is_clear = draft.clear_runs(rules, edit rng)
    if is_clear { draft.restore_quotas(rules, edit rng) }
  }

  take draft.word
}

type Draft { word: List<Char>, tallies: List<Tally> }
  // Each count stays the word's own, which is why it can't overflow.
  claim every tally in @tallies { tally.describes(@word) }

fn Draft.meets_quotas(self) -> Bool { @tallies.all(tally => tally.is_met()) }

// Each pass picks every symbol again, and takes the positions in a random order.
fn Draft.meet_quotas(edit self, rules: Rules, edit rng: random.Rng) {
  var order = List<Size>.filled_by(@word.size, at => at)
  for _ in 0..max_passes {
    if @meets_quotas() { return }
    rng.shuffle(edit order)
    for at in order { @pick_again(at, rules.alphabet, edit rng) }
    @raise_missed_weights()
  }
}

// Walks through the word, and picks each symbol again that completes a run. That may break a quota.
// It returns false at a dead end.
fn Draft.clear_runs(edit self, rules: Rules, edit rng: random.Rng) -> Bool {
  direction = random_direction(edit rng)
  size = @word.size
  for passed in 0..size {
    step = direction.step(passed, size)
    if not @completes_run(rules, step) { continue }
    if not @pick_without_run(rules, step, edit rng) { return false }
  }

  true
}

// Meets the quotas again in a word that has no run, and takes back any pick that makes one.
fn Draft.restore_quotas(edit self, rules: Rules, edit rng: random.Rng) {
  var order = List<Size>.filled_by(@word.size, at => at)
  for _ in 0..max_passes {
    if @meets_quotas() { return }
    rng.shuffle(edit order)
    for at in order {
      @pick_again(at, rules.alphabet, edit rng)
      if has_run_at(rules, @word, at) { @pick_again(at, allowed_at(rules, @word, at), edit rng) }
    }

    @raise_missed_weights()

    // Tight runs can hold each symbol in place, so that no one change helps.
    if not @meets_quotas() and not @rewrite_toward_quotas(rules, edit rng) { return }
  }
}

// Walks through the word, and picks each symbol again while a quota is missed, or if it completes a
// run. A pick needn't suit the symbols ahead, which are mended in their turn. It returns false at a
// dead end.
fn Draft.rewrite_toward_quotas(edit self, rules: Rules, edit rng: random.Rng) -> Bool {
  direction = random_direction(edit rng)
  size = @word.size
  for passed in 0..size {
    step = direction.step(passed, size)
    if @meets_quotas() and not @completes_run(rules, step) { continue }
    if not @pick_without_run(rules, step, edit rng) { return false }
  }

  true
}

fn Draft.raise_missed_weights(edit self) {
  claim @word == old @word

  for edit tally in @tallies {
    if not tally.is_met() { tally.weight *= 2.0 }
  }
}

// Returns whether the step's symbol makes a run with those that the walk has passed.
fn Draft.completes_run(self, rules: Rules, step: Step) -> Bool {
  proved require step.to <= @word.size

  has_run_at(rules, @word[step.from..step.to], step.at - step.from)
}

// Picks the step's symbol again, from those that complete no run. It returns false if all would.
fn Draft.pick_without_run(edit self, rules: Rules, step: Step, edit rng: random.Rng) -> Bool {
  proved require step.to <= @word.size
  claim @word.size == old @word.size

  allowed = allowed_at(rules, @word[step.from..step.to], step.at - step.from)
  if allowed.is_empty() { return false }
  @pick_again(step.at, allowed, edit rng)
  true
}

// Puts one of the choices that do the quotas most good in this position.
fn Draft.pick_again(edit self, at: Size, choices: [Char], edit rng: random.Rng) {
  proved require at < @word.size
  claim @word.size == old @word.size

  spec before = @word
  for edit tally in @tallies { tally.count -= tally.share(at, @word[at]) }
  if rng.choice(best_choices(choices, @tallies, at)) is some(symbol) { @word[at] = symbol }
  prove every tally in @tallies {
    tally.count + tally.share(at, @word[at]) == quotas.counted(tally.quota, @word)
  } by {
    // Only this position has changed, so only its share of the count has.
    quotas.one_change(tally.quota, before, at, @word[at])
  }

  for edit tally in @tallies { tally.count += tally.share(at, @word[at]) }
}

// The way that a walk goes through a word, from one end to the other.
type Direction = forward | backward

// A walk is at this position, and has covered `from..to`, which includes it.
type Step { at: Size, from: Size, to: Size } where from <= at < to

fn random_direction(edit rng: random.Rng) -> Direction {
  if rng.chance(0.5) { :forward } else { :backward }
}

// Returns where a walk is once it has passed this many of a word's symbols.
fn Direction.step(self, passed: Size, size: Size) -> Step {
  proved require passed < size

  match self {
    :forward => Step { at: passed, from: 0, to: passed + 1 }
    :backward => Step { at: size - 1 - passed, from: size - 1 - passed, to: size }
  }
}

// How a word stands with one quota.
type Tally {
  quota: Quota,
  group: Set<Char>,
  stretch: Stretch,
  count: Int,
  // It grows while the quota is missed, until those that pull the other way have to give in.
  weight: F64 = 1.0,
}

fn Tally.new(quota: Quota, word: [Char]) -> Tally {
  Tally {
    quota,
    group: Set.of(quota.group.char_list()),
    stretch: quotas.stretch_of(quota, word.size),
    count: quotas.count(quota, word),
  }
}

spec fn Tally.describes(self, word: [Char]) -> Bool {
  @count == quotas.counted(@quota, word)
    and @stretch == quotas.stretch_of(@quota, word.size)
    and every symbol: Char { @group.has(symbol) == symbols(@quota.group).has(symbol) }
}

fn Tally.is_met(self) -> Bool { @quota.least <= @count <= @quota.most }

fn Tally.covers(self, at: Size) -> Bool { @stretch.first <= at <= @stretch.last }

// What this symbol adds to the count, at this position.
fn Tally.share(self, at: Size, symbol: Char) -> Int { Int(@covers(at) and @group.has(symbol)) }

// Returns the choices that would do the quotas most good at a position that the tallies leave out.
fn best_choices(choices: [Char], tallies: [Tally], at: Size) -> List<Char> {
  var best = List<Char>(), highest = -F64.infinity()
  for symbol in choices {
    var gain = 0.0
    for tally in tallies {
      if tally.share(at, symbol) == 0 { continue }
      if tally.count < tally.quota.least { gain += tally.weight }
      if tally.count >= tally.quota.most { gain -= tally.weight }
    }

    if gain > highest {
      best.clear()
      highest = gain
    }

    if gain == highest { best.push(symbol) }
  }

  best
}
