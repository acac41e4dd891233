// A quota limits how many of a code's symbols come from a group.

part proofs/quotas

import ./edits { symbols }

// A code meets it if the number of its symbols in the stretch that are in the group is from `least`
// to `most`, both included. With no stretch, it's about the whole code.
pub data Quota { group: Text, least: Int, most: Int, stretch: Stretch? = none }

// The positions from `first` to `last`, both included. They count symbols, from 0.
pub data Stretch { first: Int, last: Int }

// Why a quota can't be one of the rules. If it has several faults, the first of these is given.
pub type QuotaFault =
  | empty_group
  // The group has this symbol, and the alphabet doesn't.
  | unknown_symbol(Char)
  // The stretch is empty, or isn't wholly inside the code.
  | stretch_out_of_range
  // The least is negative, above the most, or above the stretch's size.
  | least_out_of_range

QuotaFault is Shown {
  fn text(self) -> Text {
    match self {
      :empty_group => "its group is empty"
      :unknown_symbol(symbol) => "{symbol} isn't in the alphabet"
      :stretch_out_of_range => "its stretch is empty, or isn't wholly inside the code"
      :least_out_of_range => "its least is negative, or above its most or its stretch's size"
    }
  }
}

pub fn first_fault(quota: Quota, alphabet: [Char], length: Size) -> QuotaFault? {
  proved require length >= 1
  claim (result is none) == is_sound(quota, alphabet, length)
  claim if result is some(fault) { is_first_fault(fault, quota, alphabet, length) }

  if quota.group.is_empty() { return :empty_group }
  for symbol in quota.group.char_list() {
    if not alphabet.has(symbol) { return :unknown_symbol(symbol) }
  }

  stretch = stretch_of(quota, length)
  if not (0 <= stretch.first <= stretch.last < length) { return :stretch_out_of_range }
  if not (0 <= quota.least <= min(quota.most, stretch.last - stretch.first + 1)) {
    return :least_out_of_range
  }

  none
}

pub fn stretch_of(quota: Quota, length: Size) -> Stretch {
  quota.stretch else Stretch { first: 0, last: length - 1 }
}

// Returns how many of the word's symbols count toward the quota.
pub fn count(quota: Quota, word: [Char]) -> Size {
  claim result == counted(quota, word)

  stretch = stretch_of(quota, word.size)
  var total: Size = 0
  for at, symbol in word {
    if stretch.first <= at <= stretch.last and is_in_group(quota, symbol) { total += 1 }
  }

  total
}

// Returns whether a start has too many symbols from the group, or too few positions left for them.
pub fn rules_out(quota: Quota, start: [Char], length: Size) -> Bool {
  proved require has_sound_stretch(quota, length)
  claim result == is_out_of_reach(quota, start, length)

  stretch = stretch_of(quota, length)
  left = max(stretch.last + 1 - max(stretch.first, start.size), 0)
  so_far = count(quota, start)
  so_far > quota.most or so_far + left < quota.least
}

// Returns whether the group has every symbol, and the most is too low for that. It's the only way
// for one quota to rule out every word.
pub fn rules_out_all(quota: Quota, alphabet: [Char], length: Size) -> Bool {
  proved require has_sound_stretch(quota, length)
  claim if result {
    quota.most < room(quota, 0, length)
      and every symbol in alphabet { symbols(quota.group).has(symbol) }
  }

  stretch = stretch_of(quota, length)
  quota.most <= stretch.last - stretch.first and alphabet.all(symbol => is_in_group(quota, symbol))
}

pub fn is_in_group(quota: Quota, symbol: Char) -> Bool {
  claim result == symbols(quota.group).has(symbol)

  for member in quota.group.chars {
    invariant symbols(quota.group).has(symbol) == symbols(_rest).has(symbol)

    if member == symbol { return true }
  }

  false
}

pub spec fn is_met(quota: Quota, word: [Char]) -> Bool {
  quota.least <= counted(quota, word) <= quota.most
}

// The number of the word's symbols in the stretch that are in the group.
pub spec fn counted(quota: Quota, word: [Char]) -> Int {
  claim 0 <= result <= word.size
  decreases word.size

  if word.size == 0 { return 0 }
  at = word.size - 1
  counted(quota, word[..at]) + Int(covers(quota, at) and symbols(quota.group).has(word[at]))
}

pub spec fn is_out_of_reach(quota: Quota, start: [Char], length: Int) -> Bool {
  counted(quota, start) > quota.most
    or counted(quota, start) + room(quota, start.size, length) < quota.least
}

// How many of the positions in `from..to` are in the stretch.
spec fn room(quota: Quota, from: Int, to: Int) -> Int {
  if quota.stretch is some(stretch) {
    max(min(stretch.last + 1, to) - max(stretch.first, from), 0)
  } else {
    max(to - from, 0)
  }
}

pub spec fn covers(quota: Quota, at: Int) -> Bool {
  if quota.stretch is some(stretch) { stretch.first <= at <= stretch.last } else { true }
}

// It has none of the faults.
pub spec fn is_sound(quota: Quota, alphabet: [Char], length: Int) -> Bool {
  has_sound_group(quota, alphabet)
    and has_sound_stretch(quota, length)
    and has_sound_least(quota, length)
}

// It really has this fault, and no earlier one.
pub spec fn is_first_fault(fault: QuotaFault, quota: Quota, alphabet: [Char], length: Int) -> Bool {
  match fault {
    :empty_group => quota.group.is_empty()
    :unknown_symbol(symbol) => symbols(quota.group).has(symbol) and not alphabet.has(symbol)
    :stretch_out_of_range =>
      has_sound_group(quota, alphabet) and not has_sound_stretch(quota, length)
    :least_out_of_range => has_sound_group(quota, alphabet)
      and has_sound_stretch(quota, length)
      and not has_sound_least(quota, length)
  }
}

spec fn has_sound_group(quota: Quota, alphabet: [Char]) -> Bool {
  not quota.group.is_empty() and every symbol in symbols(quota.group) { alphabet.has(symbol) }
}

spec fn has_sound_stretch(quota: Quota, length: Int) -> Bool {
  if quota.stretch is some(stretch) { 0 <= stretch.first <= stretch.last < length } else { true }
}

spec fn has_sound_least(quota: Quota, length: Int) -> Bool {
  size = if quota.stretch is some(stretch) { stretch.last - stretch.first + 1 } else { length }
  0 <= quota.least <= quota.most and quota.least <= size
}
