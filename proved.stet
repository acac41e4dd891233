// The package's main promise, in terms of the slips themselves and not of a formula for distance.
// This file is only here for its proofs, and users can't import it.

import ./core/edits as lemmas { edits, symbols }
import ./labels { CodeSet }

pub type Slip = replaced(at: Size, by: Char) | added(at: Size, extra: Char) | lost(at: Size)

// A slip past the end of the word does nothing.
spec fn after_slip(word: [Char], slip: Slip) -> [Char] {
  match slip {
    :replaced(at, other) if at < word.size => word[..at] + [other] + word[at + 1..]
    :added(at, extra) if at <= word.size => word[..at] + [extra] + word[at..]
    :lost(at) if at < word.size => word[..at] + word[at + 1..]
    else => word
  }
}

spec fn damaged(word: [Char], slips: [Slip]) -> [Char] {
  last = slips.last() else return word
  after_slip(damaged(word, slips[..slips.size - 1]), last)
}

// Take any code of any set, make no more slips than the radius, and put anything after it.
pub proof fn damage_is_corrected(set: CodeSet, id: Size, slips: [Slip], sequence: Str) {
  require id < set.codes.size
  require set.radius() is some(radius) and slips.size <= radius
  require damaged(symbols(set.codes[id]), slips).is_prefix_of(symbols(sequence))
  claim set.read(sequence) is :found(closest) and closest.id == id and closest.code == set.codes[id]

  code = symbols(set.codes[id])
  each_slip_is_one_edit(code, slips)
  lemmas.less_sequence_is_no_closer(code, symbols(sequence), damaged(code, slips).size)
}

proof fn each_slip_is_one_edit(word: [Char], slips: [Slip]) {
  claim edits(word, damaged(word, slips)) <= slips.size

  if slips.last() is some(last) {
    before = damaged(word, slips[..slips.size - 1])
    each_slip_is_one_edit(word, slips[..slips.size - 1])
    a_slip_is_one_edit(before, last)
    lemmas.no_detour_is_shorter(word, before, after_slip(before, last))
  } else {
    shared_end_is_free([], [], word)
  }
}

proof fn a_slip_is_one_edit(word: [Char], slip: Slip) {
  claim edits(word, after_slip(word, slip)) <= 1

  // Each kind of slip swaps at most one symbol for at most one.
  match slip {
    :replaced(at, other) if at < word.size => one_change(word, at, at + 1, [other])
    :added(at, extra) if at <= word.size => one_change(word, at, at, [extra])
    :lost(at) if at < word.size => one_change(word, at, at + 1, [])
    else => {}
  }
}

proof fn one_change(word: [Char], from: Int, to: Int, middle: [Char]) {
  require 0 <= from <= to <= word.size, to - from <= 1, middle.size <= 1
  claim edits(word, word[..from] + middle + word[to..]) <= 1

  shared_end_is_free([], [], word[..from])
}

proof fn shared_end_is_free(a: [Char], b: [Char], end: [Char]) {
  claim edits(a + end, b + end) <= edits(a, b)
  decreases end.size

  if end.size > 0 { shared_end_is_free(a, b, end[..end.size - 1]) }
}
