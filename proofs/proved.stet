part of proved

proof fn slips_cover_the_edits(sequence: Str, code: Str, written: [Char], slips: [Slip]) {
  require came_from(sequence, code, written, slips)
  claim lemmas.edits_to_start(gapless_symbols(code), gapless_symbols(sequence)) <= slips.size

  each_slip_is_one_edit(written, slips)
  gaps.skipping_is_no_farther(written, damaged(written, slips))
  gaps_are_what_is_skipped(written)
  start = gaps.gapless_word(damaged(written, slips))
  lemmas.less_sequence_is_no_closer(gapless_symbols(code), gapless_symbols(sequence), start.size)
}

proof fn gaps_are_what_is_skipped(word: [Char]) { claim ungrouped(word) == gaps.gapless_word(word) }

proof fn slips_cover_a_start(slips: [Slip], code: [Char], text: [Char]) {
  require damaged(code, slips).is_prefix_of(text)
  claim lemmas.edits_to_start(code, text) <= slips.size

  each_slip_is_one_edit(code, slips)
}

// As few slips as turn the code into a start of the text.
spec fn way_to_a_start(code: [Char], text: [Char]) -> [Slip] {
  require text.size <= 1 << 56

  way(code, text[..lemmas.best_end(code, text)])
}

// Slips that turn a into b, from left to right.
spec fn way(a: [Char], b: [Char]) -> [Slip] {
  require b.size <= 1 << 56
  claim result.size == edits(a, b)
  decreases a.size + b.size

  if a.size == 0 and b.size == 0 { return [] }
  (i, j) = (a.size - 1, b.size - 1)
  if i >= 0 and edits(a, b) == edits(a[..i], b) + 1 { return way(a[..i], b) + [:lost(b.size)] }
  if edits(a, b) == edits(a, b[..j]) + 1 { return way(a, b[..j]) + [:added(j, b[j])] }
  if a[i] == b[j] { way(a[..i], b[..j]) } else { way(a[..i], b[..j]) + [:replaced(j, b[j])] }
}

proof fn the_way_arrives(a: [Char], b: [Char], rest: [Char]) {
  require b.size <= 1 << 56
  claim damaged(a + rest, way(a, b)) == b + rest
  decreases a.size + b.size

  (i, j) = (a.size - 1, b.size - 1)
  if i >= 0 {
    prove a + rest == a[..i] + ([a[i]] + rest)
    the_way_arrives(a[..i], b, [a[i]] + rest)
  }

  if j >= 0 { the_way_arrives(a, b[..j], rest) }
  if i >= 0 and j >= 0 { the_way_arrives(a[..i], b[..j], [a[i]] + rest) }
}

proof fn each_slip_is_one_edit(word: [Char], slips: [Slip]) {
  claim edits(word, damaged(word, slips)) <= slips.size

  if slips.last() is some(last) {
    before = damaged(word, slips[..slips.size - 1])
    each_slip_is_one_edit(word, slips[..slips.size - 1])
    a_slip_is_one_edit(before, last)
    lemmas.no_detour_is_shorter(word, before, after_slip(before, last))
  } else {
    shared_end_is_free([], [], word)
  }
}

proof fn a_slip_is_one_edit(word: [Char], slip: Slip) {
  claim edits(word, after_slip(word, slip)) <= 1

  // Each kind of slip swaps at most one symbol for at most one.
  match slip {
    :replaced(at, other) if at < word.size => one_change(word, at, at + 1, [other])
    :added(at, extra) if at <= word.size => one_change(word, at, at, [extra])
    :lost(at) if at < word.size => one_change(word, at, at + 1, [])
    else => {}
  }
}

proof fn one_change(word: [Char], from: Int, to: Int, middle: [Char]) {
  require 0 <= from <= to <= word.size, to - from <= 1, middle.size <= 1
  claim edits(word, word[..from] + middle + word[to..]) <= 1

  shared_end_is_free([], [], word[..from])
}

proof fn shared_end_is_free(a: [Char], b: [Char], end: [Char]) {
  claim edits(a + end, b + end) <= edits(a, b)
  decreases end.size

  if end.size > 0 { shared_end_is_free(a, b, end[..end.size - 1]) }
}
