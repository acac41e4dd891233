part of alignment

// What comes before the first repair is kept as it is, apart from its gaps.
proof fn a_good_symbol_is_kept(sequence: Str, repairs: [Repair], from: Int, at: Int, to: Int) {
  require sequence.is_boundary(from), from <= at
  claim if after_repairs(sequence, repairs, at, to) is some(rest) {
    after_repairs(sequence, repairs, from, to) == some(gapless_symbols(sequence[from..at]) + rest)
  }

  if after_repairs(sequence, repairs, at, to) is not none {
    stop = if repairs.size == 0 { to } else { change(repairs[0]).0 }
    gaps.a_cut_splits(sequence, from, at, stop)
  }
}

// These are the ways back past one symbol of the sequence, which is between two ends.
proof fn a_symbol_is_passed(
  sequence: Str,
  done: [Repair],
  from: Size,
  end: Size,
  to: Int,
  found: Char,
  rest: [Char],
) {
  require gaps.is_end(sequence, from), gaps.is_end(sequence, end)
  require gapless_symbols(sequence[..end]) == gapless_symbols(sequence[..from]) + [found]
  require after_repairs(sequence, done, end, to) == some(rest)

  spec at = end - found.utf8_size()
  claim at >= 0
  claim after_repairs(sequence, done, from, to) == some([found] + rest)
  claim after_repairs(sequence, [Repair.remove(at, found)] + done, from, to) == some(rest)
  claim every expected: Char {
    after_repairs(sequence, [Repair.replace(at, found, expected)] + done, from, to)
      == some([expected] + rest)
  }

  gaps.a_symbol_is_before_its_end(sequence, from, end, found)
  a_good_symbol_is_kept(sequence, done, from, end, to)
}

proof fn a_symbol_is_inserted(
  sequence: Str,
  done: [Repair],
  at: Size,
  to: Int,
  expected: Char,
  rest: [Char],
) {
  require gaps.is_end(sequence, at), after_repairs(sequence, done, at, to) == some(rest)
  claim after_repairs(sequence, [Repair.insert(at, expected)] + done, at, to)
    == some([expected] + rest)
}

// The ends are chosen as counts of the window's symbols, and returned as byte offsets.
proof fn ends_hold_in_bytes(
  code: [Char],
  sequence: Str,
  window: [Char],
  offsets: [Size],
  best: Int,
  others: [Size],
  other_ends: [Size],
) {
  spec slips = edits_to_start(code, gapless_symbols(sequence))

  require window.is_prefix_of(gapless_symbols(sequence)), gaps.are_ends(sequence, window, offsets)
  require window.size == min(code.size + slips, gapless_symbols(sequence).size)
  require 0 <= best <= window.size and every end in others { end <= window.size }
  require every end in 0..=window.size {
    (edits(code, window[..end]) == slips) == (end == best or others.has(end))
  }

  require every end in others { is_preferred(best, end, code.size) }
  require every i in 1..others.size { others[i - 1] < others[i] }
  require other_ends.size == others.size
    and every i, end in others { other_ends[i] == offsets[end] }

  claim are_best_ends(code, sequence, offsets[best], other_ends)

  prove is_best_end(code, sequence, offsets[best])
  prove every i, at in other_ends {
    is_best_end(code, sequence, at) and gapless_symbols(sequence[..at]).size == others[i]
  } by {
    prove others.has(others[i]) and edits(code, window[..others[i]]) == slips
  }

  // The order is kept.
  prove every i in 1..other_ends.size { other_ends[i - 1] < other_ends[i] } by {
    gaps.ends_rise(sequence, other_ends[i - 1], other_ends[i])
  }

  prove every end in others { other_ends.has(offsets[end]) }

  // No best end can lie beyond the window.
  prove every at in 0..=sequence.size {
    if is_best_end(code, sequence, at) { at == offsets[best] or other_ends.has(at) }
  } by {
    gaps.a_cut_keeps_a_start(sequence, at)
    count = gapless_symbols(sequence[..at]).size
    prove count <= window.size and gapless_symbols(sequence[..at]) == window[..count]
    gaps.ends_rise(sequence, at, offsets[count])
  }
}
