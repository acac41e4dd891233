part of alignment

// What comes before the first repair is kept as it is.
proof fn a_good_symbol_is_kept(seen: [u8], repairs: [Repair], from: Int, to: Int) {
  require 0 <= from <= to
  claim if after_repairs(seen, repairs, to) is some(rest) {
    after_repairs(seen, repairs, from) == some(seen[from..to] + rest)
  }
}

// The ends are chosen as counts of symbols, and returned as byte offsets.
proof fn ends_hold_in_bytes(
  code: [Char],
  sequence: [Char],
  best: Int,
  others: [Size],
  offsets: [Size],
) {
  require 0 <= best <= sequence.size and every end in others { end <= sequence.size }
  require every end in 0..=sequence.size {
    (edits(code, sequence[..end]) == edits_to_start(code, sequence))
      == (end == best or others.has(end))
  }

  require every end in others { is_preferred(best, end, code.size) }
  require every i in 1..others.size { others[i - 1] < others[i] }
  require offsets.size == others.size
    and every i, end in others { offsets[i] == offset(sequence, end) }
  claim are_best_ends(code, sequence, offset(sequence, best), offsets)

  prove every i, at in offsets {
    count_within(sequence, at) == others[i] and is_best_end(code, sequence, at)
  } by {
    texts.an_offset_gives_its_count(sequence, others[i])
  }

  // The order is kept.
  prove every i in 1..offsets.size { offsets[i - 1] < offsets[i] } by {
    // Every symbol takes at least a byte.
    texts.offsets_rise(sequence, others[i - 1], others[i])
  }

  prove every end in others { offsets.has(offset(sequence, end)) }
}
