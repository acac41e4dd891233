part of labels

// A read only aligns the code with a window, but no best end can lie beyond that.
proof fn ends_hold_past_the_window(closest: Match, sequence: Str, window: [Char]) {
  spec code = symbols(closest.code)

  require window.is_prefix_of(symbols(sequence))
  require window.size == min(code.size + closest.repairs.size, symbols(sequence).size)
  require closest.repairs.size == edits_to_start(code, window)
  require alignment.are_best_ends(
    code, window, closest.remainder_start, closest.other_remainder_starts,
  )

  claim closest.has_every_end(sequence)

  a_best_end_is_a_cut(code, sequence, window, closest.remainder_start)

  prove every at in 0..=sequence.size {
    if closest.can_end_at(at, sequence) {
      at == closest.remainder_start or closest.other_remainder_starts.has(at)
    }
  } by {
    texts.cut_at_boundary(sequence, at)
  }
}

proof fn a_best_end_is_a_cut(code: [Char], sequence: Str, window: [Char], at: Int) {
  require window.is_prefix_of(symbols(sequence)), alignment.is_best_end(code, window, at)
  claim sequence.is_boundary(at)
    and symbols(sequence[..at]) == window[..texts.count_within(window, at)]

  count = texts.count_within(window, at)
  texts.cut_after_symbols(sequence, count)
}
