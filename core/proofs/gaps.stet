part of gaps

// Cutting a stretch of the sequence in two cuts its symbols in two, with their gaps or without.
pub proof fn a_cut_splits(sequence: Str, from: Int, at: Int, to: Int) {
  require from <= at <= to
  require sequence.is_boundary(from), sequence.is_boundary(at), sequence.is_boundary(to)
  claim symbols(sequence[from..to]) == symbols(sequence[from..at]) + symbols(sequence[at..to])
  claim gapless_symbols(sequence[from..to])
    == gapless_symbols(sequence[from..at]) + gapless_symbols(sequence[at..to])

  texts.a_cut_splits_the_symbols(sequence, from, at, to)
}

pub proof fn a_cut_keeps_a_start(sequence: Str, at: Int) {
  require sequence.is_boundary(at)
  claim gapless_symbols(sequence[..at]).is_prefix_of(gapless_symbols(sequence))

  a_cut_splits(sequence, 0, at, sequence.size)
}

// A later end has more symbols before it, so no two ends have the same number.
pub proof fn ends_rise(sequence: Str, a: Int, b: Int) {
  require is_end(sequence, a), is_end(sequence, b)
  claim (a < b) == (gapless_symbols(sequence[..a]).size < gapless_symbols(sequence[..b]).size)

  if a < b { an_end_adds_a_symbol(sequence, a, b) }
}

proof fn an_end_adds_a_symbol(sequence: Str, from: Int, to: Int) {
  require sequence.is_boundary(from), is_end(sequence, to), from < to
  claim gapless_symbols(sequence[..from]).size < gapless_symbols(sequence[..to]).size

  a_cut_splits(sequence, 0, from, to)
}

// From one end to the next, there are only gaps and then one symbol.
pub proof fn a_symbol_is_before_its_end(sequence: Str, from: Int, to: Int, symbol: Char) {
  require is_end(sequence, from), is_end(sequence, to)
  require gapless_symbols(sequence[..to]) == gapless_symbols(sequence[..from]) + [symbol]

  spec at = to - symbol.utf8_size()
  claim from <= at and sequence.is_boundary(at)
  claim symbols(sequence[at..to]) == [symbol] and gapless_symbols(sequence[from..at]).is_empty()
  claim gapless_symbols(sequence[from..to]) == [symbol]

  ends_rise(sequence, from, to)
  a_cut_splits(sequence, 0, from, to)
  between = symbols(sequence[from..to])
  last = between.size - 1

  // An end never follows a gap, so the one symbol that's kept comes last.
  prove between[last] == symbol
  texts.text_is_its_symbols(sequence[from..to])
  texts.cut_after_symbols(sequence[from..to], last)
  a_cut_splits(sequence, from, at, to)
}

// Skipping the gaps in two words never takes them farther apart.
pub proof fn skipping_is_no_farther(a: [Char], b: [Char]) {
  claim edits(gapless_word(a), gapless_word(b)) <= edits(a, b)
  decreases a.size + b.size

  if a.size > 0 and b.size > 0 {
    (i, j) = (a.size - 1, b.size - 1)
    skipping_is_no_farther(a, b[..j])
    skipping_is_no_farther(a[..i], b)
    skipping_is_no_farther(a[..i], b[..j])
  }
}

proof fn a_step_passes_a_symbol(sequence: Str, at: Int) {
  require sequence.is_boundary(at), symbols(sequence[at..]).size > 0

  spec symbol = symbols(sequence[at..])[0]
  spec next = at + symbol.utf8_size()
  claim sequence.is_boundary(next) and symbols(sequence[next..]) == symbols(sequence[at..])[1..]
  claim gapless_symbols(sequence[..next]).is_prefix_of(gapless_symbols(sequence))
  claim if is_gap_spec(symbol) {
    gapless_symbols(sequence[..next]) == gapless_symbols(sequence[..at])
  } else {
    is_end(sequence, next)
      and gapless_symbols(sequence[..next]) == gapless_symbols(sequence[..at]) + [symbol]
  }

  texts.cut_after_symbols(sequence[at..], 1)
  a_cut_splits(sequence, 0, at, next)
  a_cut_splits(sequence, at, next, sequence.size)
  a_cut_keeps_a_start(sequence, next)
}
