part of gaps

// Cutting a stretch of the sequence in two cuts its symbols in two.
pub proof fn a_cut_splits(gaps: Gaps, sequence: Str, from: Int, at: Int, to: Int) {
  require from <= at <= to
  require sequence.is_boundary(from), sequence.is_boundary(at), sequence.is_boundary(to)
  claim symbols(sequence[from..to]) == symbols(sequence[from..at]) + symbols(sequence[at..to])
  claim gaps.kept(sequence[from..to]) == gaps.kept(sequence[from..at]) + gaps.kept(sequence[at..to])

  texts.text_is_its_symbols(sequence[from..at])
  texts.encoding_joins(symbols(sequence[from..at]), symbols(sequence[at..to]))
}

pub proof fn a_cut_keeps_a_start(gaps: Gaps, sequence: Str, at: Int) {
  require sequence.is_boundary(at)
  claim gaps.kept(sequence[..at]).is_prefix_of(gaps.kept(sequence))

  a_cut_splits(gaps, sequence, 0, at, sequence.size)
}

// A later end has more symbols before it, so no two ends have the same number.
pub proof fn ends_rise(gaps: Gaps, sequence: Str, a: Int, b: Int) {
  require gaps.is_end(sequence, a), gaps.is_end(sequence, b)
  claim (a < b) == (gaps.kept(sequence[..a]).size < gaps.kept(sequence[..b]).size)

  if a < b { an_end_adds_a_symbol(gaps, sequence, a, b) }
}

proof fn an_end_adds_a_symbol(gaps: Gaps, sequence: Str, from: Int, to: Int) {
  require sequence.is_boundary(from), gaps.is_end(sequence, to), from < to
  claim gaps.kept(sequence[..from]).size < gaps.kept(sequence[..to]).size

  a_cut_splits(gaps, sequence, 0, from, to)
}

// From one end to the next, there are only gaps and then one symbol.
pub proof fn a_symbol_is_before_its_end(
  gaps: Gaps,
  sequence: Str,
  from: Int,
  to: Int,
  symbol: Char,
) {
  require gaps.is_end(sequence, from), gaps.is_end(sequence, to)
  require gaps.kept(sequence[..to]) == gaps.kept(sequence[..from]) + [symbol]

  spec at = to - symbol.utf8_size()
  claim from <= at and sequence.is_boundary(at)
  claim symbols(sequence[at..to]) == [symbol] and gaps.kept(sequence[from..at]).is_empty()
  claim gaps.kept(sequence[from..to]) == [symbol]

  ends_rise(gaps, sequence, from, to)
  a_cut_splits(gaps, sequence, 0, from, to)
  between = symbols(sequence[from..to])
  last = between.size - 1

  // An end never follows a gap, so the one symbol that's kept comes last.
  prove between[last] == symbol
  texts.text_is_its_symbols(sequence[from..to])
  texts.cut_after_symbols(sequence[from..to], last)
  a_cut_splits(gaps, sequence, from, at, to)
}

// Skipping a symbol that a word lacks never takes the word farther from a text.
pub proof fn skipping_is_no_farther(gaps: Gaps, word: [Char], text: [Char]) {
  require every symbol in word { not gaps.skips(symbol) }
  claim edits(word, gaps.strip(text)) <= edits(word, text)
  decreases word.size + text.size

  if text.size > 0 {
    (i, j) = (word.size - 1, text.size - 1)
    skipping_is_no_farther(gaps, word, text[..j])
    if i >= 0 {
      skipping_is_no_farther(gaps, word[..i], text)
      skipping_is_no_farther(gaps, word[..i], text[..j])
    }
  }
}

pub proof fn skipping_is_no_farther_from_a_start(gaps: Gaps, word: [Char], text: [Char]) {
  require every symbol in word { not gaps.skips(symbol) }
  claim edits_to_start(word, gaps.strip(text)) <= edits_to_start(word, text)

  end = lemmas.best_end(word, text)
  skipping_is_no_farther(gaps, word, text[..end])
}

// Gaps that are past twice a word's length make no difference to it.
pub proof fn far_gaps_dont_matter(gaps: Gaps, word: [Char], text: [Char], count: Int) {
  require count >= 2 * word.size
  require every at, symbol in text { at >= count or not gaps.skips(symbol) }
  claim edits_to_start(word, gaps.strip(text)) == edits_to_start(word, text)

  end = min(count, text.size)
  prove gaps.strip(text[..end]) == text[..end]
  lemmas.far_symbols_dont_matter(word, text, end, word.size)
  lemmas.far_symbols_dont_matter(word, gaps.strip(text), end, word.size)
}

proof fn a_step_passes_a_symbol(gaps: Gaps, sequence: Str, at: Int) {
  require sequence.is_boundary(at), symbols(sequence[at..]).size > 0

  spec symbol = symbols(sequence[at..])[0]
  spec next = at + symbol.utf8_size()
  claim sequence.is_boundary(next) and symbols(sequence[next..]) == symbols(sequence[at..])[1..]
  claim gaps.kept(sequence[..next]).is_prefix_of(gaps.kept(sequence))
  claim if gaps.skips(symbol) {
    gaps.kept(sequence[..next]) == gaps.kept(sequence[..at])
  } else {
    gaps.is_end(sequence, next)
      and gaps.kept(sequence[..next]) == gaps.kept(sequence[..at]) + [symbol]
  }

  texts.cut_after_symbols(sequence[at..], 1)
  a_cut_splits(gaps, sequence, 0, at, next)
  a_cut_splits(gaps, sequence, at, next, sequence.size)
  a_cut_keeps_a_start(gaps, sequence, next)
}
