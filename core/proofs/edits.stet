part of edits

pub proof fn edits_are_symmetric(a: [Char], b: [Char]) {
  claim edits(a, b) == edits(b, a)
  decreases a.size + b.size

  if a.size > 0 and b.size > 0 {
    edits_are_symmetric(a[..a.size - 1], b[..b.size - 1])
    edits_are_symmetric(a[..a.size - 1], b)
    edits_are_symmetric(a, b[..b.size - 1])
  }
}

pub proof fn a_word_is_no_edits_from_itself(word: [Char]) {
  claim edits(word, word) == 0
  decreases word.size

  if word.size > 0 { a_word_is_no_edits_from_itself(word[..word.size - 1]) }
}

// The triangle inequality.
pub proof fn no_detour_is_shorter(a: [Char], via: [Char], b: [Char]) {
  claim edits(a, b) <= edits(a, via) + edits(via, b)
  decreases a.size + via.size + b.size

  if a.size > 0 and via.size > 0 and b.size > 0 {
    (a_start, via_start, b_start) = (a[..a.size - 1], via[..via.size - 1], b[..b.size - 1])
    no_detour_is_shorter(a_start, via, b)
    no_detour_is_shorter(a, via, b_start)
    no_detour_is_shorter(a, via_start, b)
    no_detour_is_shorter(a_start, via_start, b)
    no_detour_is_shorter(a, via_start, b_start)
    no_detour_is_shorter(a_start, via_start, b_start)
  }
}

// The size of a start of the sequence that's closest to the word.
pub spec fn best_end(word: [Char], sequence: [Char]) -> Int {
  claim 0 <= result <= sequence.size
  claim edits(word, sequence[..result]) == edits_to_start(word, sequence)
  decreases sequence.size

  if edits(word, sequence) == edits_to_start(word, sequence) { return sequence.size }
  best_end(word, sequence[..sequence.size - 1])
}

pub proof fn less_sequence_is_no_closer(word: [Char], sequence: [Char], end: Int) {
  require 0 <= end <= sequence.size
  claim edits_to_start(word, sequence) <= edits_to_start(word, sequence[..end])
  decreases sequence.size

  if end < sequence.size {
    less_sequence_is_no_closer(word, sequence[..sequence.size - 1], end)
  }
}

proof fn one_symbol_less_is_no_farther(word: [Char], sequence: [Char]) {
  require word.size > 0
  claim edits_to_start(word[..word.size - 1], sequence) <= edits_to_start(word, sequence)
  decreases sequence.size

  if sequence.size > 0 {
    one_symbol_less_is_no_farther(word, sequence[..sequence.size - 1])
  }
}

pub proof fn less_word_is_no_farther(word: [Char], size: Int, sequence: [Char]) {
  require 0 <= size <= word.size
  claim edits_to_start(word[..size], sequence) <= edits_to_start(word, sequence)
  decreases word.size

  if size < word.size {
    one_symbol_less_is_no_farther(word, sequence)
    less_word_is_no_farther(word[..word.size - 1], size, sequence)
  }
}

pub proof fn each_symbol_adds_at_most_one(word: [Char], size: Int, sequence: [Char]) {
  require 0 <= size <= word.size
  claim edits_to_start(word, sequence) <= edits_to_start(word[..size], sequence) + word.size - size
  decreases word.size

  if size < word.size {
    shorter = word[..word.size - 1]
    each_symbol_adds_at_most_one(shorter, size, sequence)
    less_sequence_is_no_closer(word, sequence, best_end(shorter, sequence))
  }
}

pub proof fn less_word_is_no_more_separate(word: [Char], size: Int, other: [Char]) {
  require 0 <= size <= word.size
  claim separation(word[..size], other) <= separation(word, other)

  less_word_is_no_farther(word, size, other)
  end = best_end(other, word)

  // If the other's closest start runs past the shorter word, that word is as close to a start of
  // it.
  if end <= size {
    less_sequence_is_no_closer(other, word[..size], end)
    prove word[..size][..end] == word[..end]
  } else {
    edits_are_symmetric(other, word[..end])
    less_word_is_no_farther(word[..end], size, other)
    prove word[..end][..size] == word[..size]
  }
}

// A start that's more than `limit` longer than a word is more than `limit` edits from it.
pub proof fn far_symbols_dont_matter(word: [Char], sequence: [Char], end: Int, limit: Int) {
  require 0 <= end <= sequence.size, end == sequence.size or end >= word.size + limit
  claim min(edits_to_start(word, sequence[..end]), limit + 1)
    == min(edits_to_start(word, sequence), limit + 1)
  decreases sequence.size

  if end < sequence.size {
    far_symbols_dont_matter(word, sequence[..sequence.size - 1], end, limit)
  }
}

// No sequence starts with something that's close to two codes which are far apart.
pub proof fn no_sequence_is_near_both(a: [Char], b: [Char], sequence: [Char]) {
  claim separation(a, b) <= edits_to_start(a, sequence) + edits_to_start(b, sequence)

  (a_end, b_end) = (best_end(a, sequence), best_end(b, sequence))
  if a_end <= b_end {
    through_a_start(a, b, sequence[..b_end], a_end)
  } else {
    through_a_start(b, a, sequence[..a_end], b_end)
  }
}

// If b is near a text, then some start of b is as near to each start of that text.
proof fn through_a_start(a: [Char], b: [Char], text: [Char], size: Int) {
  require 0 <= size <= text.size
  claim edits_to_start(a, b) <= edits(a, text[..size]) + edits(b, text)

  edits_are_symmetric(b, text)
  less_word_is_no_farther(text, size, b)  // This picks the start of b, and the rest is a triangle.
  end = best_end(text[..size], b)
  no_detour_is_shorter(a, text[..size], b[..end])
  less_sequence_is_no_closer(a, b, end)
}
