// What "slip", "close" and "far apart" mean in the claims. None of this is compiled.

part proofs/edits

// The fewest substitutions, insertions and deletions that turn a into b.
pub spec fn edits(a: [Char], b: [Char]) -> Int {
  claim max(a.size - b.size, b.size - a.size) <= result <= max(a.size, b.size)
  decreases a.size + b.size

  if a.size == 0 or b.size == 0 { return a.size + b.size }
  (i, j) = (a.size - 1, b.size - 1)
  paired = edits(a[..i], b[..j]) + if a[i] == b[j] { 0 } else { 1 }
  min(paired, min(edits(a[..i], b), edits(a, b[..j])) + 1)
}

// The fewest edits that turn a word into any start of a sequence.
pub spec fn edits_to_start(word: [Char], sequence: [Char]) -> Int {
  claim max(word.size - sequence.size, 0) <= result <= min(word.size, edits(word, sequence))
  decreases sequence.size

  if sequence.size == 0 { return word.size }
  min(edits(word, sequence), edits_to_start(word, sequence[..sequence.size - 1]))
}

// The distance between two codes.
pub spec fn separation(a: [Char], b: [Char]) -> Int {
  min(edits_to_start(a, b), edits_to_start(b, a))
}

// A text's characters.
pub spec fn symbols(text: Str) -> [Char] { text.chars.remaining() }
