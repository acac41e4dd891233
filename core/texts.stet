// Distances count symbols, and offsets count bytes. These lemmas go from one to the other. None of
// this is compiled.

import ./edits { symbols }

// The bytes of the text that has these symbols.
pub spec fn encoded(word: [Char]) -> [u8] {
  claim word.size <= result.size <= 4 * word.size
  claim result.size == word.sum(symbol => symbol.utf8_size())
  decreases word.size

  if word.size == 0 { return [] }
  encoded(word[..word.size - 1]) + bytes_of(word[word.size - 1])
}

pub spec fn bytes_of(symbol: Char) -> [u8] {
  claim result.size == symbol.utf8_size()

  utf8_of(Int(symbol))
}

pub proof fn encoding_joins(a: [Char], b: [Char]) {
  claim encoded(a + b) == encoded(a) + encoded(b)
  decreases b.size

  if b.size > 0 { encoding_joins(a, b[..b.size - 1]) }
}

pub proof fn a_start_is_encoded_first(word: [Char], count: Int) {
  require 0 <= count <= word.size
  claim encoded(word[..count]).is_prefix_of(encoded(word))

  encoding_joins(word[..count], word[count..])
}

spec fn code_points(word: [Char]) -> [Int] { word.map(symbol => Int(u32(symbol))) }

pub proof fn encoding_is_valid(word: [Char]) {
  claim is_utf8(encoded(word)) and utf8_chars(encoded(word)) == code_points(word)
  decreases word.size

  if word.size > 0 {
    encoding_is_valid(word[..word.size - 1])
    utf8_push(encoded(word[..word.size - 1]), Int(word[word.size - 1]))
  }
}

proof fn symbols_are_code_points(text: Str) { claim code_points(symbols(text)) == utf8_chars(text) }

pub proof fn symbols_decide_the_bytes(text: Str, word: [Char]) {
  require utf8_chars(text) == code_points(word)
  claim text.bytes == encoded(word)

  encoding_is_valid(word)
  utf8_back(encoded(word), text)
}

pub proof fn text_is_its_symbols(text: Str) {
  claim encoded(symbols(text)) == text.bytes

  symbols_are_code_points(text)
  symbols_decide_the_bytes(text, symbols(text))
}

// The byte offset that comes after this many symbols.
pub spec fn offset(word: [Char], count: Int) -> Int {
  require 0 <= count <= word.size

  encoded(word[..count]).size
}

pub proof fn cut_after_symbols(text: Str, count: Int) {
  require 0 <= count <= symbols(text).size

  spec at = offset(symbols(text), count)
  claim text.is_boundary(at) and symbols(text[..at]) == symbols(text)[..count]

  word = symbols(text)
  text_is_its_symbols(text)
  encoding_joins(word[..count], word[count..])
  prove word[..count] + word[count..] == word
  encoding_is_valid(word[count..])
}

pub proof fn a_cut_splits_the_symbols(text: Str, from: Int, at: Int, to: Int) {
  require from <= at <= to
  require text.is_boundary(from), text.is_boundary(at), text.is_boundary(to)
  claim symbols(text[from..to]) == symbols(text[from..at]) + symbols(text[at..to])

  text_is_its_symbols(text[from..at])
  encoding_joins(symbols(text[from..at]), symbols(text[at..to]))
}
