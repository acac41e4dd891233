// Distances count symbols, and offsets count bytes. These lemmas go from one to the other. None of
// this is compiled.

import ./edits { symbols }

// The bytes of the text that has these symbols.
pub spec fn encoded(word: [Char]) -> [u8] {
  claim word.size <= result.size <= 4 * word.size
  claim result.size == word.sum(symbol => symbol.utf8_size())
  decreases word.size

  if word.size == 0 { return [] }
  encoded(word[..word.size - 1]) + bytes_of(word[word.size - 1])
}

pub spec fn bytes_of(symbol: Char) -> [u8] {
  claim result.size == symbol.utf8_size()

  utf8_of(Int(symbol))
}

pub proof fn encoding_joins(a: [Char], b: [Char]) {
  claim encoded(a + b) == encoded(a) + encoded(b)
  decreases b.size

  if b.size > 0 { encoding_joins(a, b[..b.size - 1]) }
}

pub proof fn first_symbol_is_first(word: [Char]) {
  require word.size > 0
  claim encoded(word) == bytes_of(word[0]) + encoded(word[1..])

  encoding_joins([word[0]], word[1..])
  prove [word[0]] + word[1..] == word
}

spec fn code_points(word: [Char]) -> [Int] { word.map(symbol => Int(u32(symbol))) }

pub proof fn encoding_is_valid(word: [Char]) {
  claim is_utf8(encoded(word)) and utf8_chars(encoded(word)) == code_points(word)
  decreases word.size

  if word.size > 0 {
    encoding_is_valid(word[..word.size - 1])
    utf8_push(encoded(word[..word.size - 1]), Int(word[word.size - 1]))
  }
}

proof fn symbols_are_code_points(text: Str) { claim code_points(symbols(text)) == utf8_chars(text) }

pub proof fn text_is_its_symbols(text: Str) {
  claim encoded(symbols(text)) == text.bytes

  symbols_are_code_points(text)
  encoding_is_valid(symbols(text))
  utf8_back(encoded(symbols(text)), text)
}

pub proof fn symbols_are_as_encoded(text: Str, word: [Char]) {
  require text.bytes == encoded(word)
  claim symbols(text) == word

  symbols_are_code_points(text)
  encoding_is_valid(word)
  prove every i in 0..word.size { code_points(symbols(text))[i] == code_points(word)[i] }
}

// The byte offset that comes after this many symbols.
pub spec fn offset(word: [Char], count: Int) -> Int {
  require 0 <= count <= word.size

  encoded(word[..count]).size
}

pub proof fn symbol_is_at_its_offset(word: [Char], at: Int) {
  require 0 <= at < word.size
  claim offset(word, at + 1) == offset(word, at) + bytes_of(word[at]).size <= encoded(word).size
  claim encoded(word)[offset(word, at)..offset(word, at + 1)] == bytes_of(word[at])

  encoding_joins(word[..at + 1], word[at + 1..])
  prove word[..at + 1] + word[at + 1..] == word
}
