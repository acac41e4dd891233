// Makes words to forbid, issue or type, for the tests and the scripts.

import random

pub fn all_of(alphabet: Str, length: Size) -> List<Text> {
  var words: List<Text> = [""]
  for _ in 0..length {
    words = words.flat_map(word => alphabet.char_list().map(symbol => "{word}{symbol}"))
  }

  words
}

pub fn drawn_from(alphabet: Str, count: Size, shortest: Size, longest: Size) -> List<Text> {
  symbols = alphabet.char_list()
  var rng = random.new(1), words = List<Text>()
  for _ in 0..count {
    length = rng.between(shortest, longest)
    words.push(Text.from_chars(List.filled_by(length, _ => symbols[rng.below(symbols.size)])))
  }

  words
}

// Puts this many gaps anywhere in the code, or at its ends.
pub fn with_gaps(code: Str, count: Size, edit rng: random.Rng) -> Text {
  var word = code.char_list()
  for _ in 0..count {
    word.insert(rng.below(word.size + 1), if rng.chance(0.5) { '-' } else { ' ' })
  }

  Text.from_chars(word)
}
