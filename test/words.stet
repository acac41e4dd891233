// Makes lists of words to forbid, for the scripts in this folder and in slow/.

import random

pub fn all_of(alphabet: Str, length: Size) -> List<Text> {
  var words: List<Text> = [""]
  for _ in 0..length {
    words = words.flat_map(word => alphabet.char_list().map(symbol => "{word}{symbol}"))
  }

  words
}

pub fn drawn_from(alphabet: Str, count: Size, shortest: Size, longest: Size) -> List<Text> {
  symbols = alphabet.char_list()
  var rng = random.new(1), words = List<Text>()
  for _ in 0..count {
    length = rng.between(shortest, longest)
    words.push(Text.from_chars(List.filled_by(length, _ => symbols[rng.below(symbols.size)])))
  }

  words
}
