// Makes lists of words to forbid, for the scripts in this folder and in slow/.

pub fn all_of(alphabet: Str, length: Size) -> List<Text> {
  var words: List<Text> = [""]
  for _ in 0..length {
    words = words.flat_map(word => alphabet.char_list().map(symbol => "{word}{symbol}"))
  }

  words
}
