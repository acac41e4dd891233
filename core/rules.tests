import ../tests/model { Codes, spelled }

test "the symbols that are allowed in a place are those that leave no run" (runs: Codes) {
  forbidden = runs.map(spelled)
  rules = Rules.new("abé", 4, 1, forbidden)
  for text in model.all_words("abé", 4) {
    if forbidden.any(run => text.contains(run)) { continue }
    word = text.char_list()
    for at in 0..4 {
      expect allowed_at(rules, word, at) == rules.alphabet.filter(symbol => {
        changed = Text.from_chars(word[..at] + [symbol] + word[at + 1..])
        not forbidden.any(run => changed.contains(run))
      })
    }
  }
}
