// A letter from A to Z or a to z is in the wrong case if the alphabet lacks it but has its other
// case. It looks like one of the alphabet's symbols, but never matches it.

import ./edits { symbols }

pub fn is_in_wrong_case(alphabet: [Char], symbol: Char) -> Bool {
  claim result == is_wrong(alphabet, symbol)

  (small, capital) = (symbol.lower_ascii(), symbol.upper_ascii())
  is_letter(symbol) and not alphabet.has(symbol) and (alphabet.has(small) or alphabet.has(capital))
}

fn is_letter(symbol: Char) -> Bool { symbol is 'A'..='Z' | 'a'..='z' }

// The id of the first code that has each letter. The wrong case depends on the alphabet, which can
// differ from call to call, and this finds it without going through the codes.
pub type Letters { pub readonly words: ProofOnly<List<List<Char>>>, first_ids: Map<Char, Size> }
  claim every letter, id in @first_ids { id < @words.size and @words[id].has(letter) }
  claim every id, word in @words { are_known(@first_ids, word, id) }

// Each of the word's letters was first seen in the code with this id, or before it.
spec fn are_known(first_ids: Map<Char, Size>, word: [Char], id: Int) -> Bool {
  every symbol in word {
    not is_letter(symbol) or first_ids.get(symbol) is some(first) and first <= id
  }
}

pub fn Letters.new() -> Letters {
  claim result.words.is_empty()

  Letters { words: proof_only([]), first_ids: Map() }
}

pub fn Letters.add(edit self, id: Size, word: [Char]) {
  proved require id == @words.size
  claim @words == old @words + [word]

  for symbol in word {
    if is_letter(symbol) and not @first_ids.has(symbol) { @first_ids[symbol] = id }
  }

  @words = proof_only(@words + [word])
}

// Returns the id of the first code that has a letter in the wrong case.
pub fn Letters.first_wrong(self, alphabet: [Char]) -> Size? {
  claim if result is some(id) { id < @words.size and has_wrong(alphabet, @words[id]) }
  claim every id in 0..(result else @words.size) { not has_wrong(alphabet, @words[id]) }

  var first: Size? = none
  for letter, id in @first_ids {
    invariant every done, its_id in @first_ids {
      _rest.has(done) or not is_wrong(alphabet, done) or first is some(lowest) and lowest <= its_id
    }

    if is_in_wrong_case(alphabet, letter) { first = min(id, first else id) }
  }

  first
}

pub spec fn is_wrong(alphabet: [Char], symbol: Char) -> Bool {
  not alphabet.has(symbol)
    and any other in alphabet { is_capital_of(symbol, other) or is_capital_of(other, symbol) }
}

spec fn is_capital_of(capital: Char, small: Char) -> Bool {
  capital is 'A'..='Z' and Int(capital) - Int('A') == Int(small) - Int('a')
}

pub spec fn has_wrong(alphabet: [Char], word: [Char]) -> Bool {
  any symbol in word { is_wrong(alphabet, symbol) }
}

pub spec fn are_right(alphabet: [Char], texts: [Text]) -> Bool {
  every text in texts { not has_wrong(alphabet, symbols(text)) }
}

// This text has a letter in the wrong case, and none before it has.
pub spec fn is_first_wrong(alphabet: [Char], texts: [Text], at: Int) -> Bool {
  0 <= at < texts.size
    and has_wrong(alphabet, symbols(texts[at]))
    and are_right(alphabet, texts[..at])
}
