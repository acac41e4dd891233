// A letter from A to Z or a to z is in the wrong case if the alphabet lacks it but has its other
// case. It looks like one of the alphabet's symbols, but never matches it.

import ./edits { symbols }

pub spec fn is_wrong(alphabet: [Char], symbol: Char) -> Bool {
  not alphabet.has(symbol)
    and any other in alphabet { is_capital_of(symbol, other) or is_capital_of(other, symbol) }
}

spec fn is_capital_of(capital: Char, small: Char) -> Bool {
  capital is 'A'..='Z' and Int(capital) - Int('A') == Int(small) - Int('a')
}

pub spec fn has_wrong(alphabet: [Char], text: Str) -> Bool {
  any symbol in symbols(text) { is_wrong(alphabet, symbol) }
}

pub spec fn are_right(alphabet: [Char], texts: [Text]) -> Bool {
  every text in texts { not has_wrong(alphabet, text) }
}

// This text has a letter in the wrong case, and none before it has.
pub spec fn is_first_wrong(alphabet: [Char], texts: [Text], at: Int) -> Bool {
  0 <= at < texts.size and has_wrong(alphabet, texts[at]) and are_right(alphabet, texts[..at])
}
