// A slow, plain version of the package, which calls none of its code.

import labels { Quota, Stretch }
import random

// With so few symbols, generated words are often close. One of them takes two bytes.
pub table Symbol | char: Char {
  a              | 'a'
  b              | 'b'
  e              | 'é'
}

pub type Word = List<Symbol> where it.size <= 9
pub type Code = List<Symbol> where 1 <= it.size <= 7
pub type Codes = List<Code> where it.size <= 10

pub fn spelled(word: [Symbol]) -> Text { Text.from_chars(word.map(symbol => symbol.char)) }

// The same symbols, and both gaps.
pub table Key | char: Char {
  a           | 'a'
  b           | 'b'
  e           | 'é'
  space       | ' '
  hyphen      | '-'
}

pub type Keys = List<Key> where it.size <= 14

pub fn typed(keys: [Key]) -> Text { Text.from_chars(keys.map(key => key.char)) }

// Returns every word of this length, in alphabetical order.
pub fn all_words(alphabet: Str, length: Size) -> List<Text> {
  var words: List<Text> = [""]
  for _ in 0..length {
    words = words.flat_map(word => alphabet.char_list().map(symbol => "{word}{symbol}"))
  }

  words
}

// Returns every start of a text, from the empty one to the whole.
pub fn starts(text: Str) -> List<Text> {
  symbols = text.char_list()
  List.filled_by(symbols.size + 1, size => Text.from_chars(symbols[..size]))
}

// Returns all that a code can turn into with at most this many slips, by making them.
pub fn damaged(code: Str, alphabet: Str, slips: Size) -> Set<Text> {
  var texts = Set<Text>()
  texts.add(code)
  for _ in 0..slips {
    for text in texts.keys() { texts.extend(after_one_slip(text, alphabet)) }
  }

  texts
}

pub fn after_one_slip(text: Str, alphabet: Str) -> List<Text> {
  var texts = List<Text>()
  for before in starts(text) {
    rest = text[before.size..]
    for symbol in alphabet.chars { texts.push("{before}{symbol}{rest}") }
    first = rest.char_list().first() else continue
    after = rest[first.utf8_size()..]
    texts.push("{before}{after}")
    for symbol in alphabet.chars { texts.push("{before}{symbol}{after}") }
  }

  texts
}

// The textbook algorithm, worked from the ends of the texts.
pub fn edit_distance(from: Str, to: Str) -> Int {
  (a, b) = (from.char_list(), to.char_list())
  var rest = List.filled(a.size + 1, List.filled(b.size + 1, 0))
  for i in reverse 0..=a.size {
    for j in reverse 0..=b.size {
      rest[i][j] = if i == a.size or j == b.size {
        a.size - i + b.size - j
      } else if a[i] == b[j] {
        rest[i + 1][j + 1]
      } else {
        1 + min(rest[i + 1][j + 1], min(rest[i + 1][j], rest[i][j + 1]))
      }
    }
  }

  rest[0][0]
}

pub fn slips_to_a_start(code: Str, sequence: Str) -> Int {
  plain = without_gaps(code)
  slips = starts(without_gaps(sequence)).map(start => edit_distance(plain, start))
  slips.min() else panic("no starts")
}

const gaps = " -"

pub fn without_gaps(text: Str) -> Text {
  Text.from_chars(text.char_list().filter(symbol => not gaps.contains("{symbol}")))
}

// Returns the starts of a text that are empty, or end with a symbol that isn't a gap.
pub fn cuts(text: Str) -> List<Text> {
  starts(text).filter(start => not gaps.bytes.any(gap => start.bytes.last() == gap))
}

// Returns where the code is taken to end, and the other ends that need as few slips, as byte
// offsets.
pub fn ends(issued: Str, sequence: Str) -> (Size, List<Size>) {
  code = without_gaps(issued)
  fewest = slips_to_a_start(code, sequence)
  tied = cuts(sequence).filter(start => edit_distance(code, without_gaps(start)) == fewest)
  chosen = tied.sorted_by(start => {
    ((without_gaps(start).char_count() - code.char_count()).abs(), start.size)
  })[0]

  (chosen.size, tied.filter(start => start != chosen).map(start => start.size))
}

pub fn distance(a: Str, b: Str) -> Int { min(slips_to_a_start(a, b), slips_to_a_start(b, a)) }

// Returns the position of the first text with a letter that the alphabet only has in the other
// case.
pub fn first_in_wrong_case(alphabet: Str, texts: [Text]) -> Size? {
  (capitals, smalls) = ("ABCDEFGHIJKLMNOPQRSTUVWXYZ", "abcdefghijklmnopqrstuvwxyz")
  var wrong = List<u8>()
  for at in 0..26 {
    if alphabet.has(capitals[at]) and not alphabet.has(smalls[at]) { wrong.push(smalls[at]) }
    if alphabet.has(smalls[at]) and not alphabet.has(capitals[at]) { wrong.push(capitals[at]) }
  }

  texts.find_where(text => text.bytes.any(byte => wrong.has(byte)))
}

pub fn count_for(quota: Quota, code: Str) -> Size {
  word = code.char_list()
  part = if quota.stretch is some(stretch) {
    word[stretch.first..stretch.last + 1]
  } else {
    word[..]
  }

  part.count(symbol => quota.group.contains("{symbol}"))
}

pub fn meets(quota: Quota, code: Str) -> Bool {
  quota.least <= count_for(quota, code) <= quota.most
}

// Returns one to three quotas that have no fault. A group may repeat a symbol, or have them all.
pub fn some_quotas(alphabet: Str, length: Size, edit rng: random.Rng) -> List<Quota> {
  symbols = alphabet.char_list()
  var quotas = List<Quota>()
  for _ in 0..rng.between(1, 3) {
    group = List.filled_by(rng.between(1, symbols.size + 1), _ => symbols[rng.below(symbols.size)])
    first = rng.below(length)
    last = rng.between(first, length - 1)
    stretch: Stretch? = if rng.chance(0.5) { Stretch { first, last } } else { none }
    least = rng.between(0, if stretch is none { length } else { last - first + 1 })
    quotas.push(Quota { group: Text.from_chars(group), least, most: least + rng.below(3), stretch })
  }

  quotas
}

pub data Constraints {
  alphabet: Text,
  length: Size,
  distance: Size,
  forbidden: List<Text>,
  quotas: List<Quota> = [],
}

pub fn Constraints.allow(self, candidate: Str, codes: [Text]) -> Bool {
  candidate.char_count() == @length
    and candidate.char_list().all(symbol => @alphabet.contains("{symbol}"))
    and not @forbidden.any(run => candidate.contains(run))
    and @quotas.all(quota => meets(quota, candidate))
    and codes.all(code => distance(code, candidate) >= @distance)
}

// Goes through every word in order, and returns up to `count` that can join the codes in turn.
pub fn Constraints.pack(self, codes: [Text], count: Size) -> List<Text> {
  var added = List<Text>()
  for word in all_words(@alphabet, @length) {
    if added.size < count and @allow(word, codes) and @allow(word, added) { added.push(word) }
  }

  added
}

// No word that starts like this could join, whatever the rest of it is. The worst that the rest can
// be for a code is a symbol that it doesn't have, and no test has a code with a "?".
fn Constraints.rule_out(self, start: Str, codes: [Text]) -> Bool {
  farthest = start + "?".repeat(@length - start.char_count())
  rests = all_words(@alphabet, @length - start.char_count())
  @forbidden.any(run => start.contains(run))
    or @quotas.any(quota => not rests.any(rest => meets(quota, start + rest)))
    or codes.any(code => distance(code, farthest) < @distance)
}

// Like `pack`, but it stops once it has refused more than `max_refusals` starts. All the words with
// a start that's ruled out are one refusal. It also returns whether it got to the end.
pub fn Constraints.pack_within(
  self,
  codes: [Text],
  count: Size,
  max_refusals: Size,
) -> (List<Text>, Bool) {
  var added = List<Text>(), refused = List<Text>()
  for word in all_words(@alphabet, @length) {
    if refused.any(start => word.starts_with(start)) { continue }
    if added.size == count or refused.size > max_refusals { return (added, false) }
    match starts(word).first_where(start => @rule_out(start, codes + added)) {
      some(start) => refused.push(start)
      none => added.push(word)
    }
  }

  (added, refused.size <= max_refusals)
}

test "the edit distance is the number of slips that it takes" {
  slips = each(0..=2)
  for code in all_words("ab", 3) {
    reached = damaged(code, "ab", slips)
    for length in 0..=6 {
      for text in all_words("ab", length) {
        expect reached.has(text) == (edit_distance(code, text) <= slips)
      }
    }
  }
}
