// Short codes that stay recognizable after a slip, which is a symbol that's replaced, added or
// lost.

pub module

must not panic
must terminate
must be proved

part audit, extension, reading, proofs/extension

import random
import ./core/alignment
import ./core/allowance { Allowance }
import ./core/casing { Letters }
import ./core/drawing
import ./core/edits as lemmas { edits, edits_to_start, separation, symbols }
import ./core/gaps { gapless_symbols }
import ./core/index { Hit, Index }
import ./core/order { place, word_count }
import ./core/quotas
import ./core/rules as code_rules
import ./core/slips { Table }
import ./core/sweeping { Sweep }

// Codes in the order that they were issued. A code's id is its position, and never changes.
pub type CodeSet {
  pub readonly codes: List<Text>,
  // The codes without their gaps, which is how they're measured and read.
  index: Index,
  // The first code that has each letter, for finding the wrong case. It takes the codes as they're
  // written, as the claims about case do. A gap isn't a letter, so it plays no part here.
  letters: Letters,
  // The distance of the closest pair, which leaves gaps out. With one code it's that code's length,
  // less its gaps, and with none it's 0.
  spacing: Size,
  // The number of symbols in the longest code, less its gaps.
  longest: Size,
}
  // A code that's been issued is never changed, dropped or moved.
  claim every method { (old @codes).is_prefix_of(@codes) }
  claim @index.words.size == @codes.size
  claim every id, word in @index.words { word == gapless_symbols(@codes[id]) }
  claim every word in @index.words { max(@spacing, 1) <= word.size <= @longest }
  claim is_spacing(@index.words, @spacing)
  claim @letters.words.size == @codes.size
  claim every id, word in @letters.words { word == symbols(@codes[id]) }

// No pair is closer than this, and one is exactly this close.
spec fn is_spacing(words: [List<Char>], spacing: Int) -> Bool {
  if words.size == 0 { return spacing == 0 }
  if words.size == 1 { return spacing == words[0].size }
  (every j in 0..words.size {
    every i in 0..j { separation(words[i], words[j]) >= spacing }
  })
    and any j in 0..words.size {
      any i in 0..j { separation(words[i], words[j]) == spacing }
    }
}

// The distance between two texts, for claims.
pub spec fn apart(a: Str, b: Str) -> Int { separation(gapless_symbols(a), gapless_symbols(b)) }

// A code that's empty, or nothing but gaps, would match every sequence.
pub data EmptyCode { id: Size }

EmptyCode is Shown {
  fn text(self) -> Text { "issued code {@id} is empty" }
}

// Makes a set of the codes that are already issued, exactly as they are. They may have any lengths
// and symbols, and be as close as they happen to be, which the radius and an audit will show.
pub fn CodeSet.new(issued: [Text] = []) -> CodeSet fails EmptyCode {
  claim fails == any code in issued { gapless_symbols(code).is_empty() }
  claim if succeeds { result.codes == issued }

  var set = CodeSet {
    codes: [],
    index: Index.new(),
    letters: Letters.new(),
    spacing: 0,
    longest: 0,
  }

  for id, code in issued {
    if gaps.gapless_char_list(code).is_empty() { fail EmptyCode { id } }
    set.push(code, clearance: 0)
  }

  set
}

// Returns how many slips any code can have and still be read as itself, whatever follows it. It's
// none if the set is empty, or if one code starts with another, so that even a clean read may be
// ambiguous. Adding codes can lower it.
pub fn CodeSet.radius(self) -> Size? {
  // It's the most slips that are less than half the distance of the closest pair.
  claim match result {
    some(slips) => 2 * slips < @spacing <= 2 * slips + 2
    none => @spacing == 0
  }

  if @spacing == 0 { none } else { (@spacing - 1) / 2 }
}

// Adds a code that's known to be at least `clearance` from all the others.
fn CodeSet.push(edit self, code: Str, clearance: Size) {
  proved require gapless_symbols(code).size >= 1
  proved require every other in @codes { apart(other, code) >= clearance }
  claim @codes == old @codes + [code]

  word = gaps.gapless_char_list(code)
  var spacing = if @codes.is_empty() { word.size } else { @spacing }
  while spacing > clearance {
    invariant spacing <= if @codes.is_empty() { word.size } else { @spacing }
    invariant spacing == (if @codes.is_empty() { word.size } else { @spacing })
      or any other in @index.words { separation(other, word) == spacing }
    decreases spacing

    [closer] = @index.search(word, :separation, spacing - 1, :first) else break
    spacing = closer.slips
  }

  prove every other in @index.words { separation(other, word) >= spacing }
  @spacing = spacing
  @longest = max(@longest, word.size)
  @letters.add(@codes.size, code.char_list())
  @codes.push(code)
  @index.add(word)
}

// Returns the fewest slips that turn either code into a start of the other, with their spaces and
// hyphens skipped. That can be less than their edit distance, since whatever follows a code can
// stand in for the symbols that it lost.
pub fn distance(a: Str, b: Str) -> Size {
  claim result == apart(a, b)

  Table.of(gaps.gapless_char_list(a), gaps.gapless_char_list(b)).score(:separation)
}
