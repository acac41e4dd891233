// Short codes that stay recognizable after a slip, which is a symbol that's replaced, added or
// lost.

pub module

part audit, extension, reading

import random
import ./core/alignment
import ./core/candidates
import ./core/index { Hit, Index }
import ./core/rules as code_rules
import ./core/slips { Table }

// Codes in the order that they were issued. A code's id is its position, and never changes.
pub type CodeSet {
  pub readonly codes: List<Text>,
  index: Index,
  // The distance of the closest pair. With one code it's that code's length, and with none it's 0.
  spacing: Size,
  // The number of symbols in the longest code.
  longest: Size,
}

// An empty code would match every sequence.
pub data EmptyCode { id: Size }

EmptyCode is Shown {
  fn text(self) -> Text { "issued code {@id} is empty" }
}

// Makes a set of the codes that are already issued, exactly as they are. They may have any lengths
// and symbols, and be as close as they happen to be, which the radius and an audit will show.
pub fn CodeSet.new(issued: [Text] = []) -> CodeSet fails EmptyCode {
  var set = CodeSet { codes: [], index: Index.new(), spacing: 0, longest: 0 }
  for id, code in issued {
    if code.is_empty() { fail EmptyCode { id } }
    set.push(code, clearance: 0)
  }

  set
}

// Returns how many slips any code can have and still be read as itself, whatever follows it. It's
// none if the set is empty, or if one code starts with another, so that even a clean read may be
// ambiguous. Adding codes can lower it.
pub fn CodeSet.radius(self) -> Size? {
  if @spacing == 0 { none } else { (@spacing - 1) / 2 }
}

// Adds a code that's known to be at least `clearance` from all the others.
fn CodeSet.push(edit self, code: Str, clearance: Size) {
  word = code.char_list()
  var spacing = if @codes.is_empty() { word.size } else { @spacing }
  while spacing > clearance {
    [closer] = @index.search(word, :separation, spacing - 1, :first) else break
    spacing = closer.slips
  }

  @spacing = spacing
  @longest = max(@longest, word.size)
  @codes.push(code)
  @index.add(word)
}

// Returns the fewest slips that turn either code into a start of the other. That can be less than
// their edit distance, since whatever follows a code can stand in for the symbols that it lost.
pub fn distance(a: Str, b: Str) -> Size {
  Table.of(a.char_list(), b.char_list()).score(:separation)
}
