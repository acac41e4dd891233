// Short codes that stay recognizable after a slip, which is a symbol that's replaced, added or
// lost.

pub module

import ./core/slips { Table }

// Returns the fewest slips that turn either code into a start of the other. That can be less than
// their edit distance, since whatever follows a code can stand in for the symbols that it lost.
pub fn distance(a: Str, b: Str) -> Size {
  Table.of(a.char_list(), b.char_list()).score(:separation)
}
