// Counts the slips between a word and a query, in a table that has a row for each start of the
// word. Words that start alike have the same first rows, so a search keeps those from one to the
// next.

// What a table's score counts.
pub type Measure =
  // The fewest slips that turn the word into a start of the query.
  | reading
  // The fewest slips that turn either one into a start of the other.
  | separation

// The slips between one start of the word and each start of the query.
type Row {
  cells: List<Size>,
  // The lowest cell.
  word_to_query: Size,
  // The lowest last cell, in this row or any above it.
  query_to_word: Size,
}

// Rows past `depth` are left over from earlier words, and are only kept for their memory.
pub type Table { query: List<Char>, rows: List<Row>, pub readonly depth: Size }

// Returns the table for an empty word.
pub fn Table.new(query: [Char]) -> Table {
  cells = List<Size>.filled_by(query.size + 1, end => end)
  Table { query, rows: [Row { cells, word_to_query: 0, query_to_word: query.size }], depth: 0 }
}

pub fn Table.of(word: [Char], query: [Char]) -> Table {
  var table = Table.new(query)
  for symbol in word { table.push(symbol) }
  table
}

// Adds a symbol to the end of the word.
pub fn Table.push(edit self, symbol: Char) {
  if @depth + 1 == @rows.size { @rows.push(copy @rows[0]) }
  fill_row(@rows[@depth], symbol, @query, edit @rows[@depth + 1])
  @depth += 1
}

// Keeps at most the first `size` symbols of the word.
pub fn Table.truncate(edit self, size: Size) { @depth = min(@depth, size) }

// A score never falls as the word grows, so a search can drop all the words that start badly.
pub fn Table.score(self, measure: Measure) -> Size {
  row = @rows[@depth]
  match measure {
    :reading => row.word_to_query
    :separation => min(row.word_to_query, row.query_to_word)
  }
}

// Returns the slips between the word's first `size` symbols and the query's first `end`.
pub fn Table.cell(self, size: Size, end: Size) -> Size {
  require size <= @depth

  @rows[size].cells[end]
}

// Given a word that starts with the table's, adds the rest of it and returns its score. It stops
// early if the score passes the limit.
pub fn Table.follow(edit self, word: [Char], measure: Measure, limit: Int) -> Size {
  while @depth < word.size and @score(measure) <= limit { @push(word[@depth]) }
  @score(measure)
}

fn fill_row(above: Row, symbol: Char, query: [Char], edit row: Row) {
  require above.cells.size == query.size + 1, row.cells.size == query.size + 1

  var cell = above.cells[0] + 1, lowest = cell
  row.cells[0] = cell
  for at, seen in query {
    from_above = min(above.cells[at] + Int(symbol != seen), above.cells[at + 1] + 1)
    cell = min(from_above, cell + 1)
    row.cells[at + 1] = cell
    lowest = min(lowest, cell)
  }

  row.word_to_query = lowest
  row.query_to_word = min(above.query_to_word, cell)
}
