// Counts the slips between a word and a query, in a table that has a row for each start of the
// word. Words that start alike have the same first rows, so a search keeps those from one to the
// next.

import ./edits as lemmas { edits, edits_to_start, separation }

// What a table's score counts.
pub type Measure =
  // The fewest slips that turn the word into a start of the query.
  | reading
  // The fewest slips that turn either one into a start of the other.
  | separation

pub spec fn measured(measure: Measure, word: [Char], query: [Char]) -> Int {
  match measure {
    :reading => edits_to_start(word, query)
    :separation => separation(word, query)
  }
}

// A score never falls as the word grows, so a search can drop all the words that start badly.
pub proof fn a_start_scores_no_more(measure: Measure, word: [Char], size: Int, query: [Char]) {
  require 0 <= size <= word.size
  claim measured(measure, word[..size], query) <= measured(measure, word, query)

  lemmas.less_word_is_no_more_separate(word, size, query)
}

// The slips between one start of the word and each start of the query.
type Row {
  cells: List<Size>,
  // The lowest cell.
  word_to_query: Size,
  // The lowest last cell, in this row or any above it.
  query_to_word: Size,
}

spec fn Row.describes(self, word: [Char], query: [Char]) -> Bool {
  @cells.size == query.size + 1
    and (every end in 0..=query.size { @cells[end] == edits(word, query[..end]) })
    and @word_to_query == edits_to_start(word, query)
    and @query_to_word == edits_to_start(query, word)
}

// Rows past `depth` are left over from earlier words, and are only kept for their memory.
pub type Table {
  pub readonly query: List<Char>,
  pub readonly word: ProofOnly<List<Char>>,
  pub readonly depth: Size,
  rows: List<Row>,
}
  claim @depth == @word.size and @depth < @rows.size
  claim every row in @rows { row.cells.size == @query.size + 1 }
  claim every size in 0..=@depth { @rows[size].describes(@word[..size], @query) }

// Returns the table for an empty word.
pub fn Table.new(query: [Char]) -> Table {
  claim result.query == query and result.depth == 0

  cells = List<Size>.filled_by(query.size + 1, end => end)
  top = Row { cells, word_to_query: 0, query_to_word: query.size }
  Table { query, word: proof_only([]), depth: 0, rows: [top] }
}

pub fn Table.of(word: [Char], query: [Char]) -> Table {
  claim result.word == word and result.query == query

  var table = Table.new(query)
  table.rows.reserve(word.size)
  for symbol in word { table.push(symbol) }

  table
}

// Adds a symbol to the end of the word.
pub fn Table.push(edit self, symbol: Char) {
  claim @word == old @word + [symbol] and @query == old @query

  if @depth + 1 == @rows.size { @rows.push(copy @rows[0]) }
  fill_row(@rows[@depth], symbol, @query, edit @rows[@depth + 1], @word)
  @word = proof_only(@word + [symbol])
  @depth += 1
}

// Keeps at most the first `size` symbols of the word.
pub fn Table.truncate(edit self, size: Size) {
  claim @word == (old @word)[..min(old @depth, size)] and @query == old @query

  @depth = min(@depth, size)
  @word = proof_only(@word[..@depth])
}

pub fn Table.score(self, measure: Measure) -> Size {
  claim result == measured(measure, @word, @query)

  row = @rows[@depth]
  match measure {
    :reading => row.word_to_query
    :separation => min(row.word_to_query, row.query_to_word)
  }
}

// Returns the slips between the word's first `size` symbols and the query's first `end`.
pub fn Table.cell(self, size: Size, end: Size) -> Size {
  require size <= @depth, end <= @query.size
  claim result == edits(@word[..size], @query[..end])

  @rows[size].cells[end]
}

// Given a word that starts with the table's, adds the rest of it and returns its score. It stops
// early if the score passes the limit.
pub fn Table.follow(edit self, word: [Char], measure: Measure, limit: Int) -> Size {
  proved require @word.is_prefix_of(word)
  claim @word.is_prefix_of(word) and @query == old @query
  claim result == measured(measure, @word, @query)
  claim result > limit or @word == word

  for at in @depth..word.size {
    invariant @word == word[..at] and @query == old @query

    if @score(measure) > limit { break }
    @push(word[at])
  }

  @score(measure)
}

fn fill_row(above: Row, symbol: Char, query: [Char], edit row: Row, word: ProofOnly<List<Char>>) {
  require above.cells.size == query.size + 1, row.cells.size == query.size + 1
  proved require above.describes(word, query) and word.size < 1 << 56
  claim row.describes(word + [symbol], query)

  spec longer = word + [symbol]
  var cell = above.cells[0] + 1, lowest = cell
  row.cells[0] = cell
  for at, seen in query {
    invariant row.cells.size == query.size + 1 and cell == row.cells[at]
    invariant every end in 0..=at { row.cells[end] == edits(longer, query[..end]) }
    invariant lowest == edits_to_start(longer, query[..at])

    from_above = min(above.cells[at] + Int(symbol != seen), above.cells[at + 1] + 1)
    cell = min(from_above, cell + 1)
    row.cells[at + 1] = cell
    lowest = min(lowest, cell)
  }

  proof lemmas.edits_are_symmetric(longer, query)
  row.word_to_query = lowest
  row.query_to_word = min(above.query_to_word, cell)
}
