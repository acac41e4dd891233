// Finds the words that are near a query.
//
// The words are visited in alphabetical order, which is a walk down a trie: each reuses the rows of
// the start that it shares with the last, and a start that's too far away rules out a whole
// stretch.

import ./slips { Measure, Table }

// A word's id is its position in `words`.
pub type Index {
  pub readonly words: List<List<Char>> = [],
  // The ids, in the words' alphabetical order.
  order: List<Size> = [],
  // For each place in `order`, how many symbols that word starts with in common with the one
  // before.
  in_common: List<Size> = [],
}

pub data Hit { id: Size, slips: Size }

pub type Wanted = first | all

pub fn Index.new() -> Index { Index {} }

pub fn Index.add(edit self, take word: List<Char>) {
  at = @order.partition_point(id => @words[id] <= word)
  if at < @order.size { @in_common[at] = word.common_prefix(@words[@order[at]]).size }
  @in_common.insert(at, if at == 0 { 0 } else { word.common_prefix(@words[@order[at - 1]]).size })
  @order.insert(at, @words.size)
  @words.push(word)
}

// Returns the words that are at most `limit` slips from the query, or just the first that it finds.
pub fn Index.search(
  self,
  query: [Char],
  measure: Measure,
  limit: Int,
  wanted: Wanted,
) -> List<Hit> {
  var table = Table.new(query), hits = List<Hit>(), at: Size = 0
  while at < @order.size {
    id = @order[at]
    table.truncate(@in_common[at])
    slips = table.follow(@words[id], measure, limit)
    at += 1
    if slips <= limit {
      hits.push(Hit { id, slips })
      if wanted is :first { break }
    } else {
      at = @end_of_stretch(at, table.depth)
    }
  }

  hits
}

// Returns the first place, from `start` on, whose word has fewer than `size` symbols in common with
// the one before it.
fn Index.end_of_stretch(self, start: Size, size: Size) -> Size {
  var at = start
  while at < @in_common.size and @in_common[at] >= size { at += 1 }
  at
}
