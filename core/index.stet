// Finds the words that are near a query.
//
// The words are visited in alphabetical order, which is a walk down a trie: each reuses the rows of
// the start that it shares with the last, and a start that's too far away rules out a whole
// stretch.

import ./slips { Measure, Table, a_start_scores_no_more, measured }

// A word's id is its position in `words`.
pub type Index {
  pub readonly words: List<List<Char>> = [],
  // No word has fewer symbols than this.
  pub readonly shortest: Size = 1 << 56,
  // The ids, in the words' alphabetical order.
  order: List<Size> = [],
  // For each place in `order`, how many symbols that word starts with in common with the one
  // before.
  in_common: List<Size> = [],
}
  claim every word in @words { word.size >= @shortest }
  claim @order.size == @words.size and @in_common.size == @words.size
  claim every id in @order { id < @words.size }
  claim every id in 0..@words.size { @order.has(id) }
  claim every j in 0..@order.size {
    every i in 0..j { @order[i] != @order[j] }
  }
  claim every at in 1..@order.size {
    start_alike(@words[@order[at - 1]], @words[@order[at]], @in_common[at])
  }

spec fn start_alike(a: [Char], b: [Char], size: Int) -> Bool {
  0 <= size <= min(a.size, b.size) and a[..size] == b[..size]
}

pub data Hit { id: Size, slips: Size }

pub type Wanted = first | all

pub fn Index.new() -> Index {
  claim result.words.is_empty()

  Index {}
}

pub fn Index.add(edit self, take word: List<Char>) {
  claim @words == old @words + [old word]

  at = @order.partition_point(id => @words[id] <= word)
  if at < @order.size { @in_common[at] = word.common_prefix(@words[@order[at]]).size }
  @in_common.insert(at, if at == 0 { 0 } else { word.common_prefix(@words[@order[at - 1]]).size })
  @order.insert(at, @words.size)
  @shortest = min(@shortest, word.size)
  @words.push(word)
}

// Returns the words that are at most `limit` slips from the query, or just the first that it finds.
pub fn Index.search(
  self,
  query: [Char],
  measure: Measure,
  limit: Int,
  wanted: Wanted,
) -> List<Hit> {
  claim every hit in result {
    hit.id < @words.size and hit.slips == measured(measure, @words[hit.id], query) <= limit
  }

  claim every j in 0..result.size {
    every i in 0..j { result[i].id != result[j].id }
  }

  claim if wanted is :first { result.size <= 1 }
  claim if wanted is :all or result.is_empty() {
    every id, word in @words {
      measured(measure, word, query) > limit or any hit in result { hit.id == id }
    }
  }

  var table = Table.new(query), hits = List<Hit>(), at: Size = 0
  while at < @order.size {
    invariant if at == 0 {
      table.depth == 0
    } else {
      table.word.is_prefix_of(@words[@order[at - 1]])
    }

    invariant every hit in hits {
      every later in at..@order.size { hit.id != @order[later] }
    }

    invariant every done in 0..at {
      measured(measure, @words[@order[done]], query) > limit
        or any hit in hits { hit.id == @order[done] }
    }

    id = @order[at]
    table.truncate(@in_common[at])
    slips = table.follow(@words[id], measure, limit)
    at += 1
    if slips <= limit {
      hits.push(Hit { id, slips })
      if wanted is :first { break }
    } else {
      spec from = at - 1
      at = @end_of_stretch(at, table.depth)

      // Each word in the stretch starts with the table's word, which is already too far away.
      prove every place in from..at { measured(measure, @words[@order[place]], query) > limit } by {
        a_start_scores_no_more(measure, @words[@order[place]], table.depth, query)
      }
    }
  }

  hits
}

// Returns the first place, from `start` on, whose word has fewer than `size` symbols in common with
// the one before it.
fn Index.end_of_stretch(self, start: Size, size: Size) -> Size {
  proved require 1 <= start <= @order.size and size <= @words[@order[start - 1]].size
  claim start <= result <= @order.size
  claim every place in start - 1..result {
    start_alike(@words[@order[start - 1]], @words[@order[place]], size)
  }

  var at = start
  while at < @in_common.size and @in_common[at] >= size { at += 1 }

  at
}
