// Finds the codes in a set that are easiest to confuse.

part of labels

// Two codes by their ids, the earlier one first.
pub data Pair { first: Size, second: Size, distance: Size }

// Returns every pair that's as close as any, in order of their ids.
pub fn CodeSet.closest_pairs(self) -> List<Pair> { @pairs_within(@spacing) }

// Returns every pair that's at most this far apart, closest first and then in order of their ids.
pub fn CodeSet.pairs_within(self, limit: Size) -> List<Pair> {
  var pairs = List<Pair>(), earlier = Index.new()
  for second, word in @index.words {
    for hit in earlier.search(word, :separation, limit, :all) {
      pairs.push(Pair { first: hit.id, second, distance: hit.slips })
    }

    earlier.add(word)
  }

  pairs.sorted_by(pair => (pair.distance, pair.first, pair.second))
}
