// Finds the codes in a set that miss some rules, or are easiest to confuse.

part of labels

// A code that misses some rules, and the reason that `add` would refuse it for.
pub data Misfit { id: Size, reason: Refusal }

// Returns every code that misses the rules' length, symbols, runs or quotas, in order of their ids.
// Distance plays no part, and a code in the wrong case is listed for its own first fault.
pub fn CodeSet.misfits(self, rules: Rules) -> List<Misfit> {
  claim every id, code in @codes {
    code_rules.is_well_spelled(rules, code) != any misfit in result { misfit.id == id }
  }

  claim every misfit in result {
    misfit.id < @codes.size and code_rules.is_misspelling(misfit.reason, rules, @codes[misfit.id])
  }

  claim every j in 0..result.size {
    every i in 0..j { result[i].id < result[j].id }
  }

  var misfits = List<Misfit>()
  for id, code in @codes {
    code_rules.check_spelling(rules, code) catch reason { misfits.push(Misfit { id, reason }) }
  }

  misfits
}

// Two codes by their ids, the earlier one first.
pub data Pair { first: Size, second: Size, distance: Size }

// Returns every pair that's as close as any, in order of their ids.
pub fn CodeSet.closest_pairs(self) -> List<Pair> {
  claim result.is_empty() == (@codes.size < 2)
  claim every closest in result { @lists_pairs(result, closest.distance) }
  claim are_in_order(result)
  claim every a in result {
    every b in result { a.distance == b.distance }
  }

  @pairs_within(@spacing)
}

// Returns every pair that's at most this far apart, closest first and then in order of their ids.
pub fn CodeSet.pairs_within(self, limit: Size) -> List<Pair> {
  claim @lists_pairs(result, limit)
  claim are_in_order(result)

  var pairs = List<Pair>(), earlier = Index.new()
  for second, word in @index.words {
    invariant earlier.words == @index.words[..second]
    invariant every pair in pairs { @is_pair(pair, limit) }
    invariant every j in 0..second { @has_pairs_up_to(pairs, j, limit) }

    // Each pass only adds pairs that end in `second`, so none repeats an earlier pass's.
    invariant has_no_repeats(pairs) and every pair in pairs { pair.second < second }

    hits = earlier.search(word, :separation, limit, :all)
    for at, hit in hits {
      invariant every j in 0..second { @has_pairs_up_to(pairs, j, limit) }
      invariant every done in hits[..at] { has_pair(pairs, done.id, second) }

      // A search gives no id twice, so no later hit repeats a pair from this pass.
      invariant every pair in pairs {
        pair.second < second
          or pair.second == second and every later in hits[at..] { later.id != pair.first }
      }

      pairs.push(Pair { first: hit.id, second, distance: hit.slips })
    }

    earlier.add(word)
  }

  pairs.sorted_by(pair => (pair.distance, pair.first, pair.second))
}

// These are all the pairs within the limit and no others, each with its true distance.
pub spec fn CodeSet.lists_pairs(self, pairs: [Pair], limit: Int) -> Bool {
  (every pair in pairs { @is_pair(pair, limit) })
    and every second in 0..@codes.size { @has_pairs_up_to(pairs, second, limit) }
}

// The closest come first, and then the lowest ids. No two are about the same codes.
pub spec fn are_in_order(pairs: [Pair]) -> Bool {
  has_no_repeats(pairs) and every j in 0..pairs.size {
    every i in 0..j { comes_before(pairs[i], pairs[j]) }
  }
}

spec fn comes_before(a: Pair, b: Pair) -> Bool {
  if a.distance != b.distance { return a.distance < b.distance }
  if a.first != b.first { a.first < b.first } else { a.second < b.second }
}

spec fn has_no_repeats(pairs: [Pair]) -> Bool {
  every j in 0..pairs.size {
    every i in 0..j {
      pairs[i].first != pairs[j].first or pairs[i].second != pairs[j].second
    }
  }
}

spec fn CodeSet.is_pair(self, pair: Pair, limit: Int) -> Bool {
  pair.first < pair.second < @codes.size
    and pair.distance == apart(@codes[pair.first], @codes[pair.second]) <= limit
}

spec fn CodeSet.has_pairs_up_to(self, pairs: [Pair], second: Int, limit: Int) -> Bool {
  require 0 <= second < @codes.size

  every first in 0..second {
    apart(@codes[first], @codes[second]) > limit or has_pair(pairs, first, second)
  }
}

spec fn has_pair(pairs: [Pair], first: Int, second: Int) -> Bool {
  any pair in pairs { pair.first == first and pair.second == second }
}
