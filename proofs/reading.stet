part of labels

// What a read skips never takes a code out of the radius, or leaves every code farther away than
// this one was.
internal proof fn skipping_loses_nothing(set: CodeSet, id: Size, sequence: Str) {
  require id < set.codes.size

  spec slips = edits_to_start(symbols(set.codes[id]), symbols(sequence))
  spec skipped = set.skipped_in(sequence)
  claim slips > (set.radius() else 0) or set.slips_from(id, sequence, skipped) <= slips
  claim any other in 0..set.codes.size { set.slips_from(other, sequence, skipped) <= slips }

  skipping.skipping_is_no_farther_from_a_start(
    set.unused_gaps,
    set.index.words[id],
    symbols(sequence),
  )
}

// Skipping every gap takes this code no farther away, unless it's already `limit` slips or more.
spec fn CodeSet.skipping_is_harmless(self, id: Int, sequence: Str, limit: Int) -> Bool {
  require 0 <= id < @codes.size

  @slips_from(id, sequence, @unused_gaps) >= min(@slips_from(id, sequence, all_gaps), limit)
}

proof fn no_code_needs_far_gaps(set: CodeSet, sequence: Str) {
  require set.unused_gaps == all_gaps
    or every at, symbol in symbols(sequence) { at >= 2 * set.longest or not all_gaps.skips(symbol) }
  claim set.skipped_in(sequence) == all_gaps

  if set.unused_gaps != all_gaps {
    prove every id, word in set.index.words {
      set.slips_from(id, sequence, set.unused_gaps) == set.slips_from(id, sequence, all_gaps)
    } by {
      skipping.far_gaps_dont_matter(all_gaps, word, symbols(sequence), 2 * set.longest)
      skipping.far_gaps_dont_matter(set.unused_gaps, word, symbols(sequence), 2 * set.longest)
    }
  }
}
