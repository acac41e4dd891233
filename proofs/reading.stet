part of labels

// What a read skips never takes a code out of the radius, or leaves every code farther away than
// this one was.
internal proof fn skipping_loses_nothing(set: CodeSet, id: Size, sequence: Str) {
  require id < set.codes.size

  spec slips = edits_to_start(symbols(set.codes[id]), symbols(sequence))
  spec skipped = set.skipped_in(sequence)
  claim slips > (set.radius() else 0) or set.slips_from(id, sequence, skipped) <= slips
  claim any other in 0..set.codes.size { set.slips_from(other, sequence, skipped) <= slips }

  skipping.skipping_is_no_farther_from_a_start(
    set.unused_gaps,
    set.index.words[id],
    symbols(sequence),
  )
}
