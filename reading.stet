// Reads a code, which may be damaged, from the start of a sequence.

part of labels

pub type Repair = alignment.Repair

pub data Match {
  id: Size,
  code: Text,
  // The fewest steps that turn the start of the sequence into the code, from left to right.
  repairs: List<Repair>,
  // The byte offset at which the rest of the sequence begins. A gap after the code is part of it.
  remainder_start: Size,
  // Other offsets that take as few repairs. A slip near a code's end can leave its end in doubt.
  other_remainder_starts: List<Size>,
}

pub type Reading =
  // One code is closest, and it needs no repairs, or no more than the set's radius.
  | found(Match)
  // One code is closest, but with this much damage the sequence could have come from another.
  | beyond_radius(Match)
  // These codes are equally close, at this many slips each. The ids are in order.
  | ambiguous(ids: List<Size>, slips: Size)
  | no_codes

// Finds the code that takes the fewest slips to turn into a start of the sequence, skipping the
// spaces and hyphens in both. Only the first symbols are looked at, so the sequence can be of any
// length.
pub fn CodeSet.read(self, sequence: Str) -> Reading {
  claim never panics
  claim terminates

  // Damage within the radius always reads as the original.
  claim every id in 0..@codes.size {
    if @radius() is some(radius) and @slips_from(id, sequence) <= radius {
      result is :found(closest) and closest.id == id
    }
  }

  claim match result {
    :found(closest) =>
      @is_only_match(closest, sequence) and closest.repairs.size <= (@radius() else 0)
    :beyond_radius(closest) =>
      @is_only_match(closest, sequence) and closest.repairs.size > (@radius() else 0)
    :ambiguous(ids, slips) => @are_tied(ids, slips, sequence)
    :no_codes => @codes.is_empty()
  }

  claim if result is :found(closest) | :beyond_radius(closest) {
    closest.restores_its_code(sequence) and closest.has_every_end(sequence)
  }

  if @codes.is_empty() { return :no_codes }
  hits = @nearest(sequence)
  Hit { id, slips } = hits[0]

  // So if one code is within the radius, every other is beyond it.
  prove every i in 0..@codes.size {
    every j in 0..i {
      @spacing <= @slips_from(j, sequence) + @slips_from(i, sequence)
    }
  } by {
    lemmas.no_sequence_is_near_both(@index.words[j], @index.words[i], gapless_symbols(sequence))
  }

  if hits.size > 1 {
    return :ambiguous(ids: hits.map(hit => hit.id).sorted(), slips)
  }

  aligned = alignment.align(@index.words[id], sequence, slips)
  closest = Match {
    id,
    code: @codes[id],
    repairs: aligned.repairs,
    remainder_start: aligned.end,
    other_remainder_starts: aligned.other_ends,
  }

  if slips <= (@radius() else 0) { :found(closest) } else { :beyond_radius(closest) }
}

// Most reads have few slips, and a search with a low limit is far quicker, so the limit starts
// at 0.
fn CodeSet.nearest(self, sequence: Str) -> List<Hit> {
  proved require not @codes.is_empty()
  claim not result.is_empty()
  claim every j in 0..result.size {
    every i in 0..j { result[i].id != result[j].id }
  }

  claim every hit in result {
    hit.id < @codes.size and hit.slips == @slips_from(hit.id, sequence) == result[0].slips
  }

  claim every id in 0..@codes.size {
    @slips_from(id, sequence) > result[0].slips or any hit in result { hit.id == id }
  }

  for limit in 0..@longest + 1 {
    invariant every id in 0..@codes.size { @slips_from(id, sequence) >= limit }

    hits = @within(sequence, limit)
    if not hits.is_empty() { return hits }
  }

  panic("a code turns into the empty start by losing all of its symbols")
}

// Returns the codes that take at most this many slips.
fn CodeSet.within(self, sequence: Str, limit: Size) -> List<Hit> {
  claim every j in 0..result.size {
    every i in 0..j { result[i].id != result[j].id }
  }

  claim every hit in result {
    hit.id < @codes.size and hit.slips == @slips_from(hit.id, sequence) <= limit
  }

  claim every id in 0..@codes.size {
    @slips_from(id, sequence) > limit or any hit in result { hit.id == id }
  }

  window = gaps.first_symbols(sequence, @longest + limit)
  prove every id, word in @index.words {
    min(edits_to_start(word, window), limit + 1) == min(@slips_from(id, sequence), limit + 1)
  } by {
    lemmas.far_symbols_dont_matter(word, gapless_symbols(sequence), window.size, limit)
  }

  @index.search(window, :reading, limit, :all)
}

// The fewest slips that turn a code into a start of the sequence, less the gaps in both.
pub spec fn CodeSet.slips_from(self, id: Int, sequence: Str) -> Int {
  require 0 <= id < @codes.size

  edits_to_start(gapless_symbols(@codes[id]), gapless_symbols(sequence))
}

// Every other code is farther from the sequence than this one, which has the fewest repairs.
pub spec fn CodeSet.is_only_match(self, closest: Match, sequence: Str) -> Bool {
  closest.id < @codes.size
    and closest.code == @codes[closest.id]
    and closest.repairs.size == @slips_from(closest.id, sequence)
    and every id in 0..@codes.size {
      id == closest.id or @slips_from(id, sequence) > closest.repairs.size
    }
}

// Apart from the gaps, making the repairs turns the sequence, up to the remainder, into the code.
pub spec fn Match.restores_its_code(self, sequence: Str) -> Bool {
  alignment.after_repairs(sequence, @repairs, 0, @remainder_start) == some(gapless_symbols(@code))
}

// The remainder starts are exactly the places where the code can end with so few repairs. The one
// that's given is preferred to the others, which are in order.
pub spec fn Match.has_every_end(self, sequence: Str) -> Bool {
  alignment.are_best_ends(
    gapless_symbols(@code),
    sequence,
    @remainder_start,
    @other_remainder_starts,
  )
}

// These are several codes, which take exactly this many slips, and all the others take more.
pub spec fn CodeSet.are_tied(self, ids: [Size], slips: Int, sequence: Str) -> Bool {
  ids.size >= 2
    and (every i in 1..ids.size { ids[i - 1] < ids[i] })
    and (every id in ids { id < @codes.size and @slips_from(id, sequence) == slips })
    and every id in 0..@codes.size { ids.has(id) or @slips_from(id, sequence) > slips }
}
