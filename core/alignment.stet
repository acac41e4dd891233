// Lines a code up with the start of a sequence, to find where it ends and what happened to it.

// labels.stet asks this too, but `stet add` only rules out this file's guards if it's said here.
must not panic

part proofs/alignment

import ./edits as lemmas { edits, edits_to_start, symbols }
import ./gaps { gapless_symbols }
import ./slips { Table }

// One step from what was read to the code. `at` is a byte offset in the sequence as it was read.
pub type Repair =
  | replace(at: Size, found: Char, expected: Char)
  | remove(at: Size, found: Char)
  | insert(at: Size, expected: Char)

Repair is Shown {
  fn text(self) -> Text {
    match self {
      :replace(at, found, expected) => "replace {found} with {expected} at {at}"
      :remove(at, found) => "remove {found} at {at}"
      :insert(at, expected) => "insert {expected} at {at}"
    }
  }
}

// The symbols from the byte offset `from` to `to`, less the gaps, after the repairs are made. It's
// none if a repair is out of order, names a gap or a symbol that isn't at its offset, or inserts
// straight after a gap.
pub spec fn after_repairs(sequence: Str, repairs: [Repair], from: Int, to: Int) -> [Char]? {
  decreases repairs.size

  if not (sequence.is_boundary(from) and sequence.is_boundary(to) and from <= to) { return none }
  first = repairs.first() else return gapless_symbols(sequence[from..to])
  (at, next, found, expected) = change(first)
  if not (from <= at and sequence.is_boundary(at) and gaps.is_end(sequence, next)) { return none }
  if symbols(sequence[at..next]) != found { return none }
  rest = try after_repairs(sequence, repairs[1..], next, to)
  gapless_symbols(sequence[from..at]) + expected + rest
}

// The offsets where a repair starts and stops, the symbols that it takes out, and those that it
// puts in.
spec fn change(repair: Repair) -> (Int, Int, [Char], [Char]) {
  match repair {
    :replace(at, found, expected) => (at, at + found.utf8_size(), [found], [expected])
    :remove(at, found) => (at, at + found.utf8_size(), [found], [])
    :insert(at, expected) => (at, at, [], [expected])
  }
}

// The repairs lead to `end`, and as few would lead to each of `other_ends`. Those are byte offsets.
pub data Alignment { repairs: List<Repair>, end: Size, other_ends: List<Size> }

// These are all the best ends. The first is preferred to the others, which are in order.
pub spec fn are_best_ends(code: [Char], sequence: Str, end: Int, others: [Size]) -> Bool {
  is_best_end(code, sequence, end)
    and (every other in others {
      is_best_end(code, sequence, other)
        and is_preferred(
          gapless_symbols(sequence[..end]).size,
          gapless_symbols(sequence[..other]).size,
          code.size,
        )
    })
    and (every i in 1..others.size { others[i - 1] < others[i] })
    and every at in 0..=sequence.size {
      not is_best_end(code, sequence, at) or at == end or others.has(at)
    }
}

// This byte offset ends a start of the sequence that's as close to the code as any.
pub spec fn is_best_end(code: [Char], sequence: Str, at: Int) -> Bool {
  gaps.is_end(sequence, at)
    and edits(code, gapless_symbols(sequence[..at]))
      == edits_to_start(code, gapless_symbols(sequence))
}

// The first end is nearer the code's length, or it's as near and earlier. All three count symbols.
pub spec fn is_preferred(end: Int, other: Int, length: Int) -> Bool {
  (miss, other_miss) = (max(end - length, length - end), max(other - length, length - other))
  miss < other_miss or miss == other_miss and end < other
}

// Of the ends that take the fewest repairs, this picks the nearest to the code's length, and the
// earlier of two. So a wrong last symbol is taken to be replaced, and not lost.
// `slips` is how many the code is known to take, which limits how far its end can be.
pub fn align(code: [Char], sequence: Str, slips: Size) -> Alignment {
  proved require slips == edits_to_start(code, gapless_symbols(sequence))
  claim result.repairs.size == slips
  claim after_repairs(sequence, result.repairs, 0, result.end) == some(code)
  claim are_best_ends(code, sequence, result.end, result.other_ends)

  window = gaps.first_symbols(sequence, code.size + slips)
  proof lemmas.far_symbols_dont_matter(code, gapless_symbols(sequence), window.size, slips)
  offsets = gaps.ends(sequence, window)
  table = Table.of(code, window)
  fewest = table.score(:reading)
  spec witness = lemmas.best_end(code, window)
  var ends = List<Size>()
  for end in 0..window.size + 1 {
    invariant end <= witness or not ends.is_empty()
    invariant every tied in ends { tied < end and edits(code, window[..tied]) == fewest }
    invariant every count in 0..end { edits(code, window[..count]) != fewest or ends.has(count) }
    invariant every j in 0..ends.size {
      every i in 0..j { ends[i] < ends[j] }
    }

    if table.cell(code.size, end) == fewest { ends.push(end) }
  }

  best = ends.min_by(end => (end - code.size).abs()) else panic("the score is one of the cells")
  others = ends.filter(end => end != best)
  other_ends = others.map(end => offsets[end])
  prove every end in ends { end == best or others.has(end) }
  proof ends_hold_in_bytes(code, sequence, window, offsets, best, others, other_ends)
  repairs = trace_repairs(table, code, window[..best], offsets, proof_only(sequence))
  Alignment { repairs, end: offsets[best], other_ends }
}

// Walks back through the table, from the whole of the code and of `seen` to none of either. The
// first j symbols of `seen` end at `offsets[j]` in the sequence.
fn trace_repairs(
  table: Table,
  code: [Char],
  seen: [Char],
  offsets: [Size],
  sequence: ProofOnly<Text>,
) -> List<Repair> {
  proved require table.word == code and seen.is_prefix_of(table.query)
  proved require sequence.size <= Size.max_items() and gaps.are_ends(sequence, table.query, offsets)

  spec to = offsets[seen.size]
  claim result.size == edits(code, seen)
  claim after_repairs(sequence, result, 0, to) == some(code)

  var repairs = List<Repair>(), i = code.size, j = seen.size
  while i > 0 or j > 0 {
    invariant repairs.size + edits(code[..i], seen[..j]) == edits(code, seen)
    invariant after_repairs(sequence, repairs.reversed(), offsets[j], to) == some(code[i..])
    decreases i + j

    spec done = repairs.reversed()
    proof if i > 0 {
      a_symbol_is_inserted(sequence, done, offsets[j], to, code[i - 1], code[i..])
    }

    proof if j > 0 {
      a_symbol_is_passed(sequence, done, offsets[j - 1], offsets[j], to, seen[j - 1], code[i..])
    }

    prove every next: Repair { (repairs + [next]).reversed() == [next] + done }
    (slips, end) = (table.cell(i, j), offsets[j])
    if i > 0 and j > 0 and slips == table.cell(i - 1, j - 1) + Int(code[i - 1] != seen[j - 1]) {
      (i, j) = (i - 1, j - 1)
      if code[i] != seen[j] {
        repairs.push(:replace(at: end - seen[j].utf8_size(), found: seen[j], expected: code[i]))
      }
    } else if i > 0 and slips == table.cell(i - 1, j) + 1 {
      i -= 1
      repairs.push(:insert(at: end, expected: code[i]))
    } else {
      j -= 1
      repairs.push(:remove(at: end - seen[j].utf8_size(), found: seen[j]))
    }
  }

  repairs.reverse()
  repairs
}
