// Lines a code up with the start of a sequence, to find where it ends and what happened to it.

// labels.stet asks this too, but `stet add` only rules out this file's guards if it's said here.
must not panic

part proofs/alignment

import ./edits as lemmas { edits, edits_to_start }
import ./slips { Table }
import ./texts { bytes_of, count_within, encoded, offset }

// One step from what was read to the code. `at` is a byte offset in the sequence as it was read.
pub type Repair =
  | replace(at: Size, found: Char, expected: Char)
  | remove(at: Size, found: Char)
  | insert(at: Size, expected: Char)

Repair is Shown {
  fn text(self) -> Text {
    match self {
      :replace(at, found, expected) => "replace {found} with {expected} at {at}"
      :remove(at, found) => "remove {found} at {at}"
      :insert(at, expected) => "insert {expected} at {at}"
    }
  }
}

// The bytes from `from` on, after the repairs are made. It's none if a repair is out of order, or
// names a symbol that isn't at its offset.
pub spec fn after_repairs(seen: [u8], repairs: [Repair], from: Int) -> [u8]? {
  decreases repairs.size

  if not (0 <= from <= seen.size) { return none }
  first = repairs.first() else return seen[from..]
  (at, found, expected) = change(first)
  if at < from or not appears_at(seen, found, at) { return none }
  seen[from..at] + expected + try after_repairs(seen, repairs[1..], at + found.size)
}

// Where a repair is, the bytes that it takes out, and those that it puts in.
spec fn change(repair: Repair) -> (Int, [u8], [u8]) {
  match repair {
    :replace(at, found, expected) => (at, bytes_of(found), bytes_of(expected))
    :remove(at, found) => (at, bytes_of(found), [])
    :insert(at, expected) => (at, [], bytes_of(expected))
  }
}

// The repairs lead to `end`, and as few would lead to each of `other_ends`. Those are byte offsets.
pub data Alignment { repairs: List<Repair>, end: Size, other_ends: List<Size> }

// These are all the best ends. The first is preferred to the others, which are in order.
pub spec fn are_best_ends(code: [Char], sequence: [Char], end: Int, others: [Size]) -> Bool {
  is_best_end(code, sequence, end)
    and (every other in others {
      is_best_end(code, sequence, other)
        and is_preferred(count_within(sequence, end), count_within(sequence, other), code.size)
    })
    and (every i in 1..others.size { others[i - 1] < others[i] })
    and every count in 0..=sequence.size {
      edits(code, sequence[..count]) != edits_to_start(code, sequence)
        or end == offset(sequence, count)
        or others.has(offset(sequence, count))
    }
}

// This byte offset ends a start of the sequence that's as close to the code as any.
pub spec fn is_best_end(code: [Char], sequence: [Char], at: Int) -> Bool {
  count = count_within(sequence, at)
  offset(sequence, count) == at and edits(code, sequence[..count]) == edits_to_start(code, sequence)
}

// The first end is nearer the code's length, or it's as near and earlier. All three count symbols.
pub spec fn is_preferred(end: Int, other: Int, length: Int) -> Bool {
  (gap, other_gap) = (max(end - length, length - end), max(other - length, length - other))
  gap < other_gap or gap == other_gap and end < other
}

// Of the ends that take the fewest repairs, this picks the nearest to the code's length, and the
// earlier of two. So a wrong last symbol is taken to be replaced, and not lost.
pub fn align(code: [Char], sequence: [Char]) -> Alignment {
  claim result.repairs.size == edits_to_start(code, sequence)
  claim result.end <= encoded(sequence).size
  claim after_repairs(encoded(sequence)[..result.end], result.repairs, 0) == some(encoded(code))
  claim are_best_ends(code, sequence, result.end, result.other_ends)

  table = Table.of(code, sequence)
  fewest = table.score(:reading)
  spec witness = lemmas.best_end(code, sequence)
  var ends = List<Size>()
  for end in 0..sequence.size + 1 {
    invariant end <= witness or not ends.is_empty()
    invariant every tied in ends { tied < end and edits(code, sequence[..tied]) == fewest }
    invariant every count in 0..end { edits(code, sequence[..count]) != fewest or ends.has(count) }
    invariant every j in 0..ends.size {
      every i in 0..j { ends[i] < ends[j] }
    }

    if table.cell(code.size, end) == fewest { ends.push(end) }
  }

  best = ends.min_by(end => (end - code.size).abs()) else panic("the score is one of the cells")
  others = ends.filter(end => end != best)
  other_ends = others.map(end => byte_size(sequence[..end]))
  prove every end in ends { end == best or others.has(end) }
  proof ends_hold_in_bytes(code, sequence, best, others, other_ends)
  proof texts.a_start_is_encoded_first(sequence, best)
  Alignment {
    repairs: trace_repairs(table, code, sequence[..best]),
    end: byte_size(sequence[..best]),
    other_ends,
  }
}

// Walks back through the table, from the whole of the code and of `seen` to none of either.
fn trace_repairs(table: Table, code: [Char], seen: [Char]) -> List<Repair> {
  proved require table.word == code and seen.is_prefix_of(table.query)
  claim result.size == edits(code, seen)
  claim after_repairs(encoded(seen), result, 0) == some(encoded(code))

  var repairs = List<Repair>(), i = code.size, j = seen.size, at = byte_size(seen)
  while i > 0 or j > 0 {
    invariant 0 <= i <= code.size and 0 <= j <= seen.size and at == offset(seen, j)
    invariant repairs.size + edits(code[..i], seen[..j]) == edits(code, seen)
    invariant after_repairs(encoded(seen), repairs.reversed(), at) == some(encoded(code[i..]))
    decreases i + j

    spec done = repairs.reversed()
    proof if i > 0 { texts.first_symbol_is_first(code[i - 1..]) }
    proof if j > 0 { texts.symbol_is_at_its_offset(seen, j - 1) }
    proof if j > 0 {
      a_good_symbol_is_kept(encoded(seen), done, offset(seen, j - 1), at)
    }

    prove every next: Repair { (repairs + [next]).reversed() == [next] + done }
    slips = table.cell(i, j)
    if i > 0 and j > 0 and slips == table.cell(i - 1, j - 1) + Int(code[i - 1] != seen[j - 1]) {
      (i, j) = (i - 1, j - 1)
      at -= seen[j].utf8_size()
      if code[i] != seen[j] {
        repairs.push(:replace(at, found: seen[j], expected: code[i]))
      }
    } else if i > 0 and slips == table.cell(i - 1, j) + 1 {
      i -= 1
      repairs.push(:insert(at, expected: code[i]))
    } else {
      j -= 1
      at -= seen[j].utf8_size()
      repairs.push(:remove(at, found: seen[j]))
    }
  }

  repairs.reverse()
  repairs
}

fn byte_size(symbols: [Char]) -> Size {
  claim result == encoded(symbols).size

  symbols.sum(symbol => symbol.utf8_size())
}
