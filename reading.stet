// Reads a code, which may be damaged, from the start of a sequence.

part of labels

pub type Repair = alignment.Repair

pub data Match {
  id: Size,
  code: Text,
  // The fewest steps that turn the start of the sequence into the code, from left to right.
  repairs: List<Repair>,
  // The byte offset at which the rest of the sequence begins.
  remainder_start: Size,
  // Other offsets that take as few repairs. A slip near a code's end can leave its end in doubt.
  other_remainder_starts: List<Size>,
}

pub type Reading =
  // One code is closest, and it needs no repairs, or no more than the set's radius.
  | found(Match)
  // One code is closest, but with this much damage the sequence could have come from another.
  | beyond_radius(Match)
  // These codes are equally close, at this many slips each. The ids are in order.
  | ambiguous(ids: List<Size>, slips: Size)
  | no_codes

// Finds the code that takes the fewest slips to turn into a start of the sequence. Only the first
// symbols are looked at, so the sequence can be of any length.
pub fn CodeSet.read(self, sequence: Str) -> Reading {
  if @codes.is_empty() { return :no_codes }
  hits = @nearest(sequence)
  Hit { id, slips } = hits[0]
  if hits.size > 1 {
    return :ambiguous(ids: hits.map(hit => hit.id).sorted(), slips)
  }

  word = @index.words[id]
  aligned = alignment.align(word, first_symbols(sequence, word.size + slips))
  closest = Match {
    id,
    code: @codes[id],
    repairs: aligned.repairs,
    remainder_start: aligned.end,
    other_remainder_starts: aligned.other_ends,
  }

  if slips <= (@radius() else 0) { :found(closest) } else { :beyond_radius(closest) }
}

// Most reads have few slips, and a search with a low limit is far quicker, so the limit starts
// at 0.
fn CodeSet.nearest(self, sequence: Str) -> List<Hit> {
  for limit in 0..=@longest {
    hits = @index.search(first_symbols(sequence, @longest + limit), :reading, limit, :all)
    if not hits.is_empty() { return hits }
  }

  panic("a code turns into the empty start by losing all of its symbols")
}

fn first_symbols(text: Str, count: Int) -> List<Char> {
  var symbols = List<Char>()
  for symbol in text.chars {
    if symbols.size >= count { break }
    symbols.push(symbol)
  }

  symbols
}
