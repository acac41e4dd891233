// People issue and type a code in groups, with spaces or hyphens between them. This finds the
// symbols that are left when those gaps are skipped, and where they are in a sequence.

// labels.stet asks this too, but `stet add` only rules out this file's guards if it's said here.
must not panic

part proofs/gaps

import ./edits { edits, symbols }
import ./texts

pub fn is_gap(symbol: Char) -> Bool {
  claim result == is_gap_spec(symbol)

  symbol == ' ' or symbol == '-'
}

// What `is_gap` has to mean: only the plain space and the plain hyphen are ever skipped.
pub spec fn is_gap_spec(symbol: Char) -> Bool { Int(symbol) == 0x20 or Int(symbol) == 0x2d }

// A list of symbols, less its gaps.
pub spec fn gapless_word(word: [Char]) -> [Char] { word.filter(symbol => not is_gap_spec(symbol)) }

// The `symbols` of a code or a sequence, less its gaps.
pub spec fn gapless_symbols(text: Str) -> [Char] { gapless_word(symbols(text)) }

// Works out `gapless_symbols` at run time, as `char_list` does `symbols`.
pub fn gapless_char_list(code: Str) -> List<Char> {
  claim result == gapless_symbols(code)

  first_symbols(code, code.size)
}

// This byte offset is 0, or comes straight after a symbol that isn't skipped.
pub spec fn is_end(sequence: Str, at: Int) -> Bool {
  if not sequence.is_boundary(at) { return false }
  last = symbols(sequence[..at]).last() else return true
  not is_gap_spec(last)
}

// Returns the first symbols that aren't skipped, and looks no further than it has to.
pub fn first_symbols(sequence: Str, count: Int) -> List<Char> {
  proved require count >= 0
  claim result.is_prefix_of(gapless_symbols(sequence))
    and result.size == min(count, gapless_symbols(sequence).size)

  var start = List<Char>()
  start.reserve(min(count, sequence.size))
  for symbol in sequence.chars {
    invariant start + gapless_symbols(_rest) == gapless_symbols(sequence) and start.size <= count

    if start.size >= count { break }
    if not is_gap(symbol) { start.push(symbol) }
  }

  start
}

// Returns the byte offset that ends each start of the window, from the empty one to the whole.
pub fn ends(sequence: Str, window: [Char]) -> List<Size> {
  proved require window.is_prefix_of(gapless_symbols(sequence))
  claim are_ends(sequence, window, result)

  var ends = List<Size>(), at = 0
  ends.reserve(window.size + 1)
  ends.push(0)
  for symbol in sequence.chars {
    invariant sequence.is_boundary(at) and symbols(_rest) == symbols(sequence[at..])
    invariant 1 <= ends.size <= window.size + 1 and ends[0] == 0
    invariant gapless_symbols(sequence[..at]) == window[..ends.size - 1]
    invariant every count, end in ends {
      is_end(sequence, end) and gapless_symbols(sequence[..end]) == window[..count]
    }

    if ends.size > window.size { break }
    proof a_step_passes_a_symbol(sequence, at)
    at += symbol.utf8_size()
    if not is_gap(symbol) { ends.push(at) }
  }

  ends
}

pub spec fn are_ends(sequence: Str, window: [Char], ends: [Size]) -> Bool {
  ends.size == window.size + 1 and ends[0] == 0 and every count, at in ends {
    is_end(sequence, at) and gapless_symbols(sequence[..at]) == window[..count]
  }
}
