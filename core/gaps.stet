// People type a code in groups, with spaces or hyphens between them. This finds the symbols that
// are left when those gaps are skipped, and where they are in the sequence.

// labels.stet asks this too, but `stet add` only rules out this file's guards if it's said here.
must not panic

part proofs/gaps

import ./edits as lemmas { edits, edits_to_start, symbols }
import ./texts

// The kinds of gap that a read skips.
pub data Gaps { spaces: Bool, hyphens: Bool }

pub const all_gaps = Gaps { spaces: true, hyphens: true }

fn Gaps.has(self, symbol: Char) -> Bool { @spaces and symbol == ' ' or @hyphens and symbol == '-' }

// Stops skipping any kind of gap that this word has.
pub fn Gaps.spare(edit self, word: [Char]) {
  if word.has(' ') { @spaces = false }
  if word.has('-') { @hyphens = false }
}

// Only the plain space and the plain hyphen are ever skipped.
pub spec fn Gaps.skips(self, symbol: Char) -> Bool {
  match Int(symbol) {
    0x20 => @spaces
    0x2d => @hyphens
    else => false
  }
}

// The symbols of a word that aren't skipped.
pub spec fn Gaps.strip(self, word: [Char]) -> [Char] { word.filter(symbol => not @skips(symbol)) }

// The symbols of a sequence that aren't skipped.
pub spec fn Gaps.kept(self, sequence: Str) -> [Char] { @strip(symbols(sequence)) }

// This byte offset is 0, or comes straight after a symbol that isn't skipped.
pub spec fn Gaps.is_end(self, sequence: Str, at: Int) -> Bool {
  if not sequence.is_boundary(at) { return false }
  last = symbols(sequence[..at]).last() else return true
  not @skips(last)
}

// Returns whether any of the sequence's first `count` symbols is a gap.
pub fn Gaps.are_among_first(self, sequence: Str, count: Int) -> Bool {
  claim result == any at, symbol in symbols(sequence) { at < count and @skips(symbol) }

  var passed = 0
  for symbol in sequence.chars {
    invariant passed <= symbols(sequence).size and symbols(_rest) == symbols(sequence)[passed..]
    invariant every at in 0..passed { at < count and not @skips(symbols(sequence)[at]) }

    if passed >= count { break }
    if @has(symbol) { return true }
    passed += 1
  }

  false
}

// Returns the first symbols that aren't skipped, and looks no further than it has to.
pub fn Gaps.first_symbols(self, sequence: Str, count: Int) -> List<Char> {
  proved require count >= 0
  claim result.is_prefix_of(@kept(sequence)) and result.size == min(count, @kept(sequence).size)

  var start = List<Char>()
  start.reserve(min(count, sequence.size))
  for symbol in sequence.chars {
    invariant start + @kept(_rest) == @kept(sequence) and start.size <= count

    if start.size >= count { break }
    if not @has(symbol) { start.push(symbol) }
  }

  start
}

// Returns the byte offset that ends each start of the window, from the empty one to the whole.
pub fn Gaps.ends(self, sequence: Str, window: [Char]) -> List<Size> {
  proved require window.is_prefix_of(@kept(sequence))
  claim @are_ends(sequence, window, result)

  var ends = List<Size>(), at = 0
  ends.reserve(window.size + 1)
  ends.push(0)
  for symbol in sequence.chars {
    invariant sequence.is_boundary(at) and symbols(_rest) == symbols(sequence[at..])
    invariant 1 <= ends.size <= window.size + 1 and ends[0] == 0
    invariant @kept(sequence[..at]) == window[..ends.size - 1]
    invariant every count, end in ends {
      @is_end(sequence, end) and @kept(sequence[..end]) == window[..count]
    }

    if ends.size > window.size { break }
    proof a_step_passes_a_symbol(self, sequence, at)
    at += symbol.utf8_size()
    if not @has(symbol) { ends.push(at) }
  }

  ends
}

pub spec fn Gaps.are_ends(self, sequence: Str, window: [Char], ends: [Size]) -> Bool {
  ends.size == window.size + 1 and ends[0] == 0 and every count, at in ends {
    @is_end(sequence, at) and @kept(sequence[..at]) == window[..count]
  }
}
