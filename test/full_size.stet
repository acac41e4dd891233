// Builds, reloads, audits and reads sets of realistic sizes, and prints how long each step takes.

import labels { CodeSet, Rules }
import random

const dna = "ACGT"
const spoken = "23456789ABCDEFGHJKMNPQRSTVWXYZ"
const reads = 10_000

fn main() {
  exercise(dna, length: 8, distance: 3, count: 300)
  exercise(dna, length: 12, distance: 3, count: 5000)
  exercise(dna, length: 24, distance: 9, count: 384)
  exercise(spoken, length: 6, distance: 3, count: 10_000)
  read_long_sequence()
}

fn exercise(alphabet: Str, length: Size, distance: Size, count: Size) {
  Console.print("{count} codes of {length} from {alphabet}, at distance {distance}")
  var set = CodeSet.new()
  timed("build", () => {
    outcome = set.extend(Rules.new(alphabet, length, distance), count)
    if outcome is not :complete(_) { panic("there should be room") }
  })

  timed("reload", () => {
    if CodeSet.new(set.codes).radius() != set.radius() { panic("the radius changed") }
  })

  timed("audit", () => {
    if set.closest_pairs()[0].distance < distance { panic("two codes are too close") }
  })

  radius = set.radius() else panic("the set has no radius")
  symbols = alphabet.char_list()
  var rng = random.new(1)
  timed(
    "{reads} damaged reads",
    () => for _ in 0..reads {
      id = rng.below(count)
      sequence = damaged(set.codes[id], symbols, radius, edit rng) + set.codes[rng.below(count)]
      if not (set.read(sequence) is :found(tag) and tag.id == id) { panic("misread {sequence}") }
    },
  )
}

// Reading codes one after another mustn't cost more for a longer remainder.
fn read_long_sequence() {
  set = CodeSet.new(["ACGTACGT", "TTGACCAG"])
  sequence = "ACGTACGTTTGCCAG".repeat(100_000)
  timed("200000 codes in one sequence", () => {
    var at = 0, count = 0
    while at < sequence.size {
      :found(tag) = set.read(sequence[at..]) else panic("misread at {at}")
      at += tag.remainder_start
      count += 1
    }

    if count != 200_000 { panic("read {count} codes") }
  })
}

fn damaged(code: Str, symbols: [Char], slips: Size, edit rng: random.Rng) -> Text {
  var word = code.char_list()
  for _ in 0..slips {
    symbol = symbols[rng.below(symbols.size)]
    match rng.below(3) {
      0 => word[rng.below(word.size)] = symbol
      1 => word.insert(rng.below(word.size + 1), symbol)
      else => _ = word.remove(rng.below(word.size))
    }
  }

  Text.from_chars(word)
}

fn timed<E>(step: Str, work: fn() fails E) fails E {
  start = Clock.monotonic()
  work()
  Console.print("  {step}: {(Clock.monotonic() - start).ms()} ms")
}
