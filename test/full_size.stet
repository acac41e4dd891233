// Builds, reloads, audits and reads sets of realistic sizes, and prints how long each step takes.

import labels { CodeSet, Rules }
import random
import ./pickups
import ./timing

const dna = "ACGT"
const reads = 10_000

fn main() {
  exercise(dna, length: 8, distance: 3, count: 300)
  exercise(dna, length: 12, distance: 3, count: 5000)
  exercise(dna, length: 24, distance: 9, count: 384)
  exercise(pickups.alphabet, length: 6, distance: 3, count: 10_000)
  read_long_sequence()
  read_long_gaps()
}

fn exercise(alphabet: Str, length: Size, distance: Size, count: Size) {
  Console.print("{count} codes of {length} from {alphabet}, at distance {distance}")
  var set = CodeSet.new()
  print_time("build", () => {
    outcome = set.extend(Rules.new(alphabet, length, distance), count)
    if outcome is not :complete(_) { panic("there should be room") }
  })

  print_time("reload", () => {
    if CodeSet.new(set.codes).radius() != set.radius() { panic("the radius changed") }
  })

  print_time("audit", () => {
    if set.closest_pairs()[0].distance < distance { panic("two codes are too close") }
  })

  radius = set.radius() else panic("the set has no radius")
  symbols = alphabet.char_list()
  var rng = random.new(1)
  print_time(
    "{reads} damaged reads",
    () => for _ in 0..reads {
      id = rng.below(count)
      sequence = damaged(set.codes[id], symbols, radius, edit rng) + set.codes[rng.below(count)]
      if not (set.read(sequence) is :found(tag) and tag.id == id) { panic("misread {sequence}") }
    },
  )
}

// Reading codes one after another mustn't cost more for a longer remainder.
fn read_long_sequence() {
  set = CodeSet.new(["ACGTACGT", "TTGACCAG"])
  sequence = "ACGTACGTTTGCCAG".repeat(100_000)
  print_time("200000 codes in one sequence", () => {
    var at = 0, count = 0
    while at < sequence.size {
      :found(tag) = set.read(sequence[at..]) else panic("misread at {at}")
      at += tag.remainder_start
      count += 1
    }

    if count != 200_000 { panic("read {count} codes") }
  })
}

// A sequence that's far from every code is searched the most times.
fn read_long_gaps() {
  set = CodeSet.new(["GE476245", "GE476938", "CF892857"])
  gap = " -".repeat(5_000_000)
  sequence = "{gap}C{gap}xxxxxxx{gap}"
  print_time("a badly damaged code among 30 million gaps", () => {
    :beyond_radius(tag) = set.read(sequence) else panic("only one code has a C")
    if tag.id != 2 or tag.repairs.size != 7 or tag.remainder_start != 20_000_008 {
      panic("got {tag}")
    }
  })
}

fn damaged(code: Str, symbols: [Char], slips: Size, edit rng: random.Rng) -> Text {
  var word = code.char_list()
  for _ in 0..slips {
    symbol = symbols[rng.below(symbols.size)]
    match rng.below(3) {
      0 => word[rng.below(word.size)] = symbol
      1 => word.insert(rng.below(word.size + 1), symbol)
      else => _ = word.remove(rng.below(word.size))
    }
  }

  Text.from_chars(word)
}

fn print_time<E>(step: Str, work: fn() fails E) fails E {
  Console.print("  {step}: {timing.time_of(work).ms()} ms")
}
