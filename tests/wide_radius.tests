// Generated lists of short codes hardly ever have a radius above 1, so these sets are made to.

import labels { CodeSet, Rules, Search }
import random
import ../test/pickups
import ./checks { expect_model_audit, expect_model_reading }
import ./model

table Shape | alphabet: Str   | length: Size | radius: Size | count: Size {
  binary    | "01"            | 16           | 2            | 8
  dna       | "ACGT"          | 10           | 2            | 24
  long_dna  | "ACGT"          | 18           | 4            | 8
  multibyte | "aé€😀ß"        | 12           | 3            | 12
  letters   | pickups.letters | 13           | 5            | 8
}

// Half of the codes are longer than the rest. The set is loaded again, as a saved one would be.
fn wide_set(shape: Shape, seed: Int) -> CodeSet {
  var set = CodeSet.new()
  for length in [shape.length, shape.length + 3] {
    rules = Rules.new(shape.alphabet, length, distance: 2 * shape.radius + 1)
    expect set.extend(rules, shape.count / 2, Search { seed }) is :complete(_)
  }

  expect set.radius() is some(radius) and radius >= shape.radius
  loaded = CodeSet.new(set.codes)
  expect loaded.radius() == set.radius()
  loaded
}

fn pick(texts: [Text], edit rng: random.Rng) -> Text { texts[rng.below(texts.size)] }

// A slip may bring in a symbol that's in no alphabet.
fn slipped(code: Str, shape: Shape, slips: Size, edit rng: random.Rng) -> Text {
  var text: Text = code
  for _ in 0..slips {
    text = pick(model.after_one_slip(text, "{shape.alphabet}?"), edit rng)
  }

  text
}

test "a wide set's audit and radius are the model's" (shape: Shape, seed: Int) {
  expect_model_audit(wide_set(shape, seed))
}

test "a wide set corrects as many slips as its radius" (shape: Shape, seed: Int) {
  set = wide_set(shape, seed)
  radius = set.radius() else panic("a wide set has a radius")
  var rng = random.new(seed)
  for id, code in set.codes {
    sequence = slipped(code, shape, radius, edit rng) + pick(set.codes + [""], edit rng)
    expect set.read(sequence) is :found(closest) and closest.id == id
  }
}

test "a wide set reads as the model does, on both sides of its radius" (shape: Shape, seed: Int) {
  set = wide_set(shape, seed)
  var rng = random.new(seed)
  for slips in [1, shape.radius, shape.radius + 1, 3 * shape.radius] {
    remainder = pick(model.starts(pick(set.codes, edit rng)), edit rng)
    expect_model_reading(
      set,
      slipped(pick(set.codes, edit rng), shape, slips, edit rng) + remainder,
    )
  }
}

// Random slips are seldom the worst ones. These each lead from one code toward its nearest.
test "a wide set reads as the model does, between its closest codes" (shape: Shape, seed: Int) {
  set = wide_set(shape, seed)
  pair = set.closest_pairs()[0]
  (from, to) = (set.codes[pair.first], set.codes[pair.second])
  (:found(way) | :beyond_radius(way)) = CodeSet.new([to]).read(from) else panic("it has one code")
  for made in shape.radius..=shape.radius + 1 {
    expect_model_reading(set, checks.repaired(from, way.repairs.first_items(made)))
  }
}

// This puts a code's end as far into the sequence as a read has to look.
test "a code is found after as many added symbols as the radius" (shape: Shape, seed: Int) {
  set = wide_set(shape, seed)
  radius = set.radius() else panic("a wide set has a radius")
  for id, code in set.codes {
    expect set.read("?".repeat(radius) + code + code) is :found(closest)
      and closest.id == id
      and closest.repairs.size == radius
      and ([closest.remainder_start] + closest.other_remainder_starts).has(radius + code.size)
  }
}
