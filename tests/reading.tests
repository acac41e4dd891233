import labels { CodeSet, Match, Rules }
import ./checks { expect_model_reading }
import ./model { Codes, Word, spelled }

test "a damaged code comes back with its repairs and its remainder" {
  set = CodeSet.new(["TTTTTT", "ACGACG"])
  expect set.read("ACACGhello") == :found(Match {
    id: 1,
    code: "ACGACG",
    repairs: [:insert(at: 2, expected: 'G')],
    remainder_start: 5,
    other_remainder_starts: [],
  })
}

test "an end that's in doubt is reported" {
  reading = CodeSet.new(["TTTTTT", "ACGACG"]).read("ACGAChello")
  expect reading is :found(Match { remainder_start: 6, other_remainder_starts: [5], .. })
}

test "of two ends that are as near the code's length, the earlier is given" {
  // Either the first A was lost, or a B was added in front.
  reading = CodeSet.new(["ABAB"]).read("BABAB")
  expect reading is :found(Match { remainder_start: 3, other_remainder_starts: [5], .. })
}

test "an end is near the code's length in symbols, and not in bytes" {
  reading = CodeSet.new(["ACGT"]).read("ACG😀T")
  expect reading is :found(Match { remainder_start: 7, other_remainder_starts: [3, 8], .. })
}

test "equally close codes are ambiguous" {
  expect CodeSet.new(["CCCC", "GGGG", "AAAA"]).read("AACC") == :ambiguous(ids: [0, 2], slips: 2)
  expect CodeSet.new(["AC", "AC"]).read("AC") == :ambiguous(ids: [0, 1], slips: 0)
  expect CodeSet.new(["ACGT", "AC"]).read("ACGT") == :ambiguous(ids: [0, 1], slips: 0)
  expect CodeSet.new(["AA", "CC"]).read("") == :ambiguous(ids: [0, 1], slips: 2)
}

test "a code with too much damage is named, but isn't accepted" {
  expect CodeSet.new(["AAAA", "CCCC"]).read("AATT") is :beyond_radius(Match { id: 0, .. })
  expect CodeSet.new(["AAAA"]).read("TTTT") is :beyond_radius(Match { id: 0, .. })
}

test "a set with no radius still accepts a clean code" {
  set = CodeSet.new(["AC", "AC", "GGGG"])
  expect set.read("GGGG") is :found(Match { id: 2, .. })
  expect set.read("GGGT") is :beyond_radius(Match { id: 2, .. })
}

test "an empty set reads nothing" { expect CodeSet.new().read("ACGT") == :no_codes }

test "a reading is the model's" (issued: Codes, input: Word) {
  expect_model_reading(CodeSet.new(issued.map(spelled)), spelled(input))
}

// With one code there's never a tie, so each of these has repairs and an end to check.
test "every short sequence is read as the model reads it" {
  for code in model.all_words("a€😀", each(1..=3)) {
    set = CodeSet.new([code])
    for length in 0..=5 {
      for sequence in model.all_words("a€😀", length) { expect_model_reading(set, sequence) }
    }
  }
}

// Returns whether each code is found after any such damage, with any two symbols after it or none.
fn corrects(set: CodeSet, alphabet: Str, slips: Size) -> Bool {
  remainders = model.all_words(alphabet, 2) + [""]
  for id, code in set.codes {
    for damaged in model.damaged(code, alphabet, slips) {
      for remainder in remainders {
        :found(closest) = set.read(damaged + remainder) else return false
        if closest.id != id { return false }
      }
    }
  }

  true
}

test "all damage within the radius is corrected, for every pair of short codes" {
  for a in model.all_words("ab", each(3, 5)) {
    for b in model.all_words("ab", 5) {
      set = CodeSet.new([a, b])
      if set.radius() is some(radius) { expect corrects(set, "ab", radius) }
    }
  }
}

test "damage within the radius is corrected when codes and slips have gaps" {
  a = each("aaaa", "a-a-", "-- b", "ab ab")
  for b in model.all_words("ab-", 4) {
    if b == "----" { continue }  // A set refuses it.
    set = CodeSet.new([a, b])
    if set.radius() is some(radius) { expect corrects(set, "ab -", radius) }
  }
}

test "codes whose edit distance is 3 aren't promised a correction that they can't make" {
  (a, b) = ("CAGTC", "AGTGA")
  expect model.edit_distance(a, b) == 3
  set = CodeSet.new([a, b])
  expect set.radius() == 0

  // Either a has lost its C and GA follows it, or b has gained a C.
  expect set.read("AGTCGA") == :ambiguous(ids: [0, 1], slips: 1)
}

test "at a distance of 3, two swapped neighbors can read as another code" {
  set = CodeSet.new(["503436", "593346"])
  expect set.radius() == 1
  expect set.read("503346") is :found(Match { id: 1, .. })
}

test "at a distance of 4, two swapped neighbors never read as another code" {
  var set = CodeSet.new()
  expect set.extend(Rules.new("0123456789", length: 6, distance: 4), 80) is :complete(_)
  for id, code in set.codes {
    for at in 1..code.size {
      var swapped = code.char_list()
      swapped.swap(at - 1, at)
      expect match set.read(Text.from_chars(swapped)) {
        :found(closest) | :beyond_radius(closest) => closest.id == id
        :ambiguous(ids, _) => ids.has(id)
        :no_codes => false
      }
    }
  }
}
