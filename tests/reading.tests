import labels { CodeSet, Match }
import ./model { Codes, Word, spelled }

test "a damaged code comes back with its repairs and its remainder" {
  set = CodeSet.new(["TTTTTT", "ACGACG"])
  expect set.read("ACACGhello") == :found(Match {
    id: 1,
    code: "ACGACG",
    repairs: [:insert(at: 2, expected: 'G')],
    remainder_start: 5,
    other_remainder_starts: [],
  })
}

test "an end that's in doubt is reported" {
  reading = CodeSet.new(["TTTTTT", "ACGACG"]).read("ACGAChello")
  expect reading is :found(Match { remainder_start: 6, other_remainder_starts: [5], .. })
}

test "equally close codes are ambiguous" {
  expect CodeSet.new(["CCCC", "GGGG", "AAAA"]).read("AACC") == :ambiguous(ids: [0, 2], slips: 2)
  expect CodeSet.new(["AC", "AC"]).read("AC") == :ambiguous(ids: [0, 1], slips: 0)
  expect CodeSet.new(["ACGT", "AC"]).read("ACGT") == :ambiguous(ids: [0, 1], slips: 0)
  expect CodeSet.new(["AA", "CC"]).read("") == :ambiguous(ids: [0, 1], slips: 2)
}

test "a code with too much damage is named, but isn't accepted" {
  expect CodeSet.new(["AAAA", "CCCC"]).read("AATT") is :beyond_radius(Match { id: 0, .. })
  expect CodeSet.new(["AAAA"]).read("TTTT") is :beyond_radius(Match { id: 0, .. })
}

test "a set with no radius still accepts a clean code" {
  set = CodeSet.new(["AC", "AC", "GGGG"])
  expect set.read("GGGG") is :found(Match { id: 2, .. })
  expect set.read("GGGT") is :beyond_radius(Match { id: 2, .. })
}

test "an empty set reads nothing" { expect CodeSet.new().read("ACGT") == :no_codes }

test "a reading is the model's" (issued: Codes, input: Word) {
  (codes, sequence) = (issued.map(spelled), spelled(input))
  set = CodeSet.new(codes)
  reading = set.read(sequence)
  slips = codes.map(code => model.slips_to_a_start(code, sequence))
  fewest = slips.min() else {
    expect reading == :no_codes
    return
  }

  nearest = List<Size>.filled_by(codes.size, id => id).filter(id => slips[id] == fewest)
  if nearest.size > 1 {
    expect reading == :ambiguous(ids: nearest, slips: fewest)
    return
  }

  closest = match reading {
    :found(only) | :beyond_radius(only) => only
    :ambiguous(_, _) | :no_codes => panic("one code is closest")
  }

  expect (reading is :found(_)) == (fewest <= (set.radius() else 0))
  expect closest.id == nearest[0] and closest.code == codes[closest.id]
  expect closest.repairs.size == fewest

  ends = model.starts(sequence).filter(start => model.edit_distance(closest.code, start) == fewest)
  expect (closest.other_remainder_starts + [closest.remainder_start]).sorted()
    == ends.map(start => start.size)
}

// Returns whether each code is found after any such damage, with any two symbols after it or none.
fn corrects(set: CodeSet, alphabet: Str, slips: Size) -> Bool {
  remainders = model.all_words(alphabet, 2) + [""]
  for id, code in set.codes {
    for damaged in model.damaged(code, alphabet, slips) {
      for remainder in remainders {
        :found(closest) = set.read(damaged + remainder) else return false
        if closest.id != id { return false }
      }
    }
  }

  true
}

test "all damage within the radius is corrected, for every pair of short codes" {
  for a in model.all_words("ab", each(3, 5)) {
    for b in model.all_words("ab", 5) {
      set = CodeSet.new([a, b])
      if set.radius() is some(radius) { expect corrects(set, "ab", radius) }
    }
  }
}

test "codes whose edit distance is 3 aren't promised a correction that they can't make" {
  (a, b) = ("CAGTC", "AGTGA")
  expect model.edit_distance(a, b) == 3
  set = CodeSet.new([a, b])
  expect set.radius() == 0

  // Either a has lost its C and GA follows it, or b has gained a C.
  expect set.read("AGTCGA") == :ambiguous(ids: [0, 1], slips: 1)
}
