// Issues codes that have spaces and hyphens of their own.

import labels { CodeSet, EmptyCode, Match, Misfit, Pair, Reading, Rules, Search }
import random
import ../test/pickups
import ../test/words { with_gaps }
import ./checks { described, expect_model_audit, expect_model_reading }
import ./model { Codes, Key, Keys, Word, spelled, typed }

test "a new code keeps its distance from an issued one, less its gaps" {
  var set = CodeSet.new(["GE-476-945"])
  rules = pickups.shaped_rules(distance: 3)
  expect set.add(rules, "GE476245") fails :too_close(id: 0, distance: 1)
  set.add(rules, "GE476238")
  expect set.radius() == 1
  expect described(set, "GE-476-238") == "found 1 [] 10 []"
}

test "the rules are about a code as it's written" {
  var set = CodeSet.new(["GE-476-945"])
  rules = pickups.shaped_rules(distance: 3)
  expect set.add(rules, "GE-476-238") fails :wrong_length(10)
  expect set.add(rules, "GE-47623") fails :unknown_symbol('-')
  expect set.misfits(rules) == [Misfit { id: 0, reason: :wrong_length(10) }]
}

test "a code that has gaps can be in the wrong case, and still reads" {
  var set = CodeSet.new(["TTGA-CCAG", "ac-gt ac-gt"])
  rules = Rules.new("ACGT", length: 8, distance: 3)
  expect set.extend(rules, 2) == :shortfall([], 2, :wrong_case(1))
  expect set.add(rules, "GGACGTCG") fails :wrong_case(1)
  expect set.misfits(rules)
    == [Misfit { id: 0, reason: :wrong_length(9) }, Misfit { id: 1, reason: :wrong_length(11) }]
  expect described(set, "acgtacgt") == "found 1 [] 8 []"
}

fn neighbors() -> CodeSet { CodeSet.new(["GE-476-945", "GE476245"]) }

test "codes are listed and returned as they were issued, and audited without their gaps" {
  set = neighbors()
  expect set.codes == ["GE-476-945", "GE476245"]
  expect set.read("GE476945") is :found(Match { code: "GE-476-945", .. })
  expect set.closest_pairs() == [Pair { first: 0, second: 1, distance: 1 }]
  expect set.radius() == 0
}

fn read_neighbor(sequence: Str) -> Text { described(neighbors(), sequence) }

test read_neighbor {
  "GE-476-245" => "found 1 [] 10 []"
  "GE 476 945" => "found 0 [] 10 []"
  "GE476945"   => "found 0 [] 8 []"
  "GE-476-x45" => "ambiguous [0, 1] at 1"
}

fn read_pickup(sequence: Str) -> Text {
  set = CodeSet.new(["GE-476-245", "GE-476-938", "CF-892-857"])
  expect set.radius() == 1
  described(set, sequence)
}

test read_pickup {
  "GE--476--245" => "found 0 [] 12 []"
  "GE486245"     => "found 0 [replace 8 with 7 at 3] 8 []"
  "GE-476x245"   => "found 0 [remove x at 6] 10 []"
}

// The last two codes have gaps of their own.
fn read_mixed(sequence: Str) -> Text {
  set = CodeSet.new(["GE476245", "AB-CD-EF", "X-Y-Z-W-"])
  expect set.radius() == 1
  described(set, sequence)
}

test read_mixed {
  "GE-476-245"     => "found 0 [] 10 []"
  "GE-486 245"     => "found 0 [replace 8 with 7 at 4] 10 []"
  "AB-CD-EF box 2" => "found 1 [] 8 []"
  " AB - CD - EF"  => "found 1 [] 13 []"
  "AB-CDEF"        => "found 1 [] 7 []"
  "AB--CD-EF"      => "found 1 [] 9 []"
  "AB---CD---EF"   => "found 1 [] 12 []"
  "X-Y-Z-W--"      => "found 2 [] 7 []"
  "?-?-?-?-"       => "beyond 2 [replace ? with X at 0, replace ? with Y at 2, replace ? with Z at 4, replace ? with W at 6] 7 [0, 1, 3, 5]"
}

test "codes that differ only in gaps are like a code that was issued twice" {
  twins = CodeSet.new(["AB-12", "AB12"])
  expect twins.closest_pairs() == [Pair { first: 0, second: 1, distance: 0 }]
  expect twins.radius() is none
  expect described(twins, "AB-12") == "ambiguous [0, 1] at 0"

  triplets = CodeSet.new(["GE476245", "GE-476-245", "GE 476 245"])
  expect triplets.closest_pairs().map(pair => pair.distance) == [0, 0, 0]
  for sequence in triplets.codes + ["GE47-6245"] {
    expect described(triplets, sequence) == "ambiguous [0, 1, 2] at 0"
  }
}

test "a set with no radius still accepts a clean code that has a gap" {
  expect described(CodeSet.new(["AC", "AC", "G-G"]), "G-G") == "found 2 [] 3 []"
  expect described(CodeSet.new(["AC", "AC", "G-G", "GG"]), "G-G") == "ambiguous [2, 3] at 0"
}

test "a code that starts another once its gaps are skipped isn't taken for it" {
  set = CodeSet.new(["A--B", "ABCD"])
  expect set.radius() is none
  expect described(set, "A-BCD") == "ambiguous [0, 1] at 0"
}

test "a code that starts another is still found where the other doesn't follow" {
  set = CodeSet.new(["AB-CD-E", "ABC DE-FG", "XY-ZW-V"])
  expect set.radius() is none
  expect set.closest_pairs() == [Pair { first: 0, second: 1, distance: 0 }]
  expect described(set, "AB CDE") == "found 0 [] 6 []"
  expect described(set, "ABCDEFG") == "ambiguous [0, 1] at 0"
  expect described(set, "XYZW!") == "beyond 2 [replace ! with V at 4] 5 [4]"
}

test "gaps add nothing to a code's length" {
  var set = CodeSet.new(["A-B-C-"])
  expect set.radius() == 1
  expect described(set, "A-B-C-") == "found 0 [] 5 []"
  expect set.extend(Rules.new("XY", length: 6, distance: 4), 1) == :shortfall([], 1, :no_room)
}

test "a code of nothing but gaps is refused" {
  expect CodeSet.new(["AB", "- -"]) fails EmptyCode { id: 1 }
}

type GappedCode = List<Key> where 1 <= it.size <= 7
type GappedCodes = List<GappedCode> where it.size <= 5

// Expects each code of nothing but gaps to be refused, and returns a set of the others.
fn without_blanks(take codes: List<Text>) -> CodeSet {
  while codes.find_where(code => model.without_gaps(code).is_empty()) is some(id) {
    expect CodeSet.new(codes) fails EmptyCode(blank) and blank.id == id
    _ = codes.remove(id)
  }

  CodeSet.new(codes)
}

test "codes that have gaps are read and audited as in the model" (issued: GappedCodes, keys: Keys) {
  set = without_blanks(issued.map(typed))
  expect_model_audit(set)
  expect_model_reading(set, typed(keys))
  for code in set.codes { expect_model_reading(set, code + typed(keys)) }
}

test "every short sequence is read as the model reads it, when codes have gaps" {
  other = each("aa", "b b", "----", "-a--")
  for code in model.all_words("ab-", 3) {
    set = without_blanks([code, other])
    for sequence in model.all_words("ab -", 4) { expect_model_reading(set, sequence) }
  }
}

fn with_plain_code(reading: Reading) -> Reading {
  match reading {
    :found(closest) => :found(Match { ..closest, code: model.without_gaps(closest.code) })
    :beyond_radius(closest) =>
      :beyond_radius(Match { ..closest, code: model.without_gaps(closest.code) })
    :ambiguous(_, _) | :no_codes => reading
  }
}

test "grouping the issued codes changes no reading, audit or extension" (
  issued: Codes,
  input: Word,
  seed: Int,
) {
  var rng = random.new(seed), plain = CodeSet.new(issued.first_items(each(2, 10)).map(spelled))
  codes = plain.codes.map(code => with_gaps(code, rng.below(5), edit rng))
  var grouped = CodeSet.new(codes)
  expect grouped.radius() == plain.radius()
  expect grouped.pairs_within(7) == plain.pairs_within(7)
  for start in plain.codes + [""] {
    sequence = with_gaps(start + spelled(input), rng.below(5), edit rng)
    expect with_plain_code(grouped.read(sequence)) == plain.read(sequence)
  }

  rules = Rules.new("abé", length: 4, distance: rng.between(1, 4))
  expect grouped.extend(rules, 5, Search { seed }) == plain.extend(rules, 5, Search { seed })
  expect grouped.codes[..codes.size] == codes
}
