import labels { Cause, CodeSet, Rules, Search }
import random
import ./helpers { rules_for }
import ./model { Codes, Constraints, spelled }

fn dna(length: Size) -> Rules { Rules.new("ACGT", length, 3, labels.repeats("ACGT", 3)) }

test "a set grows around its issued codes, and can grow again" {
  issued: List<Text> = ["AAAAAAAA", "LEGACY-7"]
  var set = CodeSet.new(issued)
  :complete(first) = set.extend(dna(8), 20) else panic("there's room")
  :complete(second) = set.extend(dna(9), 10) else panic("there's room")
  expect first.size == 20 and second.size == 10
  expect set.codes == issued + first + second
  expect set.radius() == 1
}

fn seeded(seed: Int) -> List<Text> {
  var set = CodeSet.new()
  _ = set.extend(dna(10), 5, Search { seed })
  set.codes
}

expect seeded(1) == seeded(1) and seeded(1) != seeded(2)

test "a request that random codes fill gets the codes that its seed has always given" {
  var set = CodeSet.new()
  expect set.extend(dna(8), 3) == :complete(["GGACGTCG", "TTAAGCCG", "GTTACTAT"])
}

test "a set that's saved and loaded goes on as it would have" (seed: Int) {
  var set = CodeSet.new()
  _ = set.extend(dna(8), 5, Search { seed })
  var loaded = CodeSet.new(set.codes)
  expect loaded.extend(dna(8), 5, Search { seed }) == set.extend(dna(8), 5, Search { seed })
}

// There are so many words that a fresh candidate is never refused, but an earlier one would be.
test "codes that are issued one at a time don't use up the search's refusals" (seed: Int) {
  rules = Rules.new("ACGT", length: 40, distance: 1)
  var set = CodeSet.new()
  for _ in 0..10 {
    expect set.extend(rules, 1, Search { seed, max_refusals: 0 }) is :complete(_)
  }
}

test "forbidding the repeats bans exactly the words with that many in a row" {
  times = each(1..=5)
  var set = CodeSet.new()
  _ = set.extend(Rules.new("aé😀", 4, 1, labels.repeats("aé😀", times)), 100)
  allowed = model.all_words("aé😀", 4)
    .filter(word => word.char_list().chunks_by(symbol => symbol).all(run => run.size < times))
  expect set.codes.sorted() == allowed.sorted()
}

test "a shortfall says how many codes are missing, and that no more fit" {
  var set = CodeSet.new(["AAA"])
  expect set.extend(Rules.new("AB", 3, 3), 5) == :shortfall(["BBB"], missing: 4, cause: :no_room)
  expect set.codes == ["AAA", "BBB"]
  expect set.extend(Rules.new("AB", 3, 3), 0) == :complete([])
}

test "a request that random codes can't fill is packed in order" {
  var set = CodeSet.new()
  expect set.extend(Rules.new("ACGT", 6, 3), 36) is :complete(_)
  expect set.codes[0] == "AAAAAA" and set.codes.is_sorted() and set.radius() == 1

  var reseeded = CodeSet.new()
  expect reseeded.extend(Rules.new("ACGT", 6, 3), 36, Search { seed: 7 }) == :complete(set.codes)
}

test "a search that gives up doesn't say that there's no room" {
  var set = CodeSet.new()
  outcome = set.extend(dna(8), 1 << 56, Search { max_refusals: each(0, 1, 50) })
  expect outcome == :shortfall(set.codes, missing: (1 << 56) - set.codes.size, cause: :gave_up)
  expect not set.codes.is_empty()
}

test "rules that no long code can meet end in a shortfall" {
  var set = CodeSet.new()
  outcome = set.extend(Rules.new("AB", 100, 1, ["AA", "BB", "ABA"]), 1, Search { max_refusals: 99 })
  expect outcome == :shortfall([], missing: 1, cause: :no_room)
}

// test/default_search.stet asks the same of the default search.
test "codes that lie far apart in the alphabet's order are all found" {
  (alphabet, length) = each(("0123456789", 7), ("ACGT", 16))
  var set = CodeSet.new()
  outcome = set.extend(Rules.new(alphabet, length, length), 11, Search { max_refusals: 1000 })
  expect outcome == :shortfall(labels.repeats(alphabet, length), 11 - alphabet.size, :no_room)
}

test "an issued code that's shorter than the distance leaves no room" {
  var set = CodeSet.new(["AC"])
  search = each(Search { max_refusals: 0 }, Search {})
  expect set.extend(Rules.new("ACGT", 16, 3), 5, search) == :shortfall([], 5, :no_room)
  expect set.extend(Rules.new("ACGT", 16, 3), 0, search) == :complete([])
}

// Returns the new codes, and the cause of any shortfall.
fn checked_extension(
  issued: [Text],
  wanted: Constraints,
  count: Size,
  search: Search,
) -> (List<Text>, Cause?) {
  var codes = copy issued, set = CodeSet.new(issued)
  rules = rules_for(wanted)
  outcome: (List<Text>, Size, Cause?) = match set.extend(rules, count, search) {
    :complete(added) => (added, 0, none)
    :shortfall(added, missing, cause) => (added, missing, some(cause))
  }

  (added, missing, cause) = outcome
  expect added.size + missing == count and (missing == 0) == (cause is none)
  for code in added {
    expect wanted.allow(code, codes)
    codes.push(code)
  }

  expect set.codes == codes
  expect set.radius() == CodeSet.new(codes).radius()
  if cause is some(:no_room) { expect wanted.pack(codes, 1).is_empty() }

  (added, cause)
}

// These spaces are so small that the usual search never gives up.
fn expect_full_search(issued: [Text], wanted: Constraints, count: Size, seed: Int) {
  (added, cause) = checked_extension(issued, wanted, count, Search { seed })
  expect cause is not some(:gave_up)
  expect added.size >= wanted.pack(issued, count).size
}

type Small = Int where 1 <= it <= 4
type Count = Int where 0 <= it <= 30

test "new codes meet every constraint, and no room means no room" (
  issued: Codes,
  runs: Codes,
  distance: Small,
  count: Count,
  seed: Int,
) {
  forbidden = runs.first_items(2).map(spelled)
  wanted = Constraints { alphabet: "abé", length: 4, distance, forbidden }
  expect_full_search(issued.first_items(3).map(spelled), wanted, count, seed)
}

table Space | alphabet: Str | longest: Size {
  one       | "a"           | 5
  two       | "éa"          | 7
  three     | "béa"         | 5
  four      | "😀aéb"       | 4
  seven     | "zé€a1b😀"    | 3
}

// Short runs and codes from the alphabet itself are the ones that get in the way.
// A test that calls this is run both with quotas and without.
fn crowded(space: Space, edit rng: random.Rng) -> (List<Text>, Constraints) {
  length = 1 + rng.below(space.longest)
  var issued = List<Text>(), forbidden = List<Text>()
  for _ in 0..rng.below(4) {
    issued.push(some_word(space, 1 + rng.below(length + 2), edit rng))
  }

  for _ in 0..rng.below(4) { forbidden.push(some_word(space, 1 + rng.below(3), edit rng)) }

  distance = 1 + rng.below(length)
  quotas = if each(false, true) { model.some_quotas(space.alphabet, length, edit rng) } else { [] }
  (issued, Constraints { alphabet: space.alphabet, length, distance, forbidden, quotas })
}

fn some_word(space: Space, length: Size, edit rng: random.Rng) -> Text {
  symbols = space.alphabet.char_list()
  Text.from_chars(List.filled_by(length, _ => symbols[rng.below(symbols.size)]))
}

test "any alphabet and length give as many codes as packing in order would" (
  space: Space,
  count: Count,
  seed: Int,
) {
  var rng = random.new(seed)
  (issued, wanted) = crowded(space, edit rng)
  expect_full_search(issued, wanted, count, seed)
}

// Random codes sometimes fit better than packed ones, and then those are the ones to keep.
test "asking for more codes never gives fewer" (space: Space, seed: Int) {
  var rng = random.new(seed), most = 0
  (issued, wanted) = crowded(space, edit rng)
  rules = rules_for(wanted)
  for count in 1..=30 {
    var set = CodeSet.new(issued)
    _ = set.extend(rules, count, Search { seed })
    expect set.codes.size >= most
    most = set.codes.size
  }
}

test "a search with few refusals is right about its shortfall" (
  space: Space,
  max_refusals: Count,
  seed: Int,
) {
  var rng = random.new(seed)
  (issued, wanted) = crowded(space, edit rng)
  (added, cause) = checked_extension(issued, wanted, 30, Search { seed, max_refusals })
  words = model.all_words(wanted.alphabet, wanted.length)
  if cause is some(:gave_up) {
    expect max_refusals < 2 * words.size
    expect not words.first_items(max_refusals / 2).any(word => wanted.allow(word, issued + added))
  }
}

test "all the words with a start that's ruled out cost one refusal" (
  space: Space,
  max_refusals: Count,
  seed: Int,
) {
  var rng = random.new(seed)
  (issued, wanted) = crowded(space, edit rng)
  (added, cause) = checked_extension(issued, wanted, 30, Search { seed, max_refusals })
  (packed, is_finished) = wanted.pack_within(issued, 30, max_refusals)
  expect added.size >= packed.size
  if is_finished and packed.is_empty() { expect cause == :no_room }
}

test "the one word that's allowed is found, wherever it comes in the order" {
  (alphabet, length) = each(("a", 3), ("éa", 1), ("éa", 5), ("b😀a", 3), ("zé€a1b😀", 2))
  words = model.all_words(alphabet, length)
  for only in words {
    others = words.filter(word => word != only)
    var banned = CodeSet.new(), taken = CodeSet.new(others)
    expect banned.extend(Rules.new(alphabet, length, 1, others), 2)
      == :shortfall([only], 1, :no_room)
    expect taken.extend(Rules.new(alphabet, length, 1), 2) == :shortfall([only], 1, :no_room)
  }
}

test "a built set corrects any two slips" {
  var set = CodeSet.new()
  expect set.extend(Rules.new("abc", length: 9, distance: 5), 4) is :complete(_)
  expect set.radius() == 2
  for id, code in set.codes {
    for damaged in model.damaged(code, "abcx", 2) {
      expect set.read(damaged + set.codes[0]) is :found(closest) and closest.id == id
    }
  }
}
