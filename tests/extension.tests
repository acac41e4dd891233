import labels { CodeSet, Rules, Search }
import ./model { Codes, Constraints, spelled }

fn dna(length: Size) -> Rules { Rules.new("ACGT", length, 3, labels.repeats("ACGT", 3)) }

test "a set grows around its issued codes, and can grow again" {
  issued: List<Text> = ["AAAAAAAA", "legacy-7"]
  var set = CodeSet.new(issued)
  :complete(first) = set.extend(dna(8), 20) else panic("there's room")
  :complete(second) = set.extend(dna(9), 10) else panic("there's room")
  expect first.size == 20 and second.size == 10
  expect set.codes == issued + first + second
  expect set.radius() == 1
}

fn seeded(seed: Int) -> List<Text> {
  var set = CodeSet.new()
  _ = set.extend(dna(10), 5, Search { seed })
  set.codes
}

expect seeded(1) == seeded(1) and seeded(1) != seeded(2)

test "a shortfall says how many codes are missing, and that no more fit" {
  var set = CodeSet.new(["AAA"])
  expect set.extend(Rules.new("AB", 3, 3), 5) == :shortfall(["BBB"], missing: 4, cause: :no_room)
  expect set.codes == ["AAA", "BBB"]
  expect set.extend(Rules.new("AB", 3, 3), 0) == :complete([])
}

test "a request that random codes can't fill is packed in order" {
  var set = CodeSet.new()
  expect set.extend(Rules.new("ACGT", 6, 3), 36) is :complete(_)
  expect set.codes[0] == "AAAAAA" and set.codes.is_sorted() and set.radius() == 1
}

test "a search that gives up doesn't say that there's no room" {
  var set = CodeSet.new()
  outcome = set.extend(dna(8), 1 << 56, Search { max_refusals: each(0, 1, 50) })
  expect outcome == :shortfall(set.codes, missing: (1 << 56) - set.codes.size, cause: :gave_up)
  expect not set.codes.is_empty()
}

test "rules that no long code can meet end in a shortfall" {
  var set = CodeSet.new()
  outcome = set.extend(Rules.new("AB", 100, 1, ["AA", "BB", "ABA"]), 1, Search { max_refusals: 99 })
  expect outcome == :shortfall([], missing: 1, cause: :no_room)
}

type Small = Int where 1 <= it <= 4
type Count = Int where 0 <= it <= 30

test "new codes meet every constraint, and no room means no room" (
  issued: Codes,
  runs: Codes,
  distance: Small,
  count: Count,
  seed: Int,
) {
  forbidden = runs.first_items(2).map(spelled)
  wanted = Constraints { alphabet: "abé", length: 4, distance, forbidden }
  var codes = issued.first_items(3).map(spelled), set = CodeSet.new(codes)
  rules = Rules.new(wanted.alphabet, wanted.length, wanted.distance, wanted.forbidden)
  (added, missing) = match set.extend(rules, count, Search { seed }) {
    :complete(added) => (added, 0)
    :shortfall(added, missing, cause) => {
      expect missing > 0 and cause == :no_room
      expect not model.all_words("abé", 4).any(word => wanted.allow(word, set.codes))
      (added, missing)
    }
  }

  expect added.size + missing == count
  for code in added {
    expect wanted.allow(code, codes)
    codes.push(code)
  }

  expect set.codes == codes
  expect set.radius() == CodeSet.new(codes).radius()
}

test "a built set corrects any two slips" {
  var set = CodeSet.new()
  expect set.extend(Rules.new("abc", length: 9, distance: 5), 4) is :complete(_)
  expect set.radius() == 2
  for id, code in set.codes {
    for damaged in model.damaged(code, "abcx", 2) {
      expect set.read(damaged + set.codes[0]) is :found(closest) and closest.id == id
    }
  }
}
