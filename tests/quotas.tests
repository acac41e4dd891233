import labels { CodeSet, InvalidRules, Misfit, Quota, Refusal, Rules, Search }
import random
import ../test/pickups
import ./helpers { complaint, quota, rules_for, stretch }
import ./model { Codes, Constraints, spelled }

fn tag_rules(quotas: [Quota]) -> Rules {
  Rules.new("ACGT", length: 8, distance: 3, forbidden: labels.repeats("ACGT", 3), quotas)
}

fn balanced() -> Rules {
  tag_rules([quota("GC", 3, 5), quota("G", 0, 1, stretch(0, 1))])
}

fn fault_of(second: Quota) -> Text {
  complaint("ACGT", 8, 3, labels.repeats("ACGT", 3), [quota("GC", 3, 5), second])
    .trim_prefix("quota 1 is invalid: ")
}

const bad_stretch = "its stretch is empty, or isn't wholly inside the code"
const bad_least = "its least is negative, or above its most or its stretch's size"

test fault_of {
  quota("", 0, 1)                  => "its group is empty"
  quota("", 3, 2, stretch(9, 8))   => "its group is empty"
  quota("gc", 3, 5)                => "g isn't in the alphabet"
  quota("GN", 9, 2)                => "N isn't in the alphabet"
  quota("Gé", 0, 1, stretch(7, 8)) => "é isn't in the alphabet"
  quota("G", 0, 1, stretch(7, 8))  => bad_stretch
  quota("G", 0, 1, stretch(-1, 0)) => bad_stretch
  quota("G", 0, 0, stretch(3, 2))  => bad_stretch
  quota("G", -1, 1, stretch(Int.min_value(), Int.max_value())) => bad_stretch
  quota("G", -1, 2)                => bad_least
  quota("G", 3, 2)                 => bad_least
  quota("G", 0, -1)                => bad_least
  quota("G", 9, 9)                 => bad_least
  quota("G", 3, 3, stretch(0, 1))  => bad_least
  quota("G", 2, 2, stretch(0, 1))  => "fine"
  quota("G", 1, 1, stretch(7, 7))  => "fine"
  quota("G", 0, 99)                => "fine"
  quota("G", 8, Int.max_value())   => "fine"
  quota("GGC", 3, 5)               => "fine"
  quota("AT", 6, 8)                => "fine"
}

test "the first quota with a fault is named, after every other reason" {
  expect tag_rules([quota("G", 3, 2), quota("", 0, 1)]) fails InvalidRules.invalid_quota(
    0,
    :least_out_of_range,
  )
  expect Rules.new("ACGT", 8, 3, ["ggc"], [quota("gc", 3, 5)]) fails :wrong_case("ggc")
  expect Rules.new("ACGT", 8, 9, [], [quota("", 3, 5)]) fails :distance_out_of_range(9)
}

fn refusal(rules: Rules, issued: [Text], candidate: Str) -> Refusal? {
  var set = CodeSet.new(issued)
  set.add(rules, candidate) catch e {
    expect set.codes == issued
    return e
  }

  expect set.codes == issued + [candidate]
  none
}

fn answer(also_issued: List<Text>, candidate: Str) -> Text {
  issued: List<Text> = ["ACGTACGT", "ATATATAT"]
  "{refusal(balanced(), issued + also_issued, candidate) else return "added"}"
}

test answer {
  [], "ATATACGC"           => "added"
  [], "ATCGCGAC"           => "added"
  [], "ATATATGC"           => "it misses quota 0, with a count of 2"
  [], "GGCGCCAC"           => "it misses quota 0, with a count of 7"
  [], "GGATCATC"           => "it misses quota 1, with a count of 2"
  [], "ATAT"               => "it has 4 symbols"
  [], "ATATATAN"           => "N isn't in the alphabet"
  [], "AAATATAT"           => "it has the forbidden run AAA"
  [], "ACGTACGA"           => "its distance from code 0 is only 1"
  ["acgtacgt"], "ATGCGCGC" => "it misses quota 0, with a count of 6"
  ["acgtacgt"], "ATCGCGAC" => "code 2 has a letter in the wrong case"
}

test "a symbol that's in a group twice counts once" {
  expect refusal(tag_rules([quota("GC", 3, 5), quota("GGC", 3, 5)]), [], "ATCGCGAC") is none
}

test "positions count symbols, and not bytes" {
  rules = Rules.new("aé😀", length: 3, distance: 1, quotas: [quota("é", 1, 1, stretch(1, 1))])
  expect refusal(rules, [], "😀éa") is none
  expect refusal(rules, [], "é😀a") == :missed_quota(place: 0, count: 0)
}

test "a new code keeps its distance from an issued one that misses a quota" {
  expect refusal(balanced(), ["ATATATGC"], "ATATACGC") == :too_close(id: 0, distance: 1)
}

test "a candidate is refused for the first quota that the model says it misses" (seed: Int) {
  var rng = random.new(seed)
  quotas = model.some_quotas("aé😀", 4, edit rng)
  rules = Rules.new("aé😀", length: 4, distance: 1, quotas: quotas)
  for word in model.all_words("aé😀", 4) {
    match quotas.find_where(asked => not model.meets(asked, word)) {
      some(place) => {
        expect refusal(rules, [], word)
          == :missed_quota(place, model.count_for(quotas[place], word))
      }
      none => { expect refusal(rules, [], word) is none }
    }
  }
}

test "an audit lists the codes that miss the rules, which still read as they did" {
  set = CodeSet.new([
    "ACGTACGT", "ATATATAT", "ACGT", "acgtacgt", "GGATCATC", "AAATATAT", "ACGTACGT",
  ])
  expect set.misfits(balanced()) == [
    Misfit { id: 1, reason: :missed_quota(place: 0, count: 0) },
    Misfit { id: 2, reason: :wrong_length(4) },
    Misfit { id: 3, reason: :unknown_symbol('a') },
    Misfit { id: 4, reason: :missed_quota(place: 1, count: 2) },
    Misfit { id: 5, reason: :forbidden_run("AAA") },
  ]

  expect set.read("ATATATATGG") is :found(tag) and tag.id == 1 and tag.repairs.is_empty()
  expect CodeSet.new().misfits(balanced()).is_empty()
}

test "an audit lists what the model wouldn't allow, with a candidate's reasons" (
  issued: Codes,
  seed: Int,
) {
  var rng = random.new(seed)
  quotas = model.some_quotas("aé", 3, edit rng)
  wanted = Constraints { alphabet: "aé", length: 3, distance: 3, forbidden: ["éé", "aé"], quotas }
  rules = rules_for(wanted)
  codes = issued.map(spelled) + model.all_words("aéA", 3)
  var expected = List<Misfit>()
  for id, code in codes {
    if wanted.allow(code, []) { continue }
    expected.push(Misfit { id, reason: refusal(rules, [], code) else panic("{code} was added") })
  }

  expect CodeSet.new(codes).misfits(rules) == expected
}

test "quotas that few words meet, or none, end in no room" {
  var set = CodeSet.new()
  expect set.extend(Rules.new("AB", 4, 1, ["AA"], [quota("A", 2, 4)]), 5)
    == :shortfall(set.codes, missing: 2, cause: :no_room)
  expect set.codes.sorted() == ["ABAB", "ABBA", "BABA"]

  var empty = CodeSet.new()
  clashing = Rules.new("ACGT", 6, 3, quotas: [quota("GC", 4, 6), quota("AT", 4, 6)])
  expect empty.extend(clashing, 1) == :shortfall([], missing: 1, cause: :no_room)
}

test "a quota that rules out every word leaves no room, however low the limit" {
  hopeless = each(quota("TGCA", 0, 29), quota("ACGT", 0, 0, stretch(29, 29)))
  var set = CodeSet.new()
  expect set.extend(Rules.new("ACGT", 30, 1, quotas: [hopeless]), 1, Search { max_refusals: 0 })
    == :shortfall([], missing: 1, cause: :no_room)
}

test "a tight quota doesn't use up the search" {
  rules = Rules.new("ACGT", length: 30, distance: 1, quotas: [quota(each("A", "T"), 29, 30)])
  search = each(Search { max_refusals: 10_000 }, Search {})
  var set = CodeSet.new()
  expect set.extend(rules, 100, search) == :shortfall(set.codes, missing: 9, cause: :no_room)
  expect set.codes.size == 91
}

// The sweep would give the same codes for each seed, and more of them would differ near the end.
test "codes under a tight quota still vary with the seed" {
  rules = Rules.new("ACGT", length: 30, distance: 1, quotas: [quota("A", 29, 30)])
  var first = CodeSet.new(), second = CodeSet.new()
  expect first.extend(rules, 60, Search { seed: 0 }) is :complete(_)
  expect second.extend(rules, 60, Search { seed: 1 }) is :complete(_)
  expect first.codes.sorted() != second.codes.sorted()
  for set in [first, second] {
    expect 20 <= set.codes.count(code => code.starts_with("A".repeat(15))) <= 40
  }
}

// A million random tries would be far over a test's time limit.
test "a shape that can't be met soon ends in no room" {
  shape = [quota("ABCDEFGH", 2, 2, stretch(0, 1)), quota("23456789", 7, 7)]
  var set = CodeSet.new()
  expect set.extend(Rules.new("23456789ABCDEFGH", 8, 3, quotas: shape), 1)
    == :shortfall([], missing: 1, cause: :no_room)
}

fn first_codes(rules: Rules, count: Size, seed: Int = 0) -> Text {
  var set = CodeSet.new()
  :complete(added) = set.extend(rules, count, Search { seed }) else panic("there's room")
  added.join(" ")
}

fn with_letters_apart(letters: Size) -> Rules {
  pairs = model.all_words(pickups.letters, 2)
  Rules.new(pickups.alphabet, 8, 3, pairs, [quota(pickups.letters, letters, letters)])
}

test "rules with both runs and quotas give the codes that their seed has always given" {
  expect first_codes(with_letters_apart(2), 5) == "9T59339D 52496F5P 7J2R2767 4B78327J H9353X52"
  expect first_codes(with_letters_apart(4), 4) == "Z37X5F3Z 2R7F6P9E D8F8J47Y Z9G6Y3G2"
  expect first_codes(Rules.new("ab", 20, 1, ["aa", "bbb"], [quota("a", 7, 7)]), 3)
    == "bbabbabbabababbabbab abbabbabbabbabbabbab bababbabbabbabbababb"
  expect first_codes(Rules.new("ACGT", 12, 3, ["GG", "CCC"], [quota("GC", 9, 9)]), 3, seed: -7)
    == "TCGCCGAACGCC GCGCGACGCACA ACGCGTCGCGCT"
}

// The order shows where the random codes stop and the sweep takes over.
test "a quota that few words meet gives them in the order that it always has" {
  var set = CodeSet.new()
  expect set.extend(Rules.new("ACGT", 6, 1, quotas: [quota("A", 5, 6)]), 20)
    == :shortfall(set.codes, missing: 1, cause: :no_room)
  expect set.codes.size == 19
  expect set.codes[..3].join(" ") == "AAAAAC AAAAAA AAAAAT"
  expect set.codes[15..].join(" ") == "ACAAAA AAACAA ATAAAA AAAATA"
}
