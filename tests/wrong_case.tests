import labels { CodeSet, Rules }
import random
import ./helpers { complaint }
import ./model

test complaint {
  "ACGT", 8, 3, ["AAA", "GGc", "ttt"] => "the forbidden run GGc has a letter in the wrong case"
  "acgt", 8, 3, ["GGC"]               => "the forbidden run GGC has a letter in the wrong case"
  "ACGT", 8, 3, ["NNa"]               => "the forbidden run NNa has a letter in the wrong case"
  "ACGT", 8, 3, ["a-c"]               => "the forbidden run a-c has a letter in the wrong case"
  "ACGT", 8, 3, ["UUU", "uuu"]        => "fine"
  "aAbB", 8, 3, ["aa", "BB"]          => "fine"
  "ÉÀ[@", 8, 3, ["éé", "\{`"]         => "fine"
  "ACGT", 8, 3, ["ggc", ""]           => "a forbidden run is empty, which would forbid every code"
  "ACGA", 8, 3, ["ggc"]               => "the alphabet has A twice"
}

const mixed: List<Text> = ["TTGACCAG", "acgtacgt", "ttttgggg"]

fn answer(issued: List<Text>, alphabet: Str, length: Size, candidate: Str) -> Text {
  var set = CodeSet.new(issued)
  set.add(Rules.new(alphabet, length, distance: 3, forbidden: ["TTT"]), candidate) catch e {
    return "{e}"
  }

  "added"
}

test answer {
  mixed, "ACGT", 8, "ACGTACGT"                => "code 1 has a letter in the wrong case"
  mixed, "ACGT", 8, "TTGACCAG"                => "code 1 has a letter in the wrong case"
  mixed, "ACGT", 8, "ACGT"                    => "it has 4 symbols"
  mixed, "ACGT", 8, "ACGTACGt"                => "t isn't in the alphabet"
  mixed, "ACGT", 8, "ACGTTTGT"                => "it has the forbidden run TTT"
  ["ACGTNCGT", "x-17"], "ACGT", 8, "TTGACCAG" => "added"
  ["aaaa"], "aAbB", 4, "AAAA"                 => "added"
  ["éééé"], "ÉÀ", 4, "ÉÉÉÉ"                   => "added"
}

test "a set with a code in the wrong case isn't extended, and still reads as it did" {
  var set = CodeSet.new(mixed)
  rules = Rules.new("ACGT", length: 8, distance: 3)
  expect set.extend(rules, 3) == :shortfall([], 3, :wrong_case(1))
  expect set.extend(rules, 0) == :complete([])
  expect set.codes == mixed
  expect set.read("acgtacgt") is :found(tag) and tag.id == 1 and tag.repairs.is_empty()
  expect labels.distance("acgtacgt", "ACGTACGT") == 8
}

test "the wrong case is reported before a lack of room" {
  var set = CodeSet.new(["AC", "ac"])
  expect set.extend(Rules.new("ACGT", 8, 3), 3) == :shortfall([], 3, :wrong_case(1))
}

test "a generated code is in the wrong case for rules in the other one" {
  var set = CodeSet.new(["12345678"])
  expect set.extend(Rules.new("acgt", 8, 3), 2) is :complete(_)
  expect set.extend(Rules.new("ACGT", 8, 3), 2) == :shortfall([], 2, :wrong_case(1))
  expect set.extend(Rules.new("ACGTacgt", 8, 3), 2) is :complete(_)
}

// The ends of both ranges of letters, their neighbors, which are also 32 apart, and letters whose
// cases only Unicode pairs, such as the Kelvin sign and k.
const lookalikes = "AaZzKk@`[\{Éé\u{212a}"

fn some_texts(edit rng: random.Rng) -> List<Text> {
  symbols = lookalikes.char_list()
  var texts = List<Text>()
  for _ in 0..rng.below(5) {
    texts.push(
      Text.from_chars(List.filled_by(1 + rng.below(2), _ => symbols[rng.below(symbols.size)]))
    )
  }

  texts
}

test "exactly the model's wrong cases are refused, and the first is named" (seed: Int) {
  var rng = random.new(seed)
  alphabet = "0" + Text.from_chars(lookalikes.char_list().filter(_ => rng.below(2) == 0))
  expect_model_cases(alphabet, some_texts(edit rng))
}

test "an alphabet with no letters has no wrong case" {
  texts: List<Text> = ["k", "\u{212a}", "Ék", "A"]
  expect model.first_in_wrong_case("0", texts) is none
  expect_model_cases("0", texts)
}

// The alphabet has to have a 0.
fn expect_model_cases(alphabet: Str, texts: [Text]) {
  rules = Rules.new(alphabet, length: 8, distance: 1)
  var set = CodeSet.new(texts)
  match model.first_in_wrong_case(alphabet, texts) {
    some(id) => {
      expect Rules.new(alphabet, 8, 1, texts) fails :wrong_case(run) and run == texts[id]
      expect set.add(rules, "00000000") fails :wrong_case(named) and named == id
      expect set.extend(rules, 2) == :shortfall([], 2, :wrong_case(id))
      expect set.codes == texts
    }
    none => {
      expect Rules.new(alphabet, 8, 1, texts) succeeds
      expect set.add(rules, "00000000") succeeds
      outcome = set.extend(rules, 2)
      if alphabet == "0" {
        expect outcome == :shortfall([], 2, :no_room)  // Its one word has just been added.
      } else {
        expect outcome is :complete(_)
      }
    }
  }
}
