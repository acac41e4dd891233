import labels { CodeSet, InvalidRules, Refusal, Rules }
import ./helpers { complaint, rules_for }
import ./model { Codes, Constraints, spelled }

test complaint {
  "AC", 4, 4, ["xyz"]   => "fine"
  "A", 1, 1, []         => "fine"
  "", 4, 3, []          => "the alphabet is empty"
  "ACA", 4, 3, []       => "the alphabet has A twice"
  "AC", 0, 1, []        => "a code can't have a length of 0"
  "AC", 1 << 60, 1, []  => "a code can't have a length of 1152921504606846976"
  "AC", 4, 0, []        => "the distance is 0, and not from 1 to the length"
  "AC", 4, 5, []        => "the distance is 5, and not from 1 to the length"
  "AC", 4, 3, ["A", ""] => "a forbidden run is empty, which would forbid every code"
  "AA- ", 8, 0, []      => "the alphabet has the gap '-'"
  "A -", 0, 1, []       => "the alphabet has the gap ' '"
  "AB-", 8, 3, []       => "the alphabet has the gap '-'"
  "A_–\t", 8, 3, []     => "fine"
}

expect labels.repeats("Aé", 3) == ["AAA", "ééé"]

fn answer(candidate: Str) -> Text {
  var set = CodeSet.new(["TTTTTT", "ACACA"])
  set.add(Rules.new("ACGT", length: 5, distance: 3, forbidden: ["GGG"]), candidate) catch e {
    return "{e}"
  }

  "added"
}

test answer {
  "GGCGG" => "added"
  "GGCG"  => "it has 4 symbols"
  "GGcGG" => "c isn't in the alphabet"
  "GCGGG" => "it has the forbidden run GGG"
  "ACACA" => "its distance from code 1 is only 0"
  "CACAG" => "its distance from code 1 is only 1"
  "TTTGG" => "its distance from code 0 is only 2"
}

test "the run that's named is the first in the list that a candidate has" (runs: Codes) {
  forbidden = runs.map(spelled)
  rules = Rules.new("abé", length: 5, distance: 1, forbidden)
  for candidate in model.all_words("abé", 5) {
    var set = CodeSet.new()
    match forbidden.first_where(run => candidate.contains(run)) {
      some(first) => {
        expect set.add(rules, candidate) fails :forbidden_run(run) and run == first
      }
      none => { expect set.add(rules, candidate) succeeds }
    }
  }
}

test "a run that has a gap, or is longer than a code, forbids nothing" {
  var set = CodeSet.new()
  expect set.add(Rules.new("ACGT", 4, 1, ["A-C", "G T", "ACGTA"]), "ACGT") succeeds
}

test "rules are equal if they were made alike" {
  expect Rules.new("AC", 4, 3, ["AA"]) == Rules.new("AC", 4, 3, ["AA"])
  expect Rules.new("AC", 4, 3, ["AA"]) != Rules.new("AC", 4, 3, ["CC"])
}

type Small = Int where 1 <= it <= 3

test "a candidate is added exactly when the model allows it" (issued: Codes, distance: Small) {
  wanted = Constraints { alphabet: "aé", length: 4, distance, forbidden: ["éaé"] }
  rules = rules_for(wanted)
  var codes = issued.first_items(2).map(spelled), set = CodeSet.new(codes)
  for candidate in issued.map(spelled) + model.all_words("aéb", 4) {
    if wanted.allow(candidate, codes) {
      set.add(rules, candidate)
      codes.push(candidate)
    } else {
      expect set.add(rules, candidate) fails Refusal
    }

    expect set.codes == codes
  }

  expect set.radius() == CodeSet.new(codes).radius()
}
