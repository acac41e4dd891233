import labels { CodeSet, EmptyCode, Pair }
import ./checks { expect_model_audit }
import ./model { Codes, spelled }

fn radius(codes: List<Text>) -> Size? { CodeSet.new(codes).radius() }

test radius {
  ["AAAAA", "CCCCC"]          => 2
  ["AAAAA", "CCCCC", "CCGGG"] => 1
  ["AAAA", "CCCC"]            => 1
  ["AAAA", "AACC"]            => 0
  ["AAAAAAA"]                 => 3
  ["AAAAAAA", "C"]            => 0
  ["AC", "ACGT"]              => none
  ["ACGT", "ACGT"]            => none
  []                          => none
}

test "an empty code is refused" {
  expect CodeSet.new(["AC", ""]) fails EmptyCode { id: 1 }
  expect "{EmptyCode { id: 1 }}" == "issued code 1 is empty"
}

test "an audit finds a code that was issued twice" {
  set = CodeSet.new(["ACGT", "TTTT", "ACGT"])
  expect set.codes == ["ACGT", "TTTT", "ACGT"]
  expect set.closest_pairs() == [Pair { first: 0, second: 2, distance: 0 }]
}

test "an audit lists the model's pairs" (issued: Codes) {
  codes = issued.map(spelled)
  set = CodeSet.new(codes)
  expect set.codes == codes
  expect_model_audit(set)
}
