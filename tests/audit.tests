import labels { CodeSet, EmptyCode, Pair }
import ./model { Codes, spelled }

fn radius(codes: List<Text>) -> Size? { CodeSet.new(codes).radius() }

test radius {
  ["AAAAA", "CCCCC"]          => 2
  ["AAAAA", "CCCCC", "CCGGG"] => 1
  ["AAAA", "CCCC"]            => 1
  ["AAAA", "AACC"]            => 0
  ["AAAAAAA"]                 => 3
  ["AAAAAAA", "C"]            => 0
  ["AC", "ACGT"]              => none
  ["ACGT", "ACGT"]            => none
  []                          => none
}

test "an empty code is refused" {
  expect CodeSet.new(["AC", ""]) fails EmptyCode { id: 1 }
  expect "{EmptyCode { id: 1 }}" == "issued code 1 is empty"
}

test "an audit finds a code that was issued twice" {
  set = CodeSet.new(["ACGT", "TTTT", "ACGT"])
  expect set.codes == ["ACGT", "TTTT", "ACGT"]
  expect set.closest_pairs() == [Pair { first: 0, second: 2, distance: 0 }]
}

test "an audit lists the model's pairs" (issued: Codes) {
  codes = issued.map(spelled)
  set = CodeSet.new(codes)
  expect set.codes == codes

  var pairs = List<Pair>()
  for first in 0..codes.size {
    for second in first + 1..codes.size {
      pairs.push(Pair { first, second, distance: model.distance(codes[first], codes[second]) })
    }
  }

  pairs.sort_by(pair => pair.distance)
  for limit in [0, 1, 3, 1 << 56] {
    expect set.pairs_within(limit) == pairs.filter(pair => pair.distance <= limit)
  }

  expect set.closest_pairs() == pairs.filter(pair => pair.distance == pairs[0].distance)
  if pairs.first() is some(closest) {
    expect set.radius() == if closest.distance == 0 { none } else { (closest.distance - 1) / 2 }
  }
}
