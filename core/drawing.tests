// Draws under quotas are tested in mending.tests.

import ../test/pickups

test "a draw steers round forbidden runs" (seed: Int) {
  var rng = random.new(seed)
  candidate = draw(Rules.new("aé", 60, 1, ["aa", "éé"]), edit rng)
  expect candidate == "aé".repeat(30) or candidate == "éa".repeat(30)
}

// Each count should be near 200. With a forbidden symbol, some picks are made a second time.
test "draws use every symbol that's allowed about as often" {
  (alphabet, forbidden) = each(("aé", "?"), ("aé€", "é"), (pickups.alphabet[..], "2"))
  rules = Rules.new(alphabet, 4, 1, [forbidden])
  allowed = rules.alphabet.filter(symbol => "{symbol}" != forbidden)
  var rng = random.new(1)
  words = List.filled_by(200 * allowed.size, _ => draw(rules, edit rng).char_list())
  for at in 0..rules.length {
    for symbol in allowed { expect 150 <= words.count(word => word[at] == symbol) <= 250 }
  }
}

test "a draw stops at a dead end" (seed: Int) {
  var rng = random.new(seed)
  expect draw(Rules.new("ab", 5, 1, ["a", "bbb"]), edit rng) == "bb"
}
