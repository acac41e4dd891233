// Mends the words that `draw` starts from, which is the only way that a search calls `mend`.

import ../tests/helpers { quota, stretch }
import ../tests/model
import ./drawing { draw }

// Returns those of 2,000 draws that meet the rules.
fn good_draws(rules: Rules) -> List<Text> {
  wanted = model.Constraints {
    alphabet: Text.from_chars(rules.alphabet),
    length: rules.length,
    distance: rules.distance,
    forbidden: rules.forbidden,
    quotas: rules.quotas,
  }

  var rng = random.new(1)
  List.filled_by(2000, _ => draw(rules, edit rng)).filter(word => wanted.allow(word, []))
}

// Each count should be near 250. The second quota says nothing new, and mustn't tip the balance.
test "draws put a group in every position about as often" {
  (rare, common) = each(("a", "bcdé"), ("bcdé", "a"))
  both = [quota(rare, 1, 1), quota(common, 7, 7)]
  words = good_draws(Rules.new("abcdé", 8, 1, [], both[..each(1, 2)]))
  expect words.size == 2000
  for at in 0..8 {
    expect 200 <= words.count(word => rare.char_list().has(word.char_list()[at])) <= 300
  }
}

// Returns how many good draws have a symbol of the first quota's group, in each position.
fn spread(runs: [Text], wanted: [Quota]) -> List<Int> {
  words = good_draws(Rules.new("abé", 6, 1, runs, wanted)).map(word => word.char_list())
  List.filled_by(6, at => words.count(word => wanted[0].group.contains("{word[at]}")))
}

// Two counts out of 2,000 draws have a standard deviation of up to 32 between them.
fn expect_alike(a: [Int], b: [Int]) {
  for at in 0..a.size { expect (a[at] - b[at]).abs() <= 150 }
}

test "draws favor neither end, so mirroring the rules mirrors their spread" {
  var rng = random.new(each(0..25))
  wanted = model.some_quotas("abé", 6, edit rng)
  runs = rng.sample(model.all_words("abé", rng.between(2, 3)), 4)
  mirrored_runs = runs.map(run => Text.from_chars(run.char_list().reversed()))
  mirrored = wanted.map(each_quota => Quota {
    ..each_quota,
    stretch: each_quota.stretch.map(part => stretch(5 - part.last, 5 - part.first)),
  })

  expect_alike(spread(runs, wanted), spread(mirrored_runs, mirrored).reversed())
}

test "runs that rule out no word leave the spread as it is" {
  var rng = random.new(each(0..10))
  count = rng.between(1, 2)
  wanted = [quota(each("a", "bé"), count, count)]
  words = model.all_words("abé", 6).filter(word => model.meets(wanted[0], word))
  idle = model.all_words("abé", count + 2).filter(run => not words.any(word => word.contains(run)))
  expect_alike(spread(idle.filter(_ => rng.chance(0.7)), wanted), spread([], wanted))
}

test "draws have every count that a quota allows" {
  words = good_draws(Rules.new("ACGT", 8, 1, [], [quota("GC", 3, 5)]))
  for count in 3..=5 {
    expect words.count(word => word.count("G") + word.count("C") == count) >= 500
  }
}

test "a mended draw has no forbidden run" {
  runs: List<Text> = ["GG", "CCC", "GCAG"]
  rules = Rules.new("ACGT", 20, 1, runs, [quota("GC", 16, 16)])
  var rng = random.new(1)
  for _ in 0..500 {
    word = draw(rules, edit rng)
    expect not runs.any(run => word.contains(run))
  }

  expect good_draws(rules).size >= 1800
}

// Left to chance, such a word has about 24 of "a", and changing any one symbol inside makes a run.
test "draws meet a quota though the runs hold each symbol in place" {
  count = each(21, 27, 30)
  rules = Rules.new("ab", 60, 1, ["aa", "bbb"], [quota("a", count, count)])
  var rng = random.new(1)
  for _ in 0..100 {
    word = draw(rules, edit rng)
    expect word.count("a") == count and not word.contains("aa") and not word.contains("bbb")
  }
}

// Moving an "a" to the end breaks two quotas before it mends one.
test "most draws meet quotas that pull against each other" {
  at_end = quota("a", 4, 4, stretch(8, 11))
  expect good_draws(Rules.new("abc", 12, 1, [], [quota("a", 4, 4), quota("bc", 8, 8), at_end])).size
    >= 1800
}
