import ../tests/helpers { quota, stretch }
import ../tests/model { Codes, spelled }

fn swept(rules: Rules, codes: [Text] = []) -> List<Text> {
  var sweep = Sweep.new(), candidates = List<Text>(), known = Index.new()
  for code in codes { known.add(code.char_list()) }
  while sweep.next(rules, known) is some(candidate) { candidates.push(candidate) }
  candidates
}

expect swept(Rules.new("ba", 3, 1, ["bb"])) == ["bb", "bab", "baa", "abb", "aba", "aab", "aaa"]

expect swept(Rules.new("ab", 3, 3), ["aaa"]) == ["a", "ba", "bba", "bbb"]
expect swept(Rules.new("ab", 3, 1), ["ab"]) == ["aaa", "aab", "ab", "baa", "bab", "bba", "bbb"]

test "a sweep stops at a start that has too many from a group, or too few positions left" {
  expect swept(Rules.new("ab", 4, 1, [], [quota("a", 1, 1)]))
    == ["aa", "aba", "abba", "abbb", "baa", "baba", "babb", "bbaa", "bbab", "bbba", "bbbb"]

  expect swept(Rules.new("ab", 4, 1, [], [quota("b", 2, 2, stretch(1, 2))]))
    == ["aa", "aba", "abba", "abbb", "ba", "bba", "bbba", "bbbb"]
}

test "a sweep leaves a start as soon as a new code crowds it out" {
  rules = Rules.new("abc", 4, 4)
  var sweep = Sweep.new(), codes = Index.new()
  expect sweep.next(rules, codes) == "aaaa"
  codes.add("aaaa".char_list())
  expect sweep.next(rules, codes) == "a"
  expect sweep.next(rules, codes) == "ba"
}

test "a sweep misses no word that's allowed" (runs: Codes) {
  forbidden = runs.map(spelled)
  proposed = Set.of(swept(Rules.new("abé", 4, 1, forbidden)))
  for word in model.all_words("abé", 4) {
    expect proposed.has(word) or forbidden.any(run => word.contains(run))
  }
}
