import ../tests/model { Codes, Word, spelled }

type Limit = Int where -1 <= it <= 5

fn index_of(words: [Text]) -> Index {
  var index = Index.new()
  for word in words { index.add(word.char_list()) }
  index
}

fn expect_same_as_a_scan(words: [Text], query: Str, measure: Measure, limit: Int) {
  var near = List<Hit>()
  for id, word in words {
    slips = match measure {
      :reading => model.slips_to_a_start(word, query)
      :separation => model.distance(word, query)
    }

    if slips <= limit { near.push(Hit { id, slips }) }
  }

  index = index_of(words)
  expect index.search(query.char_list(), measure, limit, :all).sorted_by(hit => hit.id) == near
  first = index.search(query.char_list(), measure, limit, :first)
  expect first.size == min(near.size, 1) and first.all(hit => near.has(hit))
}

test "a search finds what a scan does" (codes: Codes, query: Word, measure: Measure, limit: Limit) {
  expect_same_as_a_scan(codes.map(spelled), spelled(query), measure, limit)
}

test "a search finds what a scan does, among words that start with each other" {
  words = [3, 1, 4, 2, 3].flat_map(length => model.all_words("ba", length))
  expect_same_as_a_scan(words, each("", "b", "abba", "bcaab"), each(Measure.all), each(0..=2))
}

// A search is right in any order, but it's only fast in this one.
test "the words are kept in order, with all that they have in common" {
  index = index_of(["tea", "an", "ten", "ant", "to"])
  expect index.order == [1, 3, 0, 2, 4]
  expect index.in_common == [0, 2, 0, 2, 1]
}
