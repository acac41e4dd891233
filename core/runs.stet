// Finds the forbidden runs in a word, in a time that doesn't depend on how many runs there are.
//
// The runs are in a trie that's walked backward from a word's last symbol, since candidates mostly
// grow at their ends.

// labels.stet asks this too, but `stet add` only rules out this file's guards if it's said here.
must not panic

part proofs/runs

import ./edits { symbols }
import ./texts

// The node that a step back over a symbol leads to, from another node. The root is node 0.
type Steps = Map<(Size, Char), Size>

// A run's place is its position in `words`.
pub type Runs {
  pub readonly words: List<List<Char>> = [],
  // The number of symbols in the longest run.
  pub readonly longest: Size = 0,
  steps: Steps = Map(),
  // For each node, the place of the first run that leads there.
  places: List<Size?> = [none],
}
  claim is_tree(@steps, @places.size)
  claim every node, place in @places {
    if place is some(first) {
      first < @words.size and node_of(@steps, @words[first]) == node
    }
  }
  claim every place, word in @words {
    node_of(@steps, word) is some(node)
      and node < @places.size
      and @places[node] is some(first)
      and first <= place
  }

Runs is Equal

pub fn Runs.new(forbidden: [Text]) -> Runs {
  claim result.words.size == forbidden.size
  claim every place, word in result.words { word == symbols(forbidden[place]) }

  var runs = Runs {}
  for run in forbidden { runs.add(run.char_list()) }
  runs
}

fn Runs.add(edit self, run: [Char]) {
  claim @words == old @words + [run]

  var node: Size = 0
  for at, symbol in reverse run {
    invariant node_of(@steps, run[at..]) == node and has_all(@steps, old @steps)

    spec before = @steps
    node = @steps.get_or_insert((node, symbol), @places.size)
    if node == @places.size { @places.push(none) }
    proof more_steps_move_no_word(before, @steps, run[at + 1..])
  }

  if @places[node] is none { @places[node] = @words.size }
  @longest = max(@longest, run.size)
  @words.push(run)
}

// Returns the place of the first run that the word ends with.
pub fn Runs.first_ending(self, word: [Char]) -> Size? {
  claim if result is some(place) { place < @words.size and is_ending(@words[place], word) }
  claim every place in 0..(result else @words.size) { not is_ending(@words[place], word) }

  var node: Size = 0, first = @places[0]
  for at, symbol in reverse word {
    invariant node_of(@steps, word[at..]) == node and node < @places.size

    // An earlier run that the word ends with could only be longer than the walk so far.
    invariant every place in 0..(first else @words.size) {
      not is_ending(@words[place], word) or @words[place].size > word.size - at
    }

    proof a_node_has_one_run(self, word[at..])
    proof no_run_is_past_a_dead_end(self, word, at)
    node = @steps.get((node, symbol)) else break
    first = earlier(first, @places[node])
  }

  first
}

// Returns the place of the first run that the word contains.
pub fn Runs.first_in(self, word: [Char]) -> Size? {
  claim if result is some(place) { place < @words.size and occurs(@words[place], word) }
  claim every place in 0..(result else @words.size) { not occurs(@words[place], word) }

  var first: Size? = none
  for end in 0..word.size + 1 { first = earlier(first, @first_ending(word[..end])) }

  first
}

fn earlier(a: Size?, b: Size?) -> Size? { min(a else return b, b else return a) }

pub spec fn is_ending(run: [Char], word: [Char]) -> Bool {
  run.size <= word.size and word[word.size - run.size..] == run
}

pub spec fn occurs(run: [Char], word: [Char]) -> Bool {
  any end in 0..=word.size { is_ending(run, word[..end]) }
}
