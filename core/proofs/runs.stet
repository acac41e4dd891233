part of runs

// Where a walk back over the whole word ends.
spec fn node_of(steps: Steps, word: [Char]) -> Size? {
  decreases word.size

  if word.size == 0 { return 0 }
  steps.get((try node_of(steps, word[1..]), word[0]))
}

// No step leads to the root, and no two lead to the same node.
spec fn is_tree(steps: Steps, nodes: Int) -> Bool {
  nodes >= 1 and every step, node in steps {
    0 < node < nodes and every other, its_node in steps { its_node != node or other == step }
  }
}

spec fn has_all(steps: Steps, earlier: Steps) -> Bool {
  every step, node in earlier { steps.get(step) == node }
}

proof fn more_steps_move_no_word(before: Steps, after: Steps, word: [Char]) {
  require has_all(after, before)
  claim if node_of(before, word) is some(node) { node_of(after, word) == node }
  decreases word.size

  if word.size > 0 { more_steps_move_no_word(before, after, word[1..]) }
}

proof fn a_node_has_one_word(steps: Steps, nodes: Int, a: [Char], b: [Char]) {
  require is_tree(steps, nodes)
  claim if node_of(steps, a) is some(node) and node_of(steps, b) == node { a == b }
  decreases a.size

  if a.size > 0 and b.size > 0 { a_node_has_one_word(steps, nodes, a[1..], b[1..]) }
}

proof fn a_node_has_one_run(runs: Runs, word: [Char]) {
  claim if node_of(runs.steps, word) is some(node) {
    node < runs.places.size and if runs.places[node] is some(place) { runs.words[place] == word }
  }

  prove every run in runs.words {
    if node_of(runs.steps, word) is some(node) and node_of(runs.steps, run) == node { run == word }
  } by {
    a_node_has_one_word(runs.steps, runs.places.size, word, run)
  }
}

proof fn a_walk_passes_each_ending(steps: Steps, word: [Char], at: Int) {
  require 0 <= at <= word.size
  claim node_of(steps, word) is none or node_of(steps, word[at..]) is not none
  decreases at

  if at > 0 { a_walk_passes_each_ending(steps, word[1..], at - 1) }
}

proof fn no_run_is_past_a_dead_end(runs: Runs, word: [Char], at: Int) {
  require 0 <= at <= word.size
  claim every run in runs.words {
    if is_ending(run, word) and run.size >= word.size - at {
      node_of(runs.steps, word[at..]) is not none
    }
  } by {
    a_walk_passes_each_ending(runs.steps, run, run.size - (word.size - at))
  }
}

// The rules speak of a text's bytes, and the trie of its symbols.
pub proof fn a_run_is_in_both_or_neither(run: Str, code: Str) {
  claim code.contains(run) == occurs(symbols(run), symbols(code))

  prove every at in 0..=code.size {
    if appears_at(code, run, at) { occurs(symbols(run), symbols(code)) }
  } by {
    bytes_match_whole_symbols(run, code, at)
  }

  prove every end in 0..=symbols(code).size {
    if is_ending(symbols(run), symbols(code)[..end]) { code.contains(run) }
  } by {
    symbols_match_their_bytes(run, code, end)
  }
}

proof fn bytes_match_whole_symbols(run: Str, code: Str, at: Int) {
  require appears_at(code, run, at)
  claim occurs(symbols(run), symbols(code))

  if run.size > 0 {
    to = at + run.size
    utf8_match(code, run, at)
    texts.a_cut_splits_the_symbols(code, 0, at, to)
    texts.a_cut_splits_the_symbols(code, 0, to, code.size)
    prove is_ending(symbols(run), symbols(code)[..symbols(code[..to]).size])
  }
}

proof fn symbols_match_their_bytes(run: Str, code: Str, end: Int) {
  require 0 <= end <= symbols(code).size, is_ending(symbols(run), symbols(code)[..end])
  claim code.contains(run)

  start = symbols(code)[..end - symbols(run).size]
  texts.text_is_its_symbols(code)
  texts.a_start_is_encoded_first(symbols(code), end)
  texts.encoding_joins(start, symbols(run))
}
