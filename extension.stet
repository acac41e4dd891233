// Adds new codes to a set.

part of labels

pub type Rules = code_rules.Rules
pub type InvalidRules = code_rules.InvalidRules
pub type Refusal = code_rules.Refusal

// Returns the runs to forbid so that no symbol comes this many times in a row.
pub fn repeats(alphabet: Str, times: Size) -> List<Text> {
  alphabet.char_list().map(symbol => "{symbol}".repeat(times))
}

// Adds a candidate of your own as the last code, or says why it can't and changes nothing.
pub fn CodeSet.add(edit self, rules: Rules, candidate: Str) fails Refusal {
  code_rules.check_spelling(rules, candidate)
  if @index.search(candidate.char_list(), :separation, rules.distance - 1, :first) is [near] {
    fail :too_close(id: near.id, distance: near.slips)
  }

  @push(candidate, clearance: rules.distance)
}
