part of labels

proof fn every_code_has_a_place(rules: Rules) {
  claim every code: Text {
    if code_rules.is_well_spelled(rules, code) { 0 <= place(rules, code) < word_count(rules) }
  } by {
    order.a_code_has_a_place(rules, code)
  }
}

proof fn a_code_cant_join_twice(rules: Rules, codes: [Text], code: Text) {
  claim not may_join(rules, code, codes + [code])

  lemmas.a_word_is_no_edits_from_itself(symbols(code))
}

// The sweep takes a word as it's written, and the distance takes it without its gaps.
proof fn no_new_code_has_a_gap(rules: Rules) {
  claim every code: Text {
    if code_rules.is_well_spelled(rules, code) { gapless_symbols(code) == symbols(code) }
  }
}
