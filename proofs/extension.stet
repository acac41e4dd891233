part of labels

proof fn every_code_has_a_place(rules: Rules) {
  claim every code: Text {
    if code_rules.is_well_spelled(rules, code) { 0 <= place(rules, code) < word_count(rules) }
  } by {
    order.a_code_has_a_place(rules, code)
  }
}

proof fn a_code_cant_join_twice(rules: Rules, codes: [Text], code: Text) {
  claim not may_join(rules, code, codes + [code])

  lemmas.a_word_is_no_edits_from_itself(symbols(code))
  prove (codes + [code])[codes.size] == code
}

// More codes only leave less room, so a word that was refused once stays refused.
proof fn a_tried_stretch_is_full(
  rules: Rules,
  before: [Text],
  after: [Text],
  tried: Text,
  from: Int,
  to: Int,
) {
  require before.is_prefix_of(after), is_full_up_to(rules, before, from)
  require candidates.is_only_code(rules, tried, from, to), not may_join(rules, tried, after)
  claim is_full_up_to(rules, after, to)

  prove every code: Text {
    if may_join(rules, code, after) { may_join(rules, code, before) }
  }
}
