part of candidates

// A candidate is either a whole word, or has a forbidden run that all the words under it share.
proof fn a_finished_start_hides_no_code(rules: Rules, start: [Size], candidate: Str) {
  require is_start(rules, start), candidate.bytes == encoded(order.spelled(rules, start))
  require start.size == rules.length or any run in rules.forbidden { candidate.ends_with(run) }

  spec from = words_before(rules, start)
  spec to = words_through(rules, start)
  claim is_only_code(rules, candidate, from, to)

  prove every code: Text {
    if is_well_spelled(rules, code) and from <= place(rules, code) < to { code == candidate }
  } by {
    order.a_code_has_a_place(rules, code)
    order.a_place_fixes_the_start(rules, start, order.picks_of(rules, code))
    texts.text_is_its_symbols(code)
    texts.a_start_is_encoded_first(symbols(code), start.size)
    prove every run in rules.forbidden {
      if candidate.ends_with(run) { appears_at(code, run, candidate.size - run.size) }
    }
  }
}
