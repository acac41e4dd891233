part of sweeping

// A candidate is a whole word, or else all the words under it share its forbidden run, the quota
// that it can't meet, or the code that crowds it out.
proof fn a_finished_start_hides_no_code(
  rules: Rules,
  codes: [List<Char>],
  start: [Size],
  candidate: Str,
) {
  require is_start(rules, start), candidate.bytes == encoded(order.spelled(rules, start))
  require start.size == rules.length
    or (any run in rules.forbidden { runs.is_ending(symbols(run), order.spelled(rules, start)) })
    or (any quota in rules.quotas {
      quotas.is_out_of_reach(quota, order.spelled(rules, start), rules.length)
    })
    or any_crowds_out(rules, codes, order.spelled(rules, start))

  spec from = words_before(rules, start)
  spec to = words_through(rules, start)
  claim is_only_code(rules, codes, candidate, from, to)

  prove every word: Text {
    if is_well_spelled(rules, word) and from <= place(rules, word) < to {
      word == candidate or any code in codes { separation(code, symbols(word)) < rules.distance }
    }
  } by {
    // A word whose place is in the start's range begins with that start.
    order.a_code_has_a_place(rules, word)
    order.a_place_fixes_the_start(rules, start, order.picks_of(rules, word))
    texts.text_is_its_symbols(word)
    prove symbols(word)[..start.size] == order.spelled(rules, start)
    prove every run in rules.forbidden {
      not runs.is_ending(symbols(run), symbols(word)[..start.size])
    } by {
      runs.a_run_is_in_both_or_neither(run, word)
    }

    prove every quota in rules.quotas {
      not quotas.is_out_of_reach(quota, symbols(word)[..start.size], rules.length)
    } by {
      quotas.each_position_adds_at_most_one(quota, symbols(word), start.size)
    }

    a_crowded_start_leaves_no_way_on(rules, codes, symbols(word), start.size)
  }
}

proof fn a_crowded_start_leaves_no_way_on(
  rules: Rules,
  codes: [List<Char>],
  word: [Char],
  size: Int,
) {
  require 0 <= size <= word.size, word.size == rules.length
  claim if any_crowds_out(rules, codes, word[..size]) {
    any code in codes { separation(code, word) < rules.distance }
  }

  prove every code in codes {
    edits_to_start(code, word) <= edits_to_start(code, word[..size])
      and edits_to_start(word, code) <= edits_to_start(word[..size], code) + word.size - size
  } by {
    lemmas.less_sequence_is_no_closer(code, word, size)
    lemmas.each_symbol_adds_at_most_one(word, size, code)
  }
}
