// Adds new codes to a set.

part of labels

pub type Rules = code_rules.Rules
pub type Quota = quotas.Quota
pub type Stretch = quotas.Stretch
pub type InvalidRules = code_rules.InvalidRules
pub type QuotaFault = quotas.QuotaFault
pub type Refusal = code_rules.Refusal

// Returns the runs to forbid so that no symbol comes this many times in a row.
pub fn repeats(alphabet: Str, times: Size) -> List<Text> {
  alphabet.char_list().map(symbol => "{symbol}".repeat(times))
}

// Adds a candidate of your own as the last code, or says why it can't and changes nothing.
pub fn CodeSet.add(edit self, rules: Rules, candidate: Str) fails Refusal {
  claim succeeds
    == (may_join(rules, candidate, old @codes) and casing.are_right(rules.alphabet, old @codes))
  claim if succeeds { @codes == old @codes + [candidate] } else { identical(self, old self) }
  claim if fails Refusal(why) { is_true_refusal(why, rules, candidate, @codes) }

  code_rules.check_spelling(rules, candidate)
  if @letters.first_wrong(rules.alphabet) is some(id) { fail :wrong_case(id) }
  if @index.search(gaps.gapless_char_list(candidate), :separation, rules.distance - 1, :first)
      is [near] {
    fail :too_close(id: near.id, distance: near.slips)
  }

  @push(candidate, clearance: rules.distance)
}

pub data Search {
  // The same set, rules and search always give the same codes, so they're no secret. Where random
  // codes fall short, the ones that are found in order may be kept, and those ignore the seed.
  seed: Int = 0,
  // Each of the search's two attempts gives up once it has had more candidates refused than this.
  // When it goes in order, all the words with a start that's ruled out count as one.
  max_refusals: Size = 2_000_000,
}

pub type Extension =
  | complete(added: List<Text>)
  // The codes that were found are in the set all the same.
  | shortfall(added: List<Text>, missing: Size, cause: Cause)

pub type Cause =
  // No other code fits beside the ones that the set now has.
  | no_room
  // The search reached `max_refusals`, and more codes may fit.
  | gave_up
  // Nothing was added, since this code has a letter which the alphabet only has in the other case.
  // It's the first such code.
  | wrong_case(id: Size)

// Adds `count` new codes after those that the set has, or as many as it can find. It adds none
// while the set has a code in the wrong case.
//
// Random codes are quick to find, and don't all start alike. So it draws those first, and then
// sweeps for any room that they left. If that falls short, it starts again with the sweep alone,
// which packs about a third more into a small space, and keeps the larger set.
pub fn CodeSet.extend(
  edit self,
  rules: Rules,
  count: Size,
  search: Search = Search {},
) -> Extension {
  claim is_extension(rules, old @codes, @codes)
  claim match result {
    :complete(added) => @codes == old @codes + added and added.size == count
    :shortfall(added, missing, _) =>
      @codes == old @codes + added and missing == count - added.size > 0
  }

  claim if result is :shortfall(_, _, why) { is_true_cause(why, rules, @codes, search) }

  // No code is added beside one that's in the wrong case.
  claim @codes == old @codes or casing.are_right(rules.alphabet, @codes)

  if count == 0 { return :complete([]) }
  if @obstacle(rules) is some(why) { return :shortfall([], missing: count, cause: why) }

  before = copy self
  goal = @codes.size + count
  refusals = @add_at_random(rules, goal, search)
  var cause = @add_in_order(rules, goal, search, refused: refusals)
  if cause is not none {
    var packed = copy before
    packed_cause = packed.add_in_order(rules, goal, search, refused: 0)

    // The second attempt sweeps further, so it may show that the same codes leave no room.
    if packed.codes.size > @codes.size or packed.codes == @codes and packed_cause == :no_room {
      (self, cause) = (packed, packed_cause)
    }
  }

  added = copy @codes[before.codes.size..]
  match cause {
    none => :complete(added)
    some(why) => :shortfall(added, missing: count - added.size, cause: why)
  }
}

// Returns why no code could be added, if that's plain without a search.
fn CodeSet.obstacle(self, rules: Rules) -> Cause? {
  claim match result {
    some(why) => every search: Search { is_true_cause(why, rules, @codes, search) }
    none => is_worth_a_search(rules, @codes)
  }

  if @letters.first_wrong(rules.alphabet) is some(id) { return :wrong_case(id) }

  // No code is farther from another than the shorter one's length.
  if @index.words.any(word => word.size < rules.distance) { return :no_room }
  for quota in rules.quotas {
    if quotas.rules_out_all(quota, rules.alphabet, rules.length) {
      prove every code: Text { not code_rules.is_well_spelled(rules, code) } by {
        quotas.members_fill_the_stretch(quota, symbols(code))
      }

      return :no_room
    }
  }

  none
}

// Adds random codes until the set has `goal` codes in all, or their allowance is spent. It returns
// how many candidates were refused.
fn CodeSet.add_at_random(edit self, rules: Rules, goal: Int, search: Search) -> Size {
  proved require @codes.size <= goal and is_worth_a_search(rules, @codes)
  claim @codes.size <= goal and is_worth_a_search(rules, @codes)
  claim is_extension(rules, old @codes, @codes)
  claim result <= min(word_count(rules), search.max_refusals / 2 + 1)

  // With one stream for a seed, a second call would begin by proposing the first one's codes.
  var rng = random.stream(search.seed, @codes.size)
  var allowance = Allowance.new(rules, search.max_refusals), refusals: Size = 0
  while @codes.size < goal and allowance.left > 0 {
    invariant refusals + allowance.left <= min(word_count(rules), search.max_refusals / 2 + 1)
    decreases goal - @codes.size + allowance.left

    proof no_new_code_has_a_gap(rules)
    @add(rules, drawing.draw(rules, edit rng)) catch _ {
      refusals += 1
      allowance.spend(rules)
    }
  }

  refusals
}

// Adds codes in the alphabet's order until the set has `goal` codes in all, or returns why it
// couldn't. The attempt has already had `refused` candidates refused.
fn CodeSet.add_in_order(
  edit self,
  rules: Rules,
  goal: Int,
  search: Search,
  refused: Size,
) -> Cause? {
  proved require @codes.size <= goal and is_worth_a_search(rules, @codes)
  proved require refused <= min(word_count(rules), search.max_refusals / 2 + 1)
  claim is_extension(rules, old @codes, @codes) and casing.are_right(rules.alphabet, @codes)
  claim if result is some(why) { is_true_cause(why, rules, @codes, search) }
  claim @codes.size <= goal and (result is none) == (@codes.size == goal)

  var sweep = Sweep.new(), refusals: Int = refused
  while @codes.size < goal {
    invariant @codes.size <= goal and is_worth_a_search(rules, @codes)

    // Each refusal here is a word that the sweep has passed.
    invariant refusals <= refused + sweep.passed(rules)

    // More codes only leave less room, so a word that couldn't join once never can.
    invariant is_full_up_to(rules, @codes, sweep.passed(rules))
    decreases goal - @codes.size + search.max_refusals + 1 - refusals

    spec earlier = @codes
    proof every_code_has_a_place(rules)
    proof no_new_code_has_a_gap(rules)
    if refusals > search.max_refusals { return :gave_up }
    candidate = sweep.next(rules, @index) else return :no_room
    @add(rules, candidate) catch _ {
      refusals += 1
      continue
    }

    proof a_code_cant_join_twice(rules, earlier, candidate)
  }

  none
}

// No code is in the wrong case, or too short for any word to be far enough from it.
spec fn is_worth_a_search(rules: Rules, codes: [Text]) -> Bool {
  casing.are_right(rules.alphabet, codes)
    and every code in codes { gapless_symbols(code).size >= rules.distance }
}

// The code meets every rule, and keeps its distance from all the others.
pub spec fn may_join(rules: Rules, code: Str, others: [Text]) -> Bool {
  code_rules.is_well_spelled(rules, code)
    and every other in others { apart(other, code) >= rules.distance }
}

// The reason is true. A misspelling comes before the wrong case, and that before being too close.
pub spec fn is_true_refusal(why: Refusal, rules: Rules, candidate: Str, codes: [Text]) -> Bool {
  match why {
    :wrong_case(id) => code_rules.is_well_spelled(rules, candidate)
      and casing.is_first_wrong(rules.alphabet, codes, id)
    :too_close(id, slips) => code_rules.is_well_spelled(rules, candidate)
      and casing.are_right(rules.alphabet, codes)
      and id < codes.size
      and slips == apart(codes[id], candidate) < rules.distance
    else => code_rules.is_misspelling(why, rules, candidate)
  }
}

// The old codes are as they were, and each new one could join all those before it.
pub spec fn is_extension(rules: Rules, before: [Text], after: [Text]) -> Bool {
  before.is_prefix_of(after)
    and every id in before.size..after.size { may_join(rules, after[id], after[..id]) }
}

// The wrong case comes before any other cause. Otherwise a search can't fall short without having
// looked. It only gives up if there are more words than half its limit, and then not while any of
// the first that many could join. Nor does it give up beside a code that's too short for any word
// to be far enough from it.
pub spec fn is_true_cause(cause: Cause, rules: Rules, codes: [Text], search: Search) -> Bool {
  match cause {
    :wrong_case(id) => casing.is_first_wrong(rules.alphabet, codes, id)
    :no_room => casing.are_right(rules.alphabet, codes)
      and every code: Text { not may_join(rules, code, codes) }
    :gave_up => casing.are_right(rules.alphabet, codes)
      and search.max_refusals < 2 * word_count(rules)
      and is_full_up_to(rules, codes, search.max_refusals / 2)
      and every code in codes { gapless_symbols(code).size >= rules.distance }
  }
}

// None of the first `count` words, in the alphabet's order, could join these codes.
pub spec fn is_full_up_to(rules: Rules, codes: [Text], count: Int) -> Bool {
  every code: Text {
    not may_join(rules, code, codes) or place(rules, code) >= count
  }
}
