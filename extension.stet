// Adds new codes to a set.

part of labels

pub type Rules = code_rules.Rules
pub type Quota = quotas.Quota
pub type Stretch = quotas.Stretch
pub type InvalidRules = code_rules.InvalidRules
pub type QuotaFault = quotas.QuotaFault
pub type Refusal = code_rules.Refusal

// Returns the runs to forbid so that no symbol comes this many times in a row.
pub fn repeats(alphabet: Str, times: Size) -> List<Text> {
  alphabet.char_list().map(symbol => "{symbol}".repeat(times))
}

// Adds a candidate of your own as the last code, or says why it can't and changes nothing.
pub fn CodeSet.add(edit self, rules: Rules, candidate: Str) fails Refusal {
  claim succeeds
    == (may_join(rules, candidate, old @codes) and casing.are_right(rules.alphabet, old @codes))
  claim if succeeds { @codes == old @codes + [candidate] } else { identical(self, old self) }
  claim if fails Refusal(why) { is_true_refusal(why, rules, candidate, @codes) }

  code_rules.check_spelling(rules, candidate)
  if @letters.first_wrong(rules.alphabet) is some(id) { fail :wrong_case(id) }
  if @index.search(gaps.without_gaps(candidate), :separation, rules.distance - 1, :first)
      is [near] {
    fail :too_close(id: near.id, distance: near.slips)
  }

  @push(candidate, clearance: rules.distance)
}

pub data Search {
  // The same set, rules and search always give the same codes, so they're no secret. Where random
  // codes fall short, the ones that are found in order may be kept, and those ignore the seed.
  seed: Int = 0,
  // Each of the search's two attempts gives up once it has had more candidates refused than this.
  // When it goes in order, all the words with a start that's ruled out count as one.
  max_refusals: Size = 2_000_000,
}

pub type Extension =
  | complete(added: List<Text>)
  // The codes that were found are in the set all the same.
  | shortfall(added: List<Text>, missing: Size, cause: Cause)

pub type Cause =
  // No other code fits beside the ones that the set now has.
  | no_room
  // The search reached `max_refusals`, and more codes may fit.
  | gave_up
  // Nothing was added, since this code has a letter which the alphabet only has in the other case.
  // It's the first such code.
  | wrong_case(id: Size)

// Adds `count` new codes after those that the set has, or as many as it can find. It adds none
// while the set has a code in the wrong case.
//
// Random codes are quick to find, and don't all start alike. If those fall short, it tries again in
// the alphabet's order, which packs about a third more into a small space, and keeps the larger
// set.
pub fn CodeSet.extend(
  edit self,
  rules: Rules,
  count: Size,
  search: Search = Search {},
) -> Extension {
  claim is_extension(rules, old @codes, @codes)
  claim match result {
    :complete(added) => @codes == old @codes + added and added.size == count
    :shortfall(added, missing, _) =>
      @codes == old @codes + added and missing == count - added.size > 0
  }

  claim if result is :shortfall(_, _, why) { is_true_cause(why, rules, @codes, search) }

  // No code is added beside one that's in the wrong case.
  claim @codes == old @codes or casing.are_right(rules.alphabet, @codes)

  before = copy self
  var cause = @fill(rules, count, search, random_tries: random_share(rules, search.max_refusals))
  if cause is not none {
    var packed = copy before
    packed_cause = packed.fill(rules, count, search, random_tries: 0)

    // The second attempt sweeps further, so it may show that the same codes leave no room.
    if packed.codes.size > @codes.size or packed.codes == @codes and packed_cause == :no_room {
      (self, cause) = (packed, packed_cause)
    }
  }

  added = copy @codes[before.codes.size..]
  match cause {
    none => :complete(added)
    some(why) => :shortfall(added, missing: count - added.size, cause: why)
  }
}

// Draws random candidates until at most `random_tries` of them have been refused. A sweep then
// finds the gaps that are left, or shows that there are none.
fn CodeSet.fill(edit self, rules: Rules, count: Size, search: Search, random_tries: Int) -> Cause? {
  proved require 0 <= random_tries <= min(word_count(rules), search.max_refusals / 2 + 1)
  claim is_extension(rules, old @codes, @codes)
  claim if result is some(why) { is_true_cause(why, rules, @codes, search) }
  claim @codes == old @codes or casing.are_right(rules.alphabet, @codes)
  claim @codes.size <= old @codes.size + count
  claim (result is none) == (@codes.size == old @codes.size + count)

  if count == 0 { return none }
  if @letters.first_wrong(rules.alphabet) is some(id) { return :wrong_case(id) }

  // No code is farther from another than the shorter one's length.
  if @index.words.any(word => word.size < rules.distance) { return :no_room }
  for quota in rules.quotas {
    if quotas.rules_out_all(quota, rules.alphabet, rules.length) {
      prove every code: Text { not code_rules.is_well_spelled(rules, code) } by {
        quotas.members_fill_the_stretch(quota, symbols(code))
      }

      return :no_room
    }
  }

  // With one stream for a seed, a second call would begin by proposing the first one's codes.
  var rng = random.stream(search.seed, @codes.size), sweep = Sweep.new()
  var missing = count, refusals = 0
  var tries = random_tries, scout = Sweep.new()
  while missing > 0 {
    invariant @codes.size + missing == old @codes.size + count
    invariant casing.are_right(rules.alphabet, @codes)

    // Past the random tries, each refusal is a word that the sweep has passed.
    invariant refusals <= tries + sweep.passed(rules)

    // More codes only leave less room, so a word that couldn't join once never can.
    invariant is_full_up_to(rules, @codes, sweep.passed(rules))
    decreases missing + search.max_refusals + 1 - refusals

    spec earlier = @codes
    proof every_code_has_a_place(rules)
    proof no_new_code_has_a_gap(rules)
    if refusals > search.max_refusals { return :gave_up }
    candidate = if refusals < tries {
      drawing.draw(rules, edit rng)
    } else {
      sweep.next(rules, @index) else return :no_room
    }

    @add(rules, candidate) catch _ {
      refusals += 1

      // Quotas can leave far fewer words than `random_share` counts on. A scout goes through those
      // that are left, so that the random tries end after about a quarter as many refusals.
      if refusals < tries and not rules.quotas.is_empty() and scout.ends_within(rules, steps: 4) {
        tries = refusals
      }

      continue
    }

    proof a_code_cant_join_twice(rules, earlier, candidate)
    missing -= 1
  }

  none
}

// Returns how many refusals to spend on random candidates. If there are few enough words, that
// leaves the sweep enough to finish.
fn random_share(rules: Rules, max_refusals: Size) -> Int {
  claim 0 <= result <= min(word_count(rules), max_refusals / 2 + 1)

  half = max_refusals / 2 + 1
  words = rules.alphabet.size.checked_pow(rules.length) else return half
  min(words.ceil_div(4), half)
}

// The code meets every rule, and keeps its distance from all the others.
pub spec fn may_join(rules: Rules, code: Str, others: [Text]) -> Bool {
  code_rules.is_well_spelled(rules, code)
    and every other in others { apart(other, code) >= rules.distance }
}

// The reason is true. A misspelling comes before the wrong case, and that before being too close.
pub spec fn is_true_refusal(why: Refusal, rules: Rules, candidate: Str, codes: [Text]) -> Bool {
  match why {
    :wrong_case(id) => code_rules.is_well_spelled(rules, candidate)
      and casing.is_first_wrong(rules.alphabet, codes, id)
    :too_close(id, slips) => code_rules.is_well_spelled(rules, candidate)
      and casing.are_right(rules.alphabet, codes)
      and id < codes.size
      and slips == apart(codes[id], candidate) < rules.distance
    else => code_rules.is_misspelling(why, rules, candidate)
  }
}

// The old codes are as they were, and each new one could join all those before it.
pub spec fn is_extension(rules: Rules, before: [Text], after: [Text]) -> Bool {
  before.is_prefix_of(after)
    and every id in before.size..after.size { may_join(rules, after[id], after[..id]) }
}

// The wrong case comes before any other cause. Otherwise a search can't fall short without having
// looked. It only gives up if there are more words than half its limit, and then not while any of
// the first that many could join. Nor does it give up beside a code that's too short for any word
// to be far enough from it.
pub spec fn is_true_cause(cause: Cause, rules: Rules, codes: [Text], search: Search) -> Bool {
  match cause {
    :wrong_case(id) => casing.is_first_wrong(rules.alphabet, codes, id)
    :no_room => casing.are_right(rules.alphabet, codes)
      and every code: Text { not may_join(rules, code, codes) }
    :gave_up => casing.are_right(rules.alphabet, codes)
      and search.max_refusals < 2 * word_count(rules)
      and is_full_up_to(rules, codes, search.max_refusals / 2)
      and every code in codes { kept(code).size >= rules.distance }
  }
}

// None of the first `count` words, in the alphabet's order, could join these codes.
pub spec fn is_full_up_to(rules: Rules, codes: [Text], count: Int) -> Bool {
  every code: Text {
    not may_join(rules, code, codes) or place(rules, code) >= count
  }
}
