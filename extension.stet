// Adds new codes to a set.

part of labels

pub type Rules = code_rules.Rules
pub type InvalidRules = code_rules.InvalidRules
pub type Refusal = code_rules.Refusal

// Returns the runs to forbid so that no symbol comes this many times in a row.
pub fn repeats(alphabet: Str, times: Size) -> List<Text> {
  alphabet.char_list().map(symbol => "{symbol}".repeat(times))
}

// Adds a candidate of your own as the last code, or says why it can't and changes nothing.
pub fn CodeSet.add(edit self, rules: Rules, candidate: Str) fails Refusal {
  claim succeeds == may_join(rules, candidate, old @codes)
  claim if succeeds { @codes == old @codes + [candidate] } else { identical(self, old self) }

  code_rules.check_spelling(rules, candidate)
  if @index.search(candidate.char_list(), :separation, rules.distance - 1, :first) is [near] {
    fail :too_close(id: near.id, distance: near.slips)
  }

  @push(candidate, clearance: rules.distance)
}

pub data Search {
  // The same set, rules and search always give the same codes, so they're no secret.
  seed: Int = 0,
  // Each of the search's two attempts gives up once it has had more candidates refused than this.
  max_refusals: Size = 2_000_000,
}

pub type Extension =
  | complete(added: List<Text>)
  // The codes that were found are in the set all the same.
  | shortfall(added: List<Text>, missing: Size, cause: Cause)

pub type Cause =
  // Every word was tried, so no other code fits beside the ones that the set now has.
  | no_room
  // The search reached `max_refusals`, and more codes may fit.
  | gave_up

// Adds `count` new codes after those that the set has, or as many as it can find.
//
// Random codes are quick to find, and don't all start alike. If those fall short, it tries again in
// the alphabet's order, which packs about a third more into a small space, and keeps the larger
// set.
pub fn CodeSet.extend(
  edit self,
  rules: Rules,
  count: Size,
  search: Search = Search {},
) -> Extension {
  claim is_extension(rules, old @codes, @codes)
  claim match result {
    :complete(added) => @codes == old @codes + added and added.size == count
    :shortfall(added, missing, _) =>
      @codes == old @codes + added and missing == count - added.size > 0
  }

  before = copy self
  var cause = @fill(rules, count, search, random_tries: random_share(rules, search.max_refusals))
  if cause is not none {
    var packed = copy before
    packed_cause = packed.fill(rules, count, search, random_tries: 0)
    if packed.codes.size > @codes.size { (self, cause) = (packed, packed_cause) }
  }

  added = copy @codes[before.codes.size..]
  match cause {
    none => :complete(added)
    some(why) => :shortfall(added, missing: count - added.size, cause: why)
  }
}

// Draws random candidates until `random_tries` of them have been refused. A sweep then finds the
// gaps that are left, or shows that there are none.
fn CodeSet.fill(edit self, rules: Rules, count: Size, search: Search, random_tries: Int) -> Cause? {
  claim is_extension(rules, old @codes, @codes)
  claim @codes.size <= old @codes.size + count
  claim (result is none) == (@codes.size == old @codes.size + count)

  // With one stream for a seed, a second call would begin by proposing the first one's codes.
  var rng = random.stream(search.seed, @codes.size), sweep = candidates.Sweep.new()
  var missing = count, refusals = 0
  while missing > 0 {
    invariant @codes.size + missing == old @codes.size + count
    decreases missing + search.max_refusals + 1 - refusals

    if refusals > search.max_refusals { return :gave_up }
    candidate = if refusals < random_tries {
      candidates.draw(rules, edit rng)
    } else {
      sweep.next(rules) else return :no_room
    }

    @add(rules, candidate) catch _ {
      refusals += 1
      continue
    }

    missing -= 1
  }

  none
}

// Returns how many refusals to spend on random candidates. If there are few enough words, that
// leaves the sweep enough to finish.
fn random_share(rules: Rules, max_refusals: Size) -> Int {
  half = max_refusals / 2 + 1
  words = rules.alphabet.size.checked_pow(rules.length) else return half
  min(words.ceil_div(4), half)
}

// The code meets every rule, and keeps its distance from all the others.
pub spec fn may_join(rules: Rules, code: Str, others: [Text]) -> Bool {
  code_rules.is_well_spelled(rules, code)
    and every other in others { apart(other, code) >= rules.distance }
}

// The old codes are as they were, and each new one could join all those before it.
pub spec fn is_extension(rules: Rules, before: [Text], after: [Text]) -> Bool {
  before.is_prefix_of(after)
    and every id in before.size..after.size { may_join(rules, after[id], after[..id]) }
}
