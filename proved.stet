// The package's main promises, in terms of the slips themselves and not of a formula for distance.
// This file is only here for its proofs, and users can't import it. It defines its terms and then
// states the promises, and the lemmas that those need are in proofs/proved.stet.

part proofs/proved

import ./core/edits as lemmas { edits, symbols }
import ./core/gaps { gapless_symbols }
import ./core/quotas
import ./labels { CodeSet, Quota, Rules, distance }

pub type Slip = replaced(at: Size, by: Char) | added(at: Size, extra: Char) | lost(at: Size)

// A slip past the end of the word does nothing.
spec fn after_slip(word: [Char], slip: Slip) -> [Char] {
  match slip {
    :replaced(at, other) if at < word.size => word[..at] + [other] + word[at + 1..]
    :added(at, extra) if at <= word.size => word[..at] + [extra] + word[at..]
    :lost(at) if at < word.size => word[..at] + word[at + 1..]
    else => word
  }
}

spec fn damaged(word: [Char], slips: [Slip]) -> [Char] {
  last = slips.last() else return word
  after_slip(damaged(word, slips[..slips.size - 1]), last)
}

// It's written apart from core/gaps.stet, so that a mistake there can't change what's promised.
spec fn ungrouped(word: [Char]) -> [Char] { word.filter(symbol => symbol != ' ' and symbol != '-') }

// Someone wrote the code in any groups, which needn't be those that it was issued in, and made
// these slips, which may involve gaps too. The sequence starts with that, in any groups again.
// The promises on reading assume this, so it allows all that a person might do.
spec fn came_from(sequence: Str, code: Str, written: [Char], slips: [Slip]) -> Bool {
  ungrouped(written) == ungrouped(symbols(code))
    and ungrouped(damaged(written, slips)).is_prefix_of(ungrouped(symbols(sequence)))
}

// The slips are made in the code without its gaps, and leave it with none. That's a narrower case
// of `came_from`. The promises on distance use it, since one of them has to show that such slips
// exist, and there the narrower case says more.
spec fn turn_into_a_start(slips: [Slip], code: Str, text: Str) -> Bool {
  damaged(ungrouped(symbols(code)), slips).is_prefix_of(ungrouped(symbols(text)))
}

// The words are the same, apart from the case of A to Z.
spec fn look_alike(a: [Char], b: [Char]) -> Bool {
  a.size == b.size and every at in 0..a.size { a[at].lower_ascii() == b[at].lower_ascii() }
}

// Take any code of any set, make no more slips than the radius, and put anything after it.
pub proof fn damage_is_corrected(
  set: CodeSet,
  id: Size,
  written: [Char],
  slips: [Slip],
  sequence: Str,
) {
  require id < set.codes.size, came_from(sequence, set.codes[id], written, slips)
  require set.radius() is some(radius) and slips.size <= radius
  claim set.read(sequence) is :found(closest) and closest.id == id and closest.code == set.codes[id]

  slips_cover_the_edits(sequence, set.codes[id], written, slips)
}

// Whichever code a sequence came from, it took at least as many slips as the read has repairs.
pub proof fn no_fewer_repairs_would_do(
  set: CodeSet,
  id: Size,
  written: [Char],
  slips: [Slip],
  sequence: Str,
) {
  require id < set.codes.size, came_from(sequence, set.codes[id], written, slips)
  claim match set.read(sequence) {
    :found(closest) | :beyond_radius(closest) => closest.repairs.size <= slips.size
    :ambiguous(_, fewest) => fewest <= slips.size
    :no_codes => false
  }

  slips_cover_the_edits(sequence, set.codes[id], written, slips)
}

// Gaps aside, no fewer slips than the distance turn either text into a start of the other.
pub proof fn distance_is_never_too_high(a: Str, b: Str, slips: [Slip]) {
  require turn_into_a_start(slips, a, b)
  claim distance(a, b) == distance(b, a) <= slips.size

  slips_cover_a_start(slips, ungrouped(symbols(a)), ungrouped(symbols(b)))
}

// And that many are enough. `way_to_a_start` only has to find them, and needn't be trusted.
pub proof fn distance_is_never_too_low(a: Str, b: Str) {
  spec first = ungrouped(symbols(a))
  spec second = ungrouped(symbols(b))
  spec forward = way_to_a_start(first, second)
  spec backward = way_to_a_start(second, first)
  claim turn_into_a_start(forward, a, b) and turn_into_a_start(backward, b, a)
  claim distance(a, b) == min(forward.size, backward.size)

  the_way_arrives(first, second[..lemmas.best_end(first, second)], [])
  the_way_arrives(second, first[..lemmas.best_end(second, first)], [])
}

// To correct n slips, it's enough to build a set at a distance of 2n + 1.
pub proof fn distance_buys_its_radius(set: CodeSet, rules: Rules, slips: Size) {
  require not set.codes.is_empty(), labels.is_extension(rules, [], set.codes)
  require rules.distance >= 2 * slips + 1
  claim set.radius() is some(radius) and radius >= slips
}

// At a distance of 2n, a code with n slips may be unreadable, but it's never taken for another.
pub proof fn half_the_distance_is_never_misread(
  set: CodeSet,
  rules: Rules,
  id: Size,
  written: [Char],
  slips: [Slip],
  sequence: Str,
) {
  require id < set.codes.size, came_from(sequence, set.codes[id], written, slips)
  require labels.is_extension(rules, [], set.codes), 2 * slips.size <= rules.distance
  claim if set.read(sequence) is :found(closest) | :beyond_radius(closest) { closest.id == id }

  slips_cover_the_edits(sequence, set.codes[id], written, slips)
  if set.read(sequence) is :found(closest) | :beyond_radius(closest) {
    lemmas.no_sequence_is_near_both(
      gapless_symbols(set.codes[id]),
      gapless_symbols(closest.code),
      gapless_symbols(sequence),
    )
  }
}

// With a million words or fewer, the default search either completes or shows that there's no room.
pub fn small_spaces_are_settled(edit set: CodeSet, rules: Rules, count: Size) -> Bool {
  proved require rules.alphabet.size.power(rules.length) <= 1_000_000
  claim result

  set.extend(rules, count) is not :shortfall(_, _, :gave_up)
}

// Unless the alphabet has both cases of a letter, no new code is an earlier one in another case.
pub fn no_code_is_issued_in_two_cases(edit set: CodeSet, rules: Rules, candidate: Str) {
  proved require every a in rules.alphabet {
    every b in rules.alphabet { a == b or a.lower_ascii() != b.lower_ascii() }
  }

  claim if succeeds {
    every code in (old set).codes { not look_alike(symbols(code), symbols(candidate)) }
  }

  proof lemmas.a_word_is_no_edits_from_itself(symbols(candidate))
  set.add(rules, candidate)
}

// Whatever was issued before, an audit against the rules never lists a code that was added under
// them.
pub proof fn new_codes_pass_the_audit(set: CodeSet, rules: Rules, issued: [Text]) {
  require labels.is_extension(rules, issued, set.codes)
  claim every misfit in set.misfits(rules) { misfit.id < issued.size }
}

// A quota that asks for its whole stretch gets a symbol of its group in each of those positions,
// and one that allows none gets none there.
pub proof fn a_shape_is_kept(rules: Rules, code: Str, others: [Text], quota: Quota, at: Size) {
  require labels.may_join(rules, code, others), rules.quotas.has(quota)
  require quota.stretch is some(stretch) and stretch.first <= at <= stretch.last

  spec is_member = symbols(quota.group).has(symbols(code)[at])
  claim if quota.most == 0 { not is_member }
  claim if quota.stretch is some(stretch) and quota.least > stretch.last - stretch.first {
    is_member
  }

  quotas.each_position_adds_at_most_one(quota, symbols(code), at + 1)
  quotas.each_position_adds_at_most_one(quota, symbols(code)[..at], 0)
}
