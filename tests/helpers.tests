// Makes rules and their parts, for several files of tests.

import labels { Quota, Rules, Stretch }
import ./model { Constraints }

pub fn quota(group: Str, least: Int, most: Int, within: Stretch? = none) -> Quota {
  Quota { group, least, most, stretch: within }
}

pub fn stretch(first: Int, last: Int) -> Stretch { Stretch { first, last } }

// Returns the package's rules for what the model is asked.
pub fn rules_for(wanted: Constraints) -> Rules {
  Rules.new(wanted.alphabet, wanted.length, wanted.distance, wanted.forbidden, wanted.quotas)
}

// Returns the message that `Rules.new` fails with, or "fine".
pub fn complaint(
  alphabet: Str,
  length: Int,
  distance: Int,
  forbidden: List<Text>,
  quotas: List<Quota> = [],
) -> Text {
  _ = Rules.new(alphabet, length, distance, forbidden, quotas) catch e { return "{e}" }
  "fine"
}
