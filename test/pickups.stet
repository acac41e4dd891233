// The pickup codes of README.md's example on quotas, for the tests and the scripts.

import labels { Quota, Rules, Stretch }

pub const digits = "23456789"
pub const letters = "ABCDEFGHJKMNPQRSTVWXYZ"
pub const alphabet: Text = digits + letters

// Two letters, and then six digits.
pub fn shape() -> List<Quota> {
  [
    Quota { group: letters, least: 2, most: 2, stretch: Stretch { first: 0, last: 1 } },
    Quota { group: digits, least: 6, most: 6, stretch: Stretch { first: 2, last: 7 } },
  ]
}

pub fn shaped_rules(distance: Size) -> Rules {
  Rules.new(alphabet, length: 8, distance, quotas: shape())
}
