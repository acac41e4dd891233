// The pickup codes of README.md's example on quotas, for the tests and the scripts.

pub const digits = "23456789"
pub const letters = "ABCDEFGHJKMNPQRSTVWXYZ"
pub const alphabet: Text = digits + letters
