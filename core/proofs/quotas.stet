part of quotas

pub proof fn each_position_adds_at_most_one(quota: Quota, word: [Char], size: Int) {
  require 0 <= size <= word.size
  claim 0 <= counted(quota, word) - counted(quota, word[..size]) <= room(quota, size, word.size)
  decreases word.size

  if size < word.size {
    each_position_adds_at_most_one(quota, word[..word.size - 1], size)
  }
}

pub proof fn members_fill_the_stretch(quota: Quota, word: [Char]) {
  claim if every symbol in word { symbols(quota.group).has(symbol) } {
    counted(quota, word) == room(quota, 0, word.size)
  }

  decreases word.size

  if word.size > 0 { members_fill_the_stretch(quota, word[..word.size - 1]) }
}

pub proof fn one_change(quota: Quota, word: [Char], at: Int, symbol: Char) {
  require 0 <= at < word.size

  spec group = symbols(quota.group)
  claim counted(quota, word.with_item_at(at, symbol)) - counted(quota, word)
    == if covers(quota, at) { Int(group.has(symbol)) - Int(group.has(word[at])) } else { 0 }

  decreases word.size

  if at < word.size - 1 { one_change(quota, word[..word.size - 1], at, symbol) }
}
