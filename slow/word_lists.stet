// Times the default search with 1,000 forbidden words that no code could contain, and without them.

import labels { CodeSet, Quota, Rules }
import ../test/pickups
import ../test/timing
import ../test/words

fn main() {
  compare("0123456789", [], count: 250)
  compare(pickups.alphabet, pickups.shape(), count: 300)
}

fn compare(alphabet: Str, quotas: [Quota], count: Size) {
  rude = words.all_of("BCDFGHJKMN", 3)
  (plain, usual) = generated(Rules.new(alphabet, length: 8, distance: 5, [], quotas), count)
  (codes, time) = generated(Rules.new(alphabet, length: 8, distance: 5, rude, quotas), count)
  Console.print("{count} codes: {time.ms()} ms with the runs, and {usual.ms()} ms without")
  if time > usual * 2 { panic("the runs more than doubled the time") }
  if quotas.is_empty() and codes != plain { panic("the runs changed the codes") }
}

fn generated(rules: Rules, count: Size) -> (List<Text>, Duration) {
  var set = CodeSet.new()
  (outcome, time) = timing.timed(() => set.extend(rules, count))
  :complete(codes) = outcome else panic("the codes fit")
  (codes, time)
}
