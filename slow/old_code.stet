// Times clean reads among 10,000 long codes and one old code that has hyphens. Making the set takes
// nearly two minutes, so test/gaps_in_codes.stet has smaller ones.

import labels { CodeSet, Rules }
import ../test/pickups
import ../test/timing

fn main() {
  var generated = CodeSet.new()
  rules = Rules.new(pickups.alphabet, length: 25, distance: 11)
  :complete(added) = generated.extend(rules, 10_000) else panic("10,000 codes fit")
  set = CodeSet.new(["OLD00-00000-00000-00000-00001"] + added)
  time = timing.time_of(
    () => for code in added {
      if not (set.read("{code} box 2") is :found(pickup) and pickup.code == code) {
        panic("{code} wasn't found as itself")
      }
    }
  )

  Console.print("10000 clean reads: {time.ms()} ms")
  if time >= 1s { panic("the reads took a second or more") }
}
