# labels
Builds and extends sets of short codes that stay far apart under substitutions, insertions and deletions, and reads damaged codes back without guessing.

It's a Stet package for sample tags, spoken pickup codes and the like. To use it, run `stet add PATH/TO/THIS/FOLDER my/labels` in your project.

```stet
import my/labels { CodeSet, Rules }

fn main() {
  var tags = CodeSet.new(["ACGTACGT", "TTGACCAG"])  // These are already in use.
  rules = Rules.new("ACGT", length: 8, distance: 3, forbidden: ["GGC"] + labels.repeats("ACGT", 3))
  match tags.extend(rules, 94) {
    :complete(added) => Console.print("{added.size} new tags")
    :shortfall(_, missing, cause) => Console.print("{missing} tags are missing: {cause}")
  }

  sequence = "TTGCCAGGATTACA"
  match tags.read(sequence) {
    :found(tag) => Console.print("{tag.code} {tag.repairs} {sequence[tag.remainder_start..]}")
    :ambiguous(ids, _) => Console.print("{ids.size} tags are equally close")
    :beyond_radius(_) | :no_codes => Console.print("unreadable")
  }
}
```
```text
94 new tags
TTGACCAG [insert A at 3] GATTACA
```
demo/main.stet is a longer example.

## Codes in groups
A *gap* is a plain space or a plain hyphen. **Gaps count for nothing, in a code or in a sequence.** The reader skips them, however many there are, before the code or inside it. They aren't slips, and they get no repairs.

```stet
import my/labels { CodeSet }

fn main() {
  pickups = CodeSet.new(["GE476245", "GE476938", "CF-892-857"])
  for typed in ["GE-476-245", "GE-486-245", "CF 892 857 box 2"] {
    match pickups.read(typed) {
      :found(pickup) => {
        rest = typed[pickup.remainder_start..]
        Console.print("{pickup.code} {pickup.repairs}, then '{rest}'")
      }
      :ambiguous(_, _) | :beyond_radius(_) | :no_codes => Console.print("please type it again")
    }
  }
}
```
```text
GE476245 [], then ''
GE476245 [replace 8 with 7 at 4], then ''
CF-892-857 [], then ' box 2'
```
Offsets are bytes in the sequence as you gave it. A symbol that's replaced or removed is at its own offset. An insertion, the remainder and each other end come straight after the last symbol before them that wasn't skipped, or at 0 if there's none. So a gap after the code belongs to the remainder, and doesn't mark the code's end: "GE-476-24 x" has an x in place of its 5.

Only the plain space and the plain hyphen are skipped. A tab, an underscore or a longer dash is a slip.

Codes may be issued in groups too, as CF-892-857 is above.
- Reading, the distance, the radius, the audits of pairs and the distance that a new code keeps all take each code as it would be without its gaps. That includes its length.
- A code is still listed and returned exactly as it was issued. No repair adds a gap.
- Codes that differ only in gaps, such as AB-12 and AB12, are like a code that was issued twice. They're a pair at distance 0, and read as ambiguous.
- `CodeSet.new` refuses a code of nothing but gaps with `EmptyCode`, as it does an empty one.
- `Rules.new` refuses an alphabet that has a gap, before any other fault. It says `gap_in_alphabet`, with the first one. So new codes have no gaps, and you add those when you print.
- `add` and `misfits` check the length, symbols, runs and quotas on the text as it's written. At a length of 8, GE-476-238 is refused for its 10 symbols.

## Quotas
A quota says how many of a code's symbols may come from a group, in the whole code or in a stretch of it.

```stet
import my/labels { CodeSet, Quota, Rules, Stretch }

fn main() {
  // From 3 to 5 of a tag's 8 bases are G or C.
  balanced = Quota { group: "GC", least: 3, most: 5 }
  tag_rules = Rules.new("ACGT", length: 8, distance: 3, quotas: [balanced])
  vendor = CodeSet.new(["ACGTACGT", "ATATATGC"])
  for misfit in vendor.misfits(tag_rules) { Console.print("code {misfit.id}: {misfit.reason}") }

  // A pickup code is two letters and then six digits.
  (digits, letters) = ("23456789", "ABCDEFGHJKMNPQRSTVWXYZ")
  shape = [
    Quota { group: letters, least: 2, most: 2, stretch: Stretch { first: 0, last: 1 } },
    Quota { group: digits, least: 6, most: 6, stretch: Stretch { first: 2, last: 7 } },
  ]

  pickup_rules = Rules.new(digits + letters, length: 8, distance: 3, quotas: shape)
  var pickups = CodeSet.new()
  match pickups.extend(pickup_rules, 3) {
    :complete(added) => Console.print(added.join(" "))
    :shortfall(_, missing, cause) => Console.print("{missing} codes are missing: {cause}")
  }
}
```
```text
code 1: it misses quota 0, with a count of 2
GE476245 CF892857 QP726839
```
Both ends of a quota and of a stretch are included, and a stretch counts symbols from 0. Groups and stretches may overlap. Issued codes needn't meet the quotas.

`Rules.new` fails with `invalid_quota(place, fault)` for an empty group, a symbol from outside the alphabet, a stretch that's empty or not wholly inside the code, or a least that's negative, above the most or above the stretch's size. `add` fails with `missed_quota(place, count)`.

**Quotas that no word can meet together are accepted,** and lead to a shortfall. The search in order looks at one quota at a time, so in a large space that may be `gave_up` and not `no_room`.

## Calls
A *symbol* is one Unicode code point. A *slip* is one symbol that's replaced, added or lost. The *distance* between two codes is the fewest slips that turn either into a start of the other, once their gaps are left out. Plain edit distance isn't enough, since the text after a code can stand in for what it lost. To correct n slips, ask for a distance of 2n + 1.

| Call | What it does |
|-|-|
| `CodeSet.new(issued)` | Takes the codes that are in use, exactly as they are. It only refuses one that's empty, or nothing but gaps. |
| `set.codes` | Lists the codes in the order of their issue. A code's id is its position. Save this list to keep the set. |
| `Rules.new(alphabet, length, distance, forbidden, quotas)` | Says what new codes have to be like. The alphabet can't have a gap. `repeats(alphabet, 3)` lists the runs AAA, CCC and so on. |
| `set.extend(rules, count, search)` | Adds `count` generated codes, or reports a shortfall and keeps those that it found. The optional `Search { seed, max_refusals }` picks other codes, unless random ones fall short (see below), or sets how long it tries. |
| `set.add(rules, candidate)` | Adds a code of your own, or fails with the reason. |
| `set.radius()` | Returns how many slips are always corrected. It's none if the set is empty, or if one code starts with another. |
| `set.closest_pairs()`, `set.pairs_within(limit)` | Audit the set's pairs. `distance(a, b)` measures any two texts. |
| `set.misfits(rules)` | Audits the set against rules. It lists the `id` of each code that misses their length, symbols, runs or quotas, with the `reason` that `add` would give. Distance plays no part. |
| `set.read(sequence)` | Finds the code at the start of a sequence of any length, skipping spaces and hyphens. |

| A reading | Means |
|-|-|
| `found(match)` | One code is closest, and it's undamaged or within the radius. |
| `beyond_radius(match)` | One code is closest, but it has too much damage to be sure of. |
| `ambiguous(ids, slips)` | These codes are equally close. |
| `no_codes` | The set is empty. |

A match has the `id`, the `code`, the `repairs` and `remainder_start`. Its positions are byte offsets in the sequence.

- **The code can be certain when its end isn't.** If ACGT is read as ACGxy, its T was either replaced or lost. `remainder_start` is the end that's nearest the code's length, and the earlier of two. `other_remainder_starts` lists only the ends that take as few repairs as that one, so the true end may be in neither. Some slips leave no trace at all, as when the T is lost and the remainder begins with a T.
- **Damage beyond the radius can look like another code,** which is then found. So can a sequence that has no code at all. No reader could tell.
- **Swapping two neighbors counts as up to two slips,** so at a distance of 3 it can read as another code. For codes that people say or type, ask for at least 4.
- **Check `radius()` if you began with issued codes.** One close pair of those lowers it for the whole set, whatever distance you ask for.
- **The radius comes from the set's codes alone,** and not from the distance that you asked for. So a small set accepts more damage, and more noise. If you want less, look at the number of `repairs`.
- **Some emoji and accents are several symbols.** An alphabet with ❤️, or with a letter and a separate accent, gains an invisible symbol, and its codes can look too short.
- **The wrong case is refused.** A letter is in the wrong case if the alphabet lacks it but has its other case. With ACGT, `Rules.new` refuses the run "ggc". While the set has the code "acgt", `add` refuses and `extend` adds nothing. Each says `wrong_case`, with the first such run or id. **That only covers A to Z and a to z,** so with the alphabet ÉÀ, "éé" is just a text of other symbols, and protects nothing. Making a set, reading, auditing and the distance always tell the cases apart.
- **`extend` needn't find the largest set there is.** It tries random codes, and then goes through the words in order, refusing at once all those with a start that's ruled out. A shortfall of `no_room` means that no code fits beside those that the set now has, though a cleverer choice from the start might have fitted more. `gave_up` means that the search reached `max_refusals`, and many more codes may fit. A limit of twice the number of words, counting those that runs and quotas forbid, is always enough to finish.
- **Another seed doesn't always pick other codes.** If random codes fall short of the count, `extend` starts again in the alphabet's order, and keeps that list if it's longer. That list is the same for every seed, and easy to guess, and nothing in a `complete` says that you got it. For 1,100 codes of six digits at distance 3, the seeds 0 and 12345 both give a complete list that begins 000000, 000111 and 000222. **A longer code avoids it,** by leaving room for random ones: with seven digits, those seeds give different codes. Just short of that point, as with 1,000 of six digits, the list depends on the seed but ends with codes that were found in order.
- **Generated codes are no secret,** since the same set, rules and seed give the same ones. So keep used codes in the set, or they're likely to be issued again.

## What's proved
These hold for every set, alphabet and sequence.

**Reading**
- A code with no more slips than the radius is read as that code, whatever follows it, and however it was grouped when it was issued or typed (proved.stet).
- If a set's codes were all added under the same rules, with a distance of 2n, a code with n slips is never read as another one, however it's grouped. It may be ambiguous or beyond the radius.
- Every gap is skipped, in the codes and in the sequence, and nothing else is. The rules below count slips and lengths in the symbols that are left.
- A read names one code only if all the others are farther, and otherwise lists exactly those that tie. It says `found` exactly when there are no repairs or they're within the radius.
- Apart from gaps, making the repairs turns the sequence, up to `remainder_start`, into the code. No code could be reached with fewer.
- The repairs go from left to right. Each symbol that one replaces or removes is at its offset, and isn't a gap. Each insertion and each end is at 0, or straight after a symbol that isn't a gap.
- `remainder_start` and `other_remainder_starts` are all the ends that take so few repairs, each once, and none is inside a symbol. The one that's given is the nearest to the code's length in symbols, and the earlier of two.

**Building**
- Issued codes are never changed, dropped or moved. Making a set fails exactly if one is empty or nothing but gaps.
- `Rules.new` accepts exactly an alphabet that isn't empty and has no gap and no symbol twice, a distance from 1 to the length, a length of at most 2^56, runs that aren't empty or in the wrong case, and quotas with none of the four faults. If the alphabet has a gap, it names the first, whatever else is wrong. It says `wrong_case` only if nothing but a quota is also wrong, and names the first such run. It says `invalid_quota` only if nothing else is wrong, and names the first such quota and its first fault.
- Every new code has the right length and symbols, has no forbidden run, meets every quota, and keeps the distance from every code before it. `add` accepts exactly such codes, unless the set has one in the wrong case. A refusal changes nothing, and its reason is true. A quota is only named if the length, symbols and runs are right, and it's the first that's missed, with its true count.
- If a quota asks for the whole of a stretch that you gave, each position there has a symbol of its group. If it allows none, none has.
- No code is added beside one that's in the wrong case. `add` names the first of those unless the candidate is misspelled or misses a quota, and so does `extend` unless the count is 0. So if the alphabet has no letter in both cases, `add` never accepts an earlier code in another case of A to Z.
- `extend` says `complete` only if it added as many codes as you asked for, and otherwise says how many are missing.
- After `no_room`, no text at all could be added to the set under those rules, quotas included.
- `extend` only says `gave_up` if there are more words of that length than half of `max_refusals`, which by default is more than a million. Even then, none of the first `max_refusals / 2` words, in the alphabet's order, could still be added. It never says so beside a code that's shorter than the distance, less its gaps.

**Measuring**
- The distance is exactly the fewest slips that turn either text into a start of the other, once their gaps are left out.
- The radius is the most slips that are less than half the distance of the closest pair. A set whose codes were all added under the same rules, with a distance of 2n + 1, has a radius of at least n.
- `misfits` lists exactly the codes that miss the rules' length, symbols, runs or quotas, each once and in order of id. Each reason is true, and is the first of those four that the code misses. It never lists a code that was added under the same rules.
- An audit of pairs lists all the closest pairs, or all within the limit, and no others, with their true distances. Each comes once, closest first and then in order of the ids.

**No call panics or runs forever.** That doesn't limit its time or memory, and a huge length or count can exhaust either. A count or a limit is a `Size`, so passing a negative one panics in your own code. Some indexes are still checked at run time, though those checks are proved to pass.

The proofs take the claims of std and `random` as given.

## What's only tested
Most of these are compared with the plain model in tests/model.tests.
- How many codes `extend` fits. In small spaces it's tested to find at least as many as packing in the alphabet's order does, and never fewer when it's asked for more. With a low `max_refusals`, it's tested to get as far as a search that spends one refusal on each start that's ruled out. In a large space, the proofs only cover the first words, and finding codes past those is tested in test/default_search.stet, in test/quotas.stet and at the sizes below.
- That random codes vary with the seed and from one call to the next, and use the alphabet evenly. That the example of six digits ignores the seed, and that seven digits don't. And that a set which is saved and loaded goes on to generate the same ones.
- That random codes can be found under tight quotas, and spread over what those allow without bunching a group at one end, with forbidden runs or without. They aren't exactly even.
- That thousands of forbidden words at most double a search's time (test/runs.stet), and that gaps in the issued codes don't slow reading (test/gaps_in_codes.stet). slow/ has both at full size, and is only run by hand.
- That `misfits` names the same symbol or run as `add` does, when a code has several that are wrong.
- The runs that `repeats` lists.
- Which of its other reasons `Rules.new` gives for a refusal, the id in an `EmptyCode`, and the wording of every message.
- Which list of repairs is given when several are as short. Only a few examples fix that. It's tested to be the same list with gaps as without them, apart from the offsets.
- That this page's examples build in a project that imports the package, and print what's shown (test/readme.sh).

What's proved is compared with that model too, in case a claim is wrong. Those tests include sets with a radius of 2 to 5, and symbols of one to four bytes.

## Speed
Sets are made for tens of thousands of codes. test/full_size.stet gave these times on one core.

| Set | Build | `CodeSet.new` | Audit | A damaged read |
|-|-:|-:|-:|-:|
| 300 codes of 8 from ACGT, distance 3 | 0.15 s | 1 ms | 2 ms | 3 µs |
| 5,000 of 12 from ACGT, distance 3 | 0.3 s | 0.2 s | 0.6 s | 14 µs |
| 384 of 24 from ACGT, distance 9 | 45 ms | 32 ms | 36 ms | 110 µs |
| 10,000 of 6 from 30 symbols, distance 3 | 1.5 s | 1.1 s | 1.8 s | 45 µs |

The first three columns grow almost with the square of the number of codes, so make a large set once and keep it. 100,000 codes of 16 take about a minute to build, and 5 to audit. A shortfall can take far longer than a success: finding that 3,784 codes of 10 fill ACGT takes 10 s, giving up on ACGT at length 60 and distance 40 takes 40 s, and asking for 100,000 of 6 from 30 symbols takes 15 minutes to give 57,000.

Quotas add a few microseconds to each random candidate. 2,000 pickup codes of the shape above take 75 ms, 10,000 take 1.5 s and 50,000 take 2 minutes. `misfits` checks those 50,000 in 11 ms. Giving up on two quotas that clash, such as at least 5 letters and at least 5 digits in 8, takes about 20 s.

Forbidden runs are looked up, and not tried one by one, so a list of a few thousand words should at most double a search's time. It adds from nothing to about 60% for each candidate in test/runs.stet, and the most where nearly every word has a run. 300 pickup codes at distance 5 take 8 s with no runs, and the same with 1,000 or 2,000 words that no code could contain. With 3,000 words of three symbols that codes could contain, they take 13 s. Runs do leave less room, which can turn a quick success into a slow shortfall.

Comparing two codes takes time and memory in proportion to the square of their length, and a step of `extend`'s search in order can take the cube: 2 s for codes of 1,000 at distance 600. The table's reads are within the radius. A sequence that's near no code takes longer, up to the cube of the length: about 1 ms for the third set, and up to 10 ms for the second and fourth.

Skipping adds nothing that can be measured to a read of a sequence with no gaps. The gaps that a read passes are scanned again for each slip, so a code with 7 slips among 30 million gaps takes 0.2 s. Gaps in the issued codes cost a read nothing.
