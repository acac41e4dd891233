# labels
This Stet package makes short codes, such as sample tags and spoken pickup codes, that can still be recognized after someone gets them slightly wrong. You say what a code should look like, and it adds new codes that are far from each other and from those that you've already issued. Later it reads a damaged code back, and tells you what it repaired. If two codes are equally likely, it says so and doesn't guess.

## Four words
- A *symbol* is one character of a code, or more exactly one Unicode code point.
- A *slip* is one symbol that's replaced, added or lost. TTGCCAG is one slip from TTGACCAG.
- The *distance* between two codes is the fewest slips that turn either one into a start of the other. That can be less than their edit distance, since the text after a code can stand in for what it lost.
- A set's *radius* is the number of slips that it always corrects, which depends on its two closest codes.

**To correct n slips, ask for a distance of 2n + 1.** So a distance of 3 corrects one slip, and 5 corrects two.

## Making codes and reading them back
Run `stet add PATH/TO/THIS/FOLDER my/labels` in your project. This program then adds 94 DNA tags to two that are in use, and reads one that has lost a symbol.

```stet
import my/labels { CodeSet, Rules }

fn main() {
  var tags = CodeSet.new(["ACGTACGT", "TTGACCAG"])  // These are already in use.
  rules = Rules.new("ACGT", length: 8, distance: 3, forbidden: ["GGC"] + labels.repeats("ACGT", 3))
  match tags.extend(rules, 94) {
    :complete(added) => Console.print("{added.size} new tags")
    :shortfall(_, missing, cause) => Console.print("{missing} tags are missing: {cause}")
  }

  sequence = "TTGCCAGGATTACA"
  match tags.read(sequence) {
    :found(tag) => Console.print("{tag.code} {tag.repairs} {sequence[tag.remainder_start..]}")
    :ambiguous(ids, _) => Console.print("{ids.size} tags are equally close")
    :beyond_radius(_) | :no_codes => Console.print("unreadable")
  }
}
```
```text
94 new tags
TTGACCAG [insert A at 3] GATTACA
```
The rules ask for codes of 8 symbols from the alphabet ACGT, at a distance of 3. A *forbidden run* is a piece of text that no new code may contain. Here those are GGC, and any symbol three times in a row. The *sequence* is any text that starts with a code, and the *remainder* is what follows the code.

Issued codes needn't meet the rules, and each call that adds codes may have different rules. To keep a set, save `tags.codes`, and give that list to `CodeSet.new` next time. demo/main.stet is a longer example.

## Calls
| Call | What it does |
|-|-|
| `CodeSet.new(issued)` | Takes the codes that are in use, exactly as they are. It fails with `EmptyCode` if one is empty, or nothing but spaces and hyphens. |
| `set.codes` | Lists the codes in the order of their issue. A code's id is its position. |
| `Rules.new(alphabet, length, distance, forbidden, quotas)` | Says what new codes have to be like. The last two are optional. `repeats(alphabet, 3)` lists the runs AAA, CCC and so on. |
| `set.extend(rules, count, search)` | Adds `count` generated codes, or reports a shortfall and keeps those that it found. The optional `Search { seed, max_refusals }` picks other codes, or sets how long it tries. |
| `set.add(rules, candidate)` | Adds a code of your own, or fails with the reason. |
| `set.read(sequence)` | Finds the code at the start of a sequence of any length. |
| `set.radius()` | Returns the radius. It's none if the set is empty, or if one code starts with another. |
| `set.closest_pairs()`, `set.pairs_within(limit)` | List the pairs of codes that are easiest to confuse. `distance(a, b)` measures any two texts. |
| `set.misfits(rules)` | Lists the `id` of each code that misses the rules' length, symbols, runs or quotas, with the `reason` that `add` would give. Distance plays no part. |

## Reading a code
| A reading | Means |
|-|-|
| `found(match)` | One code is closest, and it's undamaged or within the radius. |
| `beyond_radius(match)` | One code is closest, but it has too much damage to be sure of. |
| `ambiguous(ids, slips)` | These codes are equally close. A code that was issued twice is kept twice, at a distance of 0, so it's never found. |
| `no_codes` | The set is empty. |

A match has the `id`, the `code`, the `repairs` and `remainder_start`. Its positions are byte offsets in the sequence as you gave it.

### How far to trust it
Damage beyond the radius can look like another code, which is then found. So can a sequence that has no code at all, and no reader could tell. Swapping two neighbors counts as up to two slips, so at a distance of 3 it can read as another code. **For codes that people say or type, ask for a distance of at least 4.**

The radius comes from the set's codes alone, and not from the distance that you asked for. So check `radius()` if you began with issued codes, since one close pair of those lowers it for the whole set. A small set may instead accept more damage than you planned for, and more noise. If you want less, look at the number of `repairs`.

### Where the code ends
The code can be certain when its end isn't. If ACGT is read as ACGxy, its T was either replaced or lost. `remainder_start` is the end that's nearest the code's length, and the earlier of two. `other_remainder_starts` lists only the ends that take as few repairs as that one, so the true end may be in neither. Some slips leave no trace at all, as when the T is lost and the remainder begins with a T.

## Generating codes
`extend` tries random codes first. It then goes through the possible words in the alphabet's order, where all those with a start that's ruled out cost one refusal.

### When there aren't enough
A shortfall has one of three causes.
- `no_room` means that no code fits beside those that the set now has. `extend` needn't find the largest set there is, so a cleverer choice from the start might have fitted more.
- `gave_up` means that the search had more candidates refused than `max_refusals`, and many more codes may fit. The default is 2 million. A limit of twice the number of words, counting those that runs and quotas forbid, is always enough to finish.
- `wrong_case` means that one of the set's codes is in the wrong case for the alphabet (see "Choosing an alphabet").

If room is tight, ask for all your codes in one call. Ordering in batches can lose room for good, since the first batches are random, and can't be packed more closely once they're issued. With ACGT, length 8, distance 3 and no symbol three times in a row, three calls for 96 give 226 codes and `no_room`, while one call for 288 gives 279.

### Seeds
Generated codes are no secret, since the same set, rules and seed give the same ones. So keep used codes in the set, or they're likely to be issued again.

Another seed doesn't always pick other codes. If random codes fall short of the count, `extend` starts again in the alphabet's order, and keeps that list if it's longer. That list is the same for every seed, and easy to guess, and nothing in a `complete` says that you got it. For 1,100 codes of six digits at distance 3, the seeds 0 and 12345 both give a complete list that begins 000000, 000111 and 000222. Just short of that point, as with 1,000 codes, the list depends on the seed but ends with codes that were found in order. A longer code avoids all this, by leaving room for random ones: with seven digits, those seeds give different codes.

## Choosing an alphabet
An alphabet can't be empty, repeat a symbol, or have a space or a hyphen. Some emoji and accents are several symbols. So an alphabet with ❤️, or with a letter and a separate accent, gains an invisible symbol, and its codes can look too short.

A letter is in the *wrong case* if the alphabet lacks it but has its other case. With ACGT, `Rules.new` refuses the run "ggc". While the set has the code "acgt", `add` refuses and `extend` adds nothing. Each says `wrong_case`, with the first such run or id. That only covers A to Z and a to z, so with the alphabet ÉÀ, "éé" is just a text of other symbols, and protects nothing. Making a set, reading, auditing and the distance always tell the cases apart.

## Codes in groups
People write codes in groups, as in GE-476-245. A *gap* is a plain space or a plain hyphen, and gaps count for nothing, in a code or in a sequence. The reader skips them, however many there are, before the code or inside it. They aren't slips, and they get no repairs. A tab, an underscore or a longer dash is a slip.

```stet
import my/labels { CodeSet }

fn main() {
  pickups = CodeSet.new(["GE476245", "GE476938", "CF-892-857"])
  for typed in ["GE-476-245", "GE-486-245", "CF 892 857 box 2"] {
    match pickups.read(typed) {
      :found(pickup) => {
        rest = typed[pickup.remainder_start..]
        Console.print("{pickup.code} {pickup.repairs}, then '{rest}'")
      }
      :ambiguous(_, _) | :beyond_radius(_) | :no_codes => Console.print("please type it again")
    }
  }
}
```
```text
GE476245 [], then ''
GE476245 [replace 8 with 7 at 4], then ''
CF-892-857 [], then ' box 2'
```
A symbol that's replaced or removed is at its own offset. An insertion, the remainder and each other end come straight after the last symbol before them that wasn't skipped, or at 0 if there's none. So a gap after the code belongs to the remainder, and doesn't mark the code's end: "GE-476-24 x" has an x in place of its 5.

Codes may be issued in groups too, as CF-892-857 is above.
- Such a code is listed and returned exactly as it was issued, and no repair adds a gap.
- Reading, the distance, the radius, the audits of pairs and the distance that a new code keeps all take it as it would be without its gaps. That includes its length.
- Codes that differ only in gaps, such as AB-12 and AB12, are like a code that was issued twice.
- New codes have no gaps, so you add those when you print. `Rules.new` refuses an alphabet that has one before any other fault, and says `gap_in_alphabet` with the first.
- `add` and `misfits` check the length, symbols, runs and quotas on the text as it's written. At a length of 8, GE-476-238 is refused for its 10 symbols.

## Quotas
A *quota* says how many of a code's symbols may come from a group, in the whole code or in a stretch of it. Use quotas to balance a tag's bases, or to give a code a shape.

```stet
import my/labels { CodeSet, Quota, Rules, Stretch }

fn main() {
  // From 3 to 5 of a tag's 8 bases are G or C.
  balanced = Quota { group: "GC", least: 3, most: 5 }
  tag_rules = Rules.new("ACGT", length: 8, distance: 3, quotas: [balanced])
  vendor = CodeSet.new(["ACGTACGT", "ATATATGC"])
  for misfit in vendor.misfits(tag_rules) { Console.print("code {misfit.id}: {misfit.reason}") }

  // A pickup code is two letters and then six digits.
  (digits, letters) = ("23456789", "ABCDEFGHJKMNPQRSTVWXYZ")
  shape = [
    Quota { group: letters, least: 2, most: 2, stretch: Stretch { first: 0, last: 1 } },
    Quota { group: digits, least: 6, most: 6, stretch: Stretch { first: 2, last: 7 } },
  ]

  pickup_rules = Rules.new(digits + letters, length: 8, distance: 3, quotas: shape)
  var pickups = CodeSet.new()
  match pickups.extend(pickup_rules, 3) {
    :complete(added) => Console.print(added.join(" "))
    :shortfall(_, missing, cause) => Console.print("{missing} codes are missing: {cause}")
  }
}
```
```text
code 1: it misses quota 0, with a count of 2
GE476245 CF892857 QP726839
```
Both ends of a quota and of a stretch are included, and a stretch counts symbols from 0. Groups and stretches may overlap.

`Rules.new` fails with `invalid_quota(place, fault)` for an empty group, a symbol from outside the alphabet, a stretch that's empty or not wholly inside the code, or a least that's negative, above the most or above the stretch's size. If a quota has several of those faults, the first is given. `add` fails with `missed_quota(place, count)`. A quota's place is its position in your list.

Quotas that no word can meet, together or beside the runs, are accepted and lead to a shortfall. The search in order looks at one quota at a time, so in a large space that may be `gave_up` and not `no_room`.

## What's proved
The compiler proves these for every set, alphabet and sequence, taking the claims of std and `random` as given. proved.stet states the main promises exactly, and the rest are claims on the calls themselves.

### Reading
- A code with no more slips than the radius is read as that code, whatever follows it, and however it was grouped when it was issued or typed.
- If you added all of a set's codes under the same rules, a distance of 2n + 1 gives a radius of at least n. At a distance of 2n, a code with n slips may be ambiguous or beyond the radius, but it's never read as another.
- The reader never guesses. It names a code only if all the others are farther, and otherwise lists exactly those that tie. That code is `found` exactly when it's undamaged or within the radius.
- Making the repairs, from left to right, turns the sequence up to its remainder into the code, apart from gaps. No code could be reached with fewer.
- Gaps are skipped, and nothing else is. Every offset is where "Codes in groups" says, and never inside a symbol.
- You're given each end that takes so few repairs, once, and `remainder_start` is chosen as "Where the code ends" says.

### Building
- Issued codes are never changed, dropped or moved, and only an empty one, or one of nothing but gaps, is refused.
- Every new code meets all your rules, and keeps the distance from every code before it. So a shape such as two letters and six digits holds in each position.
- No code is added beside one that's in the wrong case, and a `wrong_case` names the first of those. So unless the alphabet has a letter in both cases, `add` never accepts an earlier code in another case of A to Z.
- `add` accepts every other candidate that meets the rules and keeps the distance. A refusal changes nothing, and its reason is true. It's the first that applies of the length, the symbols, the runs, the quotas in your order, the wrong case and the distance.
- `extend` says `complete` only if it added as many codes as you asked for. Otherwise it says how many are missing, and the cause is true. The wrong case comes before any other cause, and after `no_room`, no text at all could be added under those rules.
- `extend` doesn't give up without looking. By default, it never does so if there are a million words of that length or fewer. In general, it only gives up if there are more than `max_refusals / 2` words, and none of the first that many, in the alphabet's order, could still be added. Nor does it give up beside a code that's shorter than the distance, less its gaps.
- `Rules.new` refuses exactly the faulty alphabets, runs and quotas that this page describes, an empty run, a distance that isn't from 1 to the length, and a length above 2^56.
- If rules have several faults, a gap in the alphabet is named first, a faulty quota last, and a run in the wrong case just before that. It's always the first such gap, run or quota, and a quota's first fault.

### Auditing
- The distance and the radius are exact. The radius is the most slips that are less than half the distance of the closest pair.
- An audit of pairs lists all that you asked for and no others, with their true distances. Each comes once, closest first and then in order of the ids.
- `misfits` lists exactly the codes that miss the rules, each once and in order of id, with a true reason of the first kind that applies. It never lists a code that was added under the same rules.

### Crashes
No call panics or runs forever. That doesn't limit its time or memory, and a huge length or count can exhaust either. A count or a limit is a `Size`, so passing a negative one panics in your own code. Some indexes are still checked at run time, though those checks are proved to pass.

## What's only tested
- How many codes `extend` fits is only tested. In small spaces it finds at least as many as packing in the alphabet's order does, and never fewer when it's asked for more. With a low `max_refusals`, it gets as far as a search that spends one refusal on each start that's ruled out. In a large space the proofs only cover the first words, and the scripts in test/ check that it finds codes past those.
- Tests show that random codes vary with the seed and from one call to the next, and use the alphabet evenly. They also fix the codes that some seeds give, and check that a set which is saved and loaded goes on to generate the same ones.
- Tests show that random codes can be found under tight quotas, and spread over what those allow without bunching a group at one end, with forbidden runs or without. They aren't exactly even.
- Nothing about speed is proved. Scripts check that thousands of forbidden words at most double a search's time, and that gaps in the issued codes don't slow reading.
- When several lists of repairs are as short, only a few examples fix which one is given. It's tested to be the same list with gaps as without them, apart from the offsets.
- Some details of refusals are only tested: which of its other reasons `Rules.new` gives, the id in an `EmptyCode`, that `misfits` names the same symbol or run as `add` when several are wrong, and the wording of every message. So are the runs that `repeats` lists.
- This page's programs are built in a project that imports the package, and have to print what's shown. Its examples of batches and seeds are run too.

Many tests compare the package with a slow, plain model in tests/model.tests. They cover what's proved too, in case a claim is wrong, and include sets with a radius of 2 to 5, and symbols of one to four bytes.

## Speed
Sets are made for tens of thousands of codes. test/full_size.stet gave these times on one core.

| Set | Build | `CodeSet.new` | Audit | A damaged read |
|-|-:|-:|-:|-:|
| 300 codes of 8 from ACGT, distance 3 | 0.15 s | 1 ms | 2 ms | 3 µs |
| 5,000 of 12 from ACGT, distance 3 | 0.3 s | 0.2 s | 0.6 s | 14 µs |
| 384 of 24 from ACGT, distance 9 | 45 ms | 32 ms | 36 ms | 110 µs |
| 10,000 of 6 from 30 symbols, distance 3 | 1.5 s | 1.1 s | 1.8 s | 45 µs |

The first three columns grow almost with the square of the number of codes, so make a large set once and keep it. 100,000 codes of 16 take about a minute to build, and 5 to audit. A shortfall can take far longer than a success: finding that 3,784 codes of 10 fill ACGT takes 10 s, giving up on ACGT at length 60 and distance 40 takes 40 s, and asking for 100,000 of 6 from 30 symbols takes 15 minutes to give 57,000.

Quotas add a few microseconds to each random candidate. 2,000 pickup codes of the shape above take 75 ms, 10,000 take 1.5 s and 50,000 take 2 minutes. `misfits` checks those 50,000 in 11 ms. Giving up on two quotas that clash, such as at least 5 letters and at least 5 digits in 8, takes about 20 s.

Forbidden runs are looked up, and not tried one by one, so a list of a few thousand words should at most double a search's time. It adds from nothing to about 60% for each candidate in test/runs.stet, and the most where nearly every word has a run. 300 pickup codes at distance 5 take 8 s with no runs, and the same with 1,000 or 2,000 words that no code could contain. With 3,000 words of three symbols that codes could contain, they take 13 s. Runs do leave less room, which can turn a quick success into a slow shortfall.

Comparing two codes takes time and memory in proportion to the square of their length, and a step of `extend`'s search in order can take the cube: 2 s for codes of 1,000 at distance 600. The table's reads are within the radius. A sequence that's near no code takes longer, up to the cube of the length: about 1 ms for the third set, and up to 10 ms for the second and fourth.

One very long issued code slows the reading of damaged ones, since a read looks as far into the sequence as the longest code could reach. Among 2,000 pickup codes, a stray line of 1,000 symbols takes a damaged read with a long remainder from 0.02 ms to 1 ms.

Skipping gaps adds nothing that can be measured to a read of a sequence that has none. The gaps that a read passes are scanned again for each slip, so a code with 7 slips among 30 million gaps takes 0.2 s. Gaps in the issued codes cost a read nothing.

## Where things are
- labels.stet is what you import. extension.stet, reading.stet and audit.stet are its other parts.
- core/ has the private modules that do the work, some with their own tests beside them.
- proved.stet states the main promises. proofs/ and core/proofs/ have the lemmas that claims need, and `stet prove` checks them all.
- tests/ has the ordinary tests of the package's calls, with their model and helpers. `stet test` runs them in seconds.
- test/ has scripts, which are built programs that check realistic sizes, timings and this page's examples. `stet test --scripts` runs them too, in a minute or two.
- slow/ has two of those timings at full size. They take minutes, so they're only run by hand: `stet build slow/old_code.stet -o tmp/old_code && tmp/old_code`, and the same for slow/word_lists.stet.
- SPEC.md is the owner's brief, and NOTES.md has the rules that any change has to keep.
