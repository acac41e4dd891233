# Reviews
Each review describes the package at the commit that it names. Bugs 1 to 4 have since been fixed, gaps now count for nothing in a code, and README.md says when the seed is ignored.

## 2027-01-09, after skipping spaces and hyphens (68f3055)
All of this was run from a project that imports the package, against a model written apart from it.
- 100,000 reads of damaged and grouped codes, with symbols of one to four bytes, and with and without gaps in the codes. Kinds, ties, repairs and offsets all follow NOTES.md's rules.
- 1,500 small extensions under runs and quotas, each with both audits, and every `no_room` checked against all words. No fault.
- Extreme seeds, counts and quotas, 5,000 ties, codes made of gaps, a code of 1,000 symbols, and 10 million gaps. No panic.
- Sets of up to 10,000 codes, timed against the build from before the ticket.

Both bugs need a set in which some code has a space or a hyphen of its own. I found none in other sets.

### Bug 1: a code typed perfectly in groups is found as someone else's code
**Input.** Make a set of the issued code GE-476-945. Add GE476245 at length 8 and distance 3, which is accepted and leaves a radius of 1. Read "GE-476-245".

**Right answer.** It's GE476245 with no repairs. The ticket says that a sequence gives the same code and repairs as it would without its gaps, and "GE476245" and "GE 476 245" both read that way.

**What it did.** It gave `found` for GE-476-945, with "replace 2 with 9 at 7". Neither the radius nor an audit warns of it.

**The package's own codes meet this.** Generate 2,000 pickup codes by README.md's example, and issue them with their hyphens, as GE-476-245. Extend that set by 2,000 under the same rules and the default search, and type the new ones in the same groups.
- With no slips, 4 are found as an old code. XK277795 is one: "XK-277-795" is found as XK-277-395.
- With one wrong digit, which is within the radius, 23 of 10,000 reads found another code. With both halves built at distance 4, it was still 14.

NOTES.md's rule on a code's own gaps leads to this answer, and "GE-476-245" is also one slip from GE-476-945, which SPEC.md says must read back at a radius of 1. So the owner may have to choose. But the open question in NOTES.md only admits this cost for two codes that are the same but for their gaps, and README.md said that the other codes can still be typed in groups.

### Bug 2: one issued code with a hyphen makes clean reads 1,600 times slower
**Input.** Generate 10,000 codes of 25 from 23456789ABCDEFGHJKMNPQRSTVWXYZ at distance 11. Make a set of OLD00-00000-00000-00000-00001 and those, which has a radius of 6. Read each new code, undamaged and ungrouped, with " box 2" after it.

**Right answer.** That takes about 0.1 s, as it did before the ticket, and as it does now without the old code. README.md's figure for a set with such a code is 90 µs a read, and it doesn't say that this grows with the radius.

**What it did.** It gave the right readings in 168 s, or 17 ms each. Grouped codes are about as slow. With codes of 16 at distance 7 it's 3 ms a read, and with 12 at distance 5 it's 0.9 ms, where each took under 10 µs.

### For the owner to decide
These follow README.md or NOTES.md, and I saw each one. They could still hurt a user.
1. **Codes issued with hyphens get little from skipping.** With GE-476-245, GE-476-938 and CF-892-857, "GE 476 245", "GE476245" and "GE--476--245" are all beyond the radius. With the old codes of bug 1 typed with spaces, none of 2,000 was found as itself, and 5 were found as another code.
2. **A code with gaps can be taken for another just beyond the radius.** With A--B and ABCD, "A-BCD" is found as ABCD. With AB-12 and AB12, "AB 12" and "-AB-12" are found as AB12.
3. **Swapped neighbors can give another code at distance 3,** which README.md's pickup example uses. Of 12,690 swaps in 2,000 such codes, 11 did. BF838988 typed as "BF883988" is found as BY883988.
4. **A small set accepts a lot.** With only GE476245, "GE476999" is found as that code.
5. **The wrong case is only caught for A to Z.** With the alphabet ÉÀ, ÉÉ is added beside the issued éé, and ÀÀ is added though the run àà is forbidden.
6. **An emoji of several symbols gives codes that look alike.** With the alphabet ❤️😀 at length 3, one code is wholly invisible.
7. **Two new sets with the default seed get the same codes,** so anyone who knows the rules can work out the pickup codes.
8. **Quotas that clash aren't reported as such.** At least 5 letters and at least 5 digits in 8 gives `gave_up` after 22 s, which suggests that more codes may fit.

## 2027-01-09, a second look, mostly at building sets (bf24fc6)
The review above was mostly about reading, and its extensions were small. Its two bugs are still open. All of this was run from a project that imports the package.
- About 100 extensions at realistic sizes: shapes, fixed prefixes and suffixes, sliding limits on G and C, lists of up to 3,000 forbidden words, an alphabet of 2,000 symbols, and up to 50,000 issued codes that are short or numbered in sequence.
- Where a group's symbols fall in random codes, under 17 sets of rules, against an even draw.
- Issuing 20,000 codes one call at a time, neighboring seeds, copying and reloading a set, and reading one set from 500 tasks. No fault.
- A JavaScript build against the native one, with extreme seeds, counts and limits. They gave the same answers.
- Issued lists with a header, a byte order mark, a trailing space or one very long line. The readings that I looked at follow the rules.

I saw no panic, no new code that breaks a rule, and no new misreading. Both bugs need forbidden runs, and neither gives a wrong code. The *pickup alphabet* and *shape* are those of README.md's example on quotas.

### Bug 3: a list of forbidden words turns seconds into minutes, even if no code could have one
**Input.** Take the pickup alphabet and shape, length 8 and distance 5. Forbid the 1,000 runs of three letters from BCDFGHJKMN, which stand in for a list of rude words. Extend an empty set by 300, with the default search.

**Right answer.** It's `complete` in about 8 s, as it is with no runs. A code of that shape has only two letters, so the runs rule out nothing. README.md's Speed section gives no cost for runs, says that quotas add a few microseconds to a candidate, and only warns that a shortfall is slow.

**What it did.** It gave `complete` after 81 s, and up to 112 s with other jobs running.
- With 2,000 random words of 4 to 6 letters as the runs, it took 5 minutes.
- 3,000 codes at distance 4, which README.md advises for codes that people type, took 70 s with the 1,000 runs, and 19 s without.
- It happens without quotas too. 250 codes of 8 from 0123456789 at distance 5 took 18 s with the 1,000 runs, and 4 s without, and were the same codes.

### Bug 4: with forbidden runs, random codes bunch a group at the start
**Input.** Take the pickup alphabet, length 8, distance 3, and a quota of exactly 2 letters. Forbid all 484 pairs of letters, so that no code spells a word. Extend an empty set by 2,000, with the default search.

**Right answer.** The first and last positions have a letter about equally often, in some 570 codes each, since these rules are the same from either end. NOTES.md says that random codes "don't bunch a group at one end", and so did the ticket on quotas (e33f92c).

**What it did.** The positions had a letter in 836, 241, 669, 337, 542, 408, 559 and 408 codes, so the first had twice as many as the last. Seed 1 gave 837 and 385.

With a quota of exactly 1 letter, those runs rule out nothing, and the rules allow the same codes as that ticket's case 7, which asks for at least 150 at each position. The counts were 426, 110, 305, 183, 279, 213, 264 and 220. The second was below 150 for each of the seeds 0 to 9. Without the runs, they're all from 226 to 288.

### For the owner to decide
These follow README.md or NOTES.md, and I saw each one. They could still hurt a user.
1. **A `complete` can ignore the seed, and doesn't say so.** 1,000 codes of six digits at distance 3 are random, and differ by seed. Ask for 1,100, and seeds 0 and 12345 both give the same list, which begins 000000, 000111 and 000222. So a private seed doesn't make such pickup codes hard to guess. Only NOTES.md says that the seed is dropped.
2. **Ordering in batches loses room for good.** With ACGT, length 8, distance 3 and no symbol three times in a row, three calls for 96 give 226 tags and `no_room`. One call for 288 gives 279.
3. **The default search can give up well short on a shape.** Asking for 400 pickup codes at distance 5 gives 310 and `gave_up`. With `max_refusals` at 6 million, it's `complete`.
4. **Short old codes can block all longer ones.** Beside the issued 0001 to 3000, there's `no_room` for even one code of 12 digits at distance 3. That's true, but nothing tells the user that a greater length can't help.
5. **One odd old code blocks a set as the wrong case.** With ACGT, the issued "control1" stops every extension. With Base58, which leaves out O and l on purpose, so does "PromO222", and the forbidden word "hell" is refused.
6. **One long issued code slows the reading of all the others.** Among 2,000 pickup codes, a line of 1,000 symbols takes a damaged read, with a long remainder, from 0.04 ms to 1.6 ms.
