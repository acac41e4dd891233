# Notes

## Open questions
- **Which distance?** SPEC.md names the slips but not the measure. Plain edit distance can't keep its promise for a code at the start of a longer sequence, since the remainder can supply the symbols that a slip lost. So the distance between two codes is the fewest slips that turn either one into a start of the other (Sequence-Levenshtein). It's stricter, so fewer codes fit.
- **What if one code is nearest, but beyond the radius?** Accepting it would be a guess, so it's a result of its own, which names that code.
- **What if the code is certain, but its end isn't?** A last symbol that was lost looks just like one that was replaced. The reader gives the end that's nearest the code's length (the earlier of two), and lists the others that take as few repairs.
- **What is a forbidden run?** Any piece of text that mustn't appear in a new code. A limit on repeats is a list of such pieces.

## Rules that must always hold
1. A code that I've issued is never changed, dropped or moved.
2. Every new code has my length, uses only my alphabet, has no forbidden run, and is at least my distance from every other code.
3. A code with no more slips than the reported radius reads back as that code, whatever follows it.
4. The reader never guesses. If several codes are equally close, I'm told all of them.
5. The repairs really turn what was read, up to the remainder, into the code, and no fewer would do.
6. If I get fewer codes than I asked for, I'm told so. I'm only told that there's no room if no other code would fit.
7. An audit shows every closest pair once, in order, with its true distance.
8. No call panics or runs forever.

## Other rules
- A symbol is one Unicode code point, and is compared exactly. Case isn't folded, and spaces and hyphens aren't skipped.
- A sequence may have symbols that are in no alphabet, such as N for an unreadable base. Each is a slip like any other.
- Swapping two neighbors isn't a slip of its own, and counts as up to two.
- Issued codes needn't meet the rules, and each call that adds codes may have different rules.
- A code that was issued twice is kept twice. It's a pair at distance 0, and reads as ambiguous.
- The radius comes from the codes that a set has, and not from the distance that was asked for. So one close pair of issued codes lowers it for the whole set. With one code, it's the most slips that are less than half its length.
- No code is farther from another than the shorter one's length. So a distance above the length is refused, and an issued code that's shorter than the distance leaves room for no new ones.
- A forbidden run may have symbols from outside the alphabet, so that one list can serve several alphabets. Such a run forbids nothing.
- If random codes fall short, `extend` tries again in the alphabet's order and keeps the larger set. Those codes start alike, and don't depend on the seed.
