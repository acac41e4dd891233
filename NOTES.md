# Notes

## Open questions
None.

## Rules that must always hold
1. A code that I've issued is never changed, dropped or moved.
2. Every new code has my length, uses only my alphabet, has no forbidden run, meets every quota, and is at least my distance from every other code.
3. A code with no more slips than the reported radius reads back as that code, whatever follows it, and however it was grouped when it was issued or typed.
4. The reader never guesses. If several codes are equally close, I'm told all of them.
5. Apart from gaps, the repairs really turn what I gave, up to the remainder, into the code, and no fewer would do. Every offset is true of what I gave.
6. If I get fewer codes than I asked for, I'm told so, and the cause that I'm given is true. I'm only told that there's no room if no other code would fit, quotas included.
7. An audit of pairs shows every closest pair once, in order, with its true distance.
8. No call panics or runs forever.
9. No code is ever added beside one that's in the wrong case, and no rules have a run in the wrong case.
10. An audit against rules lists exactly the codes that miss their length, symbols, runs or quotas, each with a true reason.
11. Gaps, which are plain spaces and plain hyphens, count for nothing. A code that's issued with them is read and measured just as it would be without them, and as fast. Skipping doesn't slow a sequence that has none.
12. If all of a set's codes were added under the same rules at a distance of 2n, a code with n slips is never read as another, with no exception for gaps.

## Other rules
- A forbidden run is any piece of text that mustn't appear in a new code. A limit on repeats is a list of such pieces.
- A sequence gives the same kind of reading, code, ties and repairs as it would without its gaps. They don't count toward the length that the remainder's start is nearest to, in the sequence or in the code.
- A sequence may have symbols that are in no alphabet, such as N for an unreadable base. Each is a slip like any other.
- Issued codes needn't meet the rules, and each call that adds codes may have different rules.
- A code that was issued twice is kept twice. It's a pair at distance 0, and reads as ambiguous.
- With one code, the radius is the most slips that are less than half its length, less its gaps.
- No code is farther from another than the shorter one's length, less its gaps. So a distance above the length is refused, and an issued code that's shorter than the distance leaves room for no new ones.
- A forbidden run that has a symbol from outside the alphabet forbids nothing, unless that's a letter in the wrong case, which is refused.
- A code meets a quota if the number of its symbols in the stretch that are in the group is from the least to the most, both included. Positions count symbols from 0. A symbol that's in a group twice counts once, and a most above the stretch's size limits nothing.
- A quota's faults are, in order: an empty group; a symbol from outside the alphabet, in whatever case; a stretch that's empty or not wholly inside the code; and a least that's negative, above the most or above the stretch's size. `Rules.new` names the first quota with a fault, and its first fault.
- Quotas that no word can meet, together or beside the runs, are accepted and lead to a shortfall.
- `Rules.new` gives a gap in the alphabet first, a quota's fault last, and a run in the wrong case just before that. `add` gives a candidate's length, symbols and runs first, then the first quota that it misses, then the wrong case, and then `too_close`. `extend` gives the wrong case before `no_room`, but a count of 0 is always `complete`.
- A code that `extend` made is in the wrong case too, if later rules have only its letters' other case.
- Random codes spread over what the quotas allow, though not exactly evenly, and don't bunch a group at one end, with forbidden runs or without.
- When `extend` goes in the alphabet's order, all the words with a start that's ruled out cost one refusal. A start is ruled out if it has a forbidden run, or if, whatever symbols came next, one code would be too close or one quota would be missed.
