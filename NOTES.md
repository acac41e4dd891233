# Notes

## Rules that must always hold
1. A code that I've issued is never changed, dropped or moved.
2. Every new code has my length, uses only my alphabet, has no forbidden run, meets every quota, and is at least my distance from every other code.
3. No code is ever added beside one that's in the wrong case, and no rules have a run in the wrong case.
4. If I get fewer codes than I asked for, I'm told so, and the cause that I'm given is true. I'm only told that there's no room if no other code would fit.
5. A code with no more slips than the reported radius reads back as that code, whatever follows it. If all of a set's codes were added under the same rules at a distance of 2n, a code with n slips is never read as another.
6. The reader never guesses. If several codes are equally close, I'm told all of them.
7. Apart from gaps, the repairs really turn what I gave, up to the remainder, into the code, and no fewer would do. Every offset is true of what I gave.
8. Gaps, which are plain spaces and plain hyphens, count for nothing. However a code is grouped when it's issued or typed, it's read and measured just as it would be without them, apart from the offsets. Only the gaps in a sequence cost a read any time.
9. An audit of pairs shows every closest pair once, in order, with its true distance. An audit against rules lists exactly the codes that miss their length, symbols, runs or quotas, each with a true reason.
10. No call panics or runs forever.

## Other rules
- A sequence may have symbols that are in no alphabet, such as N for an unreadable base. Each is a slip like any other.
- With one code, the radius is the most slips that are less than half its length, less its gaps.
- No code is farther from another than the shorter one's length, less its gaps. So an issued code that's shorter than the distance leaves room for no new ones.
- A forbidden run that has a symbol from outside the alphabet forbids nothing, unless that's a letter in the wrong case, which is refused.
- A symbol that's in a quota's group twice counts once, and a most above the stretch's size limits nothing. A letter of the group that's in the wrong case is just a symbol from outside the alphabet.
- A code that `extend` made is in the wrong case too, if later rules have only its letters' other case.
- Asking `extend` for 0 codes is always `complete`, even beside a code in the wrong case.
- When `extend` goes in the alphabet's order, a start is ruled out if it has a forbidden run, or if, whatever symbols came next, one code would be too close or one quota would be missed.
