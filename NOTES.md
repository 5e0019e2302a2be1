# Notes

## Open questions
SPEC.md leaves these open. Each is followed by what the server does today.

- **Is "no control is used twice" about one set, or all of them?** One set. Two studies may share a control.
- **What makes two controls the same?** Their name. A tune that's loaded under two names counts as two melodies.
- **Does a cursor list every occurrence of a phrase?** No, only each melody's closest passage, since it's melodies that are selected.
- **What's an altered note?** One that's changed, missing or extra. It counts once, even though a wrong pitch spoils two intervals.
- **What's a melody's length?** Its number of notes. Durations have no common unit, so playing times can't be compared.
- **Who may do what?** Anyone who can reach the port may do everything.

## Rules that always hold
1. Transposing my phrase, or scaling all its durations alike, never changes my matches.
2. The distance I'm told is the number of altered notes in the alignment I'm shown.
3. A search misses no melody that has my phrase within my tolerance, and shows each one's closest passage.
4. A control never contains my phrase within my tolerance.
5. Each of my examples has a control of its own, as near in length and range as I asked.
6. My session sees one version of the corpus, whatever others load or remove, and my set records that version.
7. Once I'm told that a melody or a set is saved, it's never lost or changed, and its version can be searched again.
