# Notes

## Open questions
SPEC.md leaves these open. Each is followed by what the server does today.

- **Is "no control is used twice" about one set, or all of them?** One set. Two studies may share a control. Otherwise a set's controls would depend on other sets, and it couldn't be made again from its version.
- **What makes two controls the same?** Their name. A tune that's loaded under two names counts as two melodies, so one set can have it as two controls. Going by the notes would stop that, and needs a ruling on copies in another key or tempo.
- **Does a cursor list every occurrence of a phrase?** No, only each melody's closest passage, since it's melodies that are selected.
- **What's an altered note?** One that's changed, missing or extra. It counts once, even though a wrong pitch spoils two intervals.
- **When is a contour within the tolerance?** When that many altered notes turn some tune with the phrase's contour into some tune with the passage's, even if a note has to go between two semitones. A stricter rule would find fewer matches, but allow controls that are that close to having the contour.
- **What should become of sets that were committed under the stricter rule,** before 2027-01-08? They're left as they are. If one's search is by contour, with a tolerance above 0, its controls may have the phrase. To check, send the set's SEARCH line and SELECT each control, which should get `not_a_match`.
- **What's a melody's length?** Its number of notes. Durations have no common unit, so playing times can't be compared.
- **Who may do what?** Anyone who can reach the port may do everything.
- **Should a client's share of the server be limited?** It isn't. A search runs on after its client has left, since one that has only stopped sending still wants its reply. So a hundred of the largest searches hold up others' for about a minute. A limit for each address would also apply to a whole laboratory behind one.
- **Should room ever be given back?** It isn't. Removed melodies and committed sets count toward their quotas for good, so a full corpus can't even be corrected. Freeing room would mean giving up old versions or sets.

## Rules that always hold
1. Transposing my phrase, or scaling all its durations alike, never changes my matches.
2. The distance I'm told is the number of altered notes in the alignment I'm shown.
3. A search misses no melody that has my phrase within my tolerance, and shows each one's closest passage.
4. A control never contains my phrase within my tolerance.
5. Each of my examples has a control of its own, as near in length and range as I asked.
6. My session sees one version of the corpus, whatever others load or remove, and my set records that version.
7. Once I'm told that a melody or a set is saved, it's never lost or changed, and its version can be searched again.
8. My examples are among my own matches. A request changes only what I asked it to, and one that's rejected leaves my sessions as they were.
9. I'm told that there are too few controls only if there's no way to give each of my examples one.

## Other rules
- A command in lower case isn't one. A line that isn't a command, or is over 256 KiB, gets an error and closes the connection. A blank line is ignored.
- Equally close melodies come in the order that they were loaded. Of a melody's equally close passages, the one shown is that whose last unaltered note comes first.
- A phrase may hang over either end of a melody, and the notes that don't fit are missing.
- There are no rests or chords. Add a rest's time to the note before it.
- Loading a name that's present succeeds only with the same notes, and makes no new version. To correct a melody, remove it and load it again.
- Any match may be selected, whether or not the cursor has reached it. Examples are listed in the order of the matches.
- A control lacks the phrase in the session's mode. It may have the phrase's rhythm, say, if the search was by interval.
- Controls are chosen together, for the smallest total difference, in which a note of length counts as much as a semitone of range.
- If any example would be left without a control, CONTROLS names those left over and keeps the session's earlier controls, if it has any.
- Changing the examples discards the controls, and COMMIT is refused until they're asked for again.
- A session stays open after COMMIT. Committing to a name that's taken succeeds only with the very same set.
- A session that hasn't been committed is lost when its connection ends or the server stops.
