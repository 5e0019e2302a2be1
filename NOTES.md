# Notes

## Rules that always hold
1. Transposing my phrase, or scaling all its durations alike, never changes my matches.
2. A search misses no melody that has my phrase within my tolerance, and shows each one's closest passage. The distance I'm told is the number of altered notes in the alignment I'm shown.
3. My session sees one version of the corpus, whatever others load or remove, and my set records that version. RETRY keeps to it too, and has just the matches that SEARCH gives for that version and tolerance.
4. My examples are among my own matches, and a control never contains my phrase within my tolerance.
5. Each of my examples has a control of its own, as near in length and range as I asked. No two controls that I'm given for one set are the same tune, under any name, in any key or tempo.
6. I'm told that there are too few controls only if my choices leave no way to give each of my examples a different tune.
7. A tune that I've ruled out is never in my set, as example or control, under any name, in any key or tempo.
8. Each pin is in my set as I gave it, and keeps every rule for controls.
9. Once I'm told that a melody or a set is saved, it's never lost or changed, and its version can be searched again.
10. What SET shows is enough to make the very same set again, with the choices made in any order, whatever has been loaded, removed or committed since. The only exceptions are the older sets that README.md describes.
11. A request changes only what I asked it to, and one that's rejected leaves my sessions as they were. So RETRY leaves my old session open and exactly as it was, and what I do later in either session never changes the other.
12. RETRY loses no veto and no avoided set. Its reply accounts for every example and pin that it leaves behind, and names no others.
13. A line that I haven't finished never runs. If I stop sending there and keep reading, I'm told.
14. No pause of under 2 hours loses my sessions or any of my replies. A machine that sleeps or loses its network isn't pausing, and loses its connection.

## Other rules
### Connections
- A command in lower case isn't one. A line that isn't a command, or is over 256 KiB, gets an error and closes the connection. A blank line is ignored.
- A paused client keeps its place when the server is full, even if it has never sent anything.
- A line that's still unfinished after 2 hours of silence gets `ERR idle` alone.
- A request that's stopped by a bug, or by the server stopping, may end its connection with no ERR.
- No client's share of the server is limited, and a search runs on after its client has left.

### Melodies and searches
- There are no rests or chords. Add a rest's time to the note before it.
- Loading a name that's present succeeds only with the same notes, and makes no new version. To correct a melody, remove it and load it again.
- An altered note counts once, even though a wrong pitch spoils two intervals.
- A contour is within the tolerance when that many altered notes turn some tune with the phrase's contour into some tune with the passage's, even if a note has to go between two semitones.
- A phrase may hang over either end of a melody, and the notes that don't fit are missing.
- Equally close melodies come in the order that they were loaded. Of a melody's equally close passages, the one shown is that whose last unaltered note comes first.

### Examples and controls
- Any match that isn't ruled out may be selected, whether or not the cursor has reached it. Examples are listed in the order of the matches.
- A control lacks the phrase in the session's mode. It may have the phrase's rhythm, say, if the search was by interval.
- All melodies of one note are copies of each other.
- A name that's removed and loaded again counts as loaded later, when it comes to which copy is first.
- Controls are chosen together, for the smallest total difference, in which a note of length counts as much as a semitone of range.
- `no_controls` names its examples in their order, whether they're pinned or not. The session keeps its earlier controls, if it has any.
- A session stays open after COMMIT. Committing to a name that's taken succeeds only with the very same set.

### Choices and RETRY
- A control that isn't pinned may be vetoed or avoided.
- Vetoes are counted and taken back by name. Vetoing a copy of a vetoed tune is a new choice, and so is pinning a copy in place of a pin.
- PIN's `ruled_out` ends in a colon and the control's name, as SELECT's does.
- A pin that's outside the likeness still keeps its tune from the other examples.
- RETRY gives `bad_tolerance` for a tolerance over 8 before it looks for the session. Then come `no_session`, `bad_tolerance` for a phrase that's too short, and `too_many_sessions`.
