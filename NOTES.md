# Notes

## Open questions
1. **Is a client whose machine sleeps, or loses its network, only pausing?** For now it isn't: once its system has ignored the server's probes for about 3 minutes, the connection and its sessions end. Waiting 2 hours would keep them, but a machine that's gone for good would hold its place that long, and a small server has only 8 or 16.

## Rules that always hold
1. Transposing my phrase, or scaling all its durations alike, never changes my matches.
2. The distance I'm told is the number of altered notes in the alignment I'm shown.
3. A search misses no melody that has my phrase within my tolerance, and shows each one's closest passage.
4. A control never contains my phrase within my tolerance.
5. Each of my examples has a control of its own, as near in length and range as I asked. No two controls that I'm given for one set are the same tune, under any name, in any key or tempo.
6. My session sees one version of the corpus, whatever others load or remove, and my set records that version.
7. Once I'm told that a melody or a set is saved, it's never lost or changed, and its version can be searched again.
8. My examples are among my own matches. A request changes only what I asked it to, and one that's rejected leaves my sessions as they were.
9. I'm told that there are too few controls only if my choices leave no way to give each of my examples a different tune.
10. A committed set never changes.
11. A tune that I've ruled out is never in my set, as example or control, under any name, in any key or tempo.
12. Each pin is in my set as I gave it, and keeps every rule for controls.
13. What SET shows is enough to make the very same set again, with the choices made in any order, whatever has been loaded, removed or committed since.
14. RETRY leaves my old session open and exactly as it was. What I do later in either session never changes the other.
15. The session that RETRY opens has just the matches that SEARCH gives for that version and tolerance, whatever has been loaded or removed since.
16. RETRY loses no veto and no avoided set.
17. A line that I haven't finished never runs. If I stop sending there and keep reading, I'm told.
18. No pause of under 2 hours loses my sessions or any of my replies.
19. RETRY's reply accounts for every example and pin that it leaves behind, and names no others.

## Other rules
- A command in lower case isn't one. A line that isn't a command, or is over 256 KiB, gets an error and closes the connection. A blank line is ignored.
- A paused client keeps its place, even if it has never sent anything. When the server is full, it's the newcomer who gets `ERR full`.
- A line that's still unfinished after 2 hours of silence gets `ERR idle` alone.
- A request that's stopped by a bug, or by the server stopping, may end its connection with no ERR.
- Everyone who can reach the port is trusted, and may do everything. No client's share is limited, and a search runs on after its client has left.
- Room under the quotas is never given back. Removed melodies and committed sets count for good.
- An altered note is one that's changed, missing or extra. It counts once, even though a wrong pitch spoils two intervals.
- A contour is within the tolerance when that many altered notes turn some tune with the phrase's contour into some tune with the passage's, even if a note has to go between two semitones.
- A cursor shows each melody's closest passage only.
- Equally close melodies come in the order that they were loaded. Of a melody's equally close passages, the one shown is that whose last unaltered note comes first.
- A phrase may hang over either end of a melody, and the notes that don't fit are missing.
- There are no rests or chords. Add a rest's time to the note before it.
- Loading a name that's present succeeds only with the same notes, and makes no new version. To correct a melody, remove it and load it again.
- Any match that isn't ruled out may be selected, whether or not the cursor has reached it. Examples are listed in the order of the matches.
- A control lacks the phrase in the session's mode. It may have the phrase's rhythm, say, if the search was by interval.
- A melody's length is its number of notes.
- "No control is used twice" is about one set. Two sets may share a control.
- All melodies of one note are copies of each other.
- A name that's removed and loaded again counts as loaded later, when it comes to which copy is first.
- Controls are chosen together, for the smallest total difference, in which a note of length counts as much as a semitone of range.
- If any example would be left without a control, CONTROLS names those left over and keeps the session's earlier controls, if it has any.
- Changing the examples or a choice discards the controls, and COMMIT is refused until they're asked for again. The refusal's wording mentions only the examples.
- A control that isn't pinned may be vetoed or avoided. Only an example or a pinned control is `in_use`.
- Vetoes are counted and taken back by name. Vetoing a copy of a vetoed tune is a new choice, and so is pinning a copy in place of a pin.
- SELECT gives `ruled_out` before `too_many_examples`. PIN's `ruled_out` ends in a colon and the control's name, as SELECT's does.
- A pin that's outside the likeness still keeps its tune from the other examples.
- `no_controls` names its examples in their order, whether they're pinned or not.
- RETRY gives `bad_tolerance` for a tolerance over 8 before it looks for the session. Then come `no_session`, `bad_tolerance` for a phrase that's too short, and `too_many_sessions`.
- RETRY isn't refused for want of controls. It opens the session without them.
- RETRY discards controls that CONTROLS wouldn't give again, even if the new ones would be only as near. It never replaces them unseen.
- A session stays open after COMMIT. Committing to a name that's taken succeeds only with the very same set, which includes its choices.
- Older sets stay as they are, and are the exception to rule 13. One from the stricter rule for contours may come back with other controls. So may any from before copies were recognized, if its version has copies, even with no tune twice. The result can't be committed under the same name. Pinning the old controls gives the same pairs under a new name, if they keep today's rules.
- Copies are exact, in rules 5 and 11 too. VETO and AVOID miss a transcription whose durations were rounded differently, so it needs its own veto.
- A session that hasn't been committed is lost when its connection ends or the server stops.
