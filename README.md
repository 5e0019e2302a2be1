# Melody corpus search
A TCP server that finds a phrase in a corpus of melodies, whatever its key or tempo, and assembles a fixed set of tunes that have the phrase, each with a similar tune that lacks it.

    stet build
    tmp/main --listen 127.0.0.1:7400 --data data

There's no sign-in or encryption, so listen only where everyone is trusted.

## A study
Connect with any client that sends lines, such as `nc 127.0.0.1 7400`. Here `>` marks what you send.

    > LOAD jacques 55:4 67:1 69:1 71:1 67:1
    OK version=1
    > LOAD minor 57:1 59:1 60:1 57:1 57:2
    OK version=2
    > LOAD drone 48:2 48:2 48:2 48:2 51:2
    OK version=3
    > LOAD bugle 60:1 72:1 67:2 79:1 72:3
    OK version=4
    > SEARCH interval 1 60:2 62:2 64:2 60:2
    OK session=1 version=4 matches=2
    > NEXT 1 10
    MATCH jacques distance=0 passage=2-5 1=67:1 2=69:1 3=71:1 4=67:1
    MATCH minor distance=1 passage=1-4 1=57:1 2=59:1 3~60:1 4=57:1
    OK remaining=0
    > SELECT 1 jacques minor
    OK examples=2
    > CONTROLS 1 10 3
    PAIR jacques bugle distance=0 lengths=5,5 ranges=16,19
    PAIR minor drone distance=1 lengths=5,5 ranges=3,3
    OK pairs=2
    > COMMIT 1 pilot
    OK version=4 pairs=2
    > SET pilot
    SEARCH @4 interval 1 60:2 62:2 64:2 60:2
    LIKENESS 10 3
    PAIR jacques bugle distance=0 lengths=5,5 ranges=16,19
    PAIR minor drone distance=1 lengths=5,5 ranges=3,3
    OK version=4 pairs=2

## A main study after the pilot
Listeners who come back mustn't hear the pilot's tunes again. This goes on from above. `lower` is `bugle` in another key and tempo, so avoiding the pilot rules it out too. `famous` is vetoed, and `horn` is pinned.

    > LOAD round 62:2 64:2 66:2 62:2 62:4
    OK version=5
    > LOAD march 60:1 62:1 64:1 60:1 72:4
    OK version=6
    > LOAD lower 48:2 60:2 55:4 67:2 60:6
    OK version=7
    > LOAD famous 67:1 67:1 67:1 63:4 63:4
    OK version=8
    > LOAD chant 60:2 60:2 65:2 65:2 65:4
    OK version=9
    > LOAD horn 55:1 60:1 67:2 67:1 69:3
    OK version=10
    > SEARCH interval 1 60:2 62:2 64:2 60:2
    OK session=2 version=10 matches=4
    > AVOID 2 pilot
    OK avoided=1
    > SELECT 2 jacques round march
    ERR ruled_out a veto or an avoided set rules out the tunes of these melodies: jacques
    > SELECT 2 round march
    OK examples=2
    > VETO 2 famous
    OK vetoes=1
    > PIN 2 march lower
    ERR ruled_out a veto or an avoided set rules out the tunes of these melodies: lower
    > PIN 2 march horn
    OK pins=1
    > CONTROLS 2 10 3
    PAIR round chant distance=0 lengths=5,5 ranges=4,5
    PAIR march horn distance=0 lengths=5,5 ranges=12,14
    OK pairs=2
    > COMMIT 2 main
    OK version=10 pairs=2
    > SET main
    SEARCH @10 interval 1 60:2 62:2 64:2 60:2
    LIKENESS 10 3
    AVOID pilot
    VETO famous
    PIN march horn
    PAIR round chant distance=0 lengths=5,5 ranges=4,5
    PAIR march horn distance=0 lengths=5,5 ranges=12,14
    OK version=10 pairs=2

To make a set again, send its SEARCH line, SELECT its examples, make its choices in any order, and send CONTROLS with its likeness. An older set may come back with other controls (see "Checking an older set").

## Trying another tolerance
RETRY searches again without making you repeat your work. This goes on from above. `minor` has an altered note, so the pilot loses it at tolerance 0. The main study loses nothing, and can be committed at once.

    > RETRY 1 0
    DROPPED minor
    OK session=3 version=4 matches=1 examples=1 pins=0 pairs=0
    > RETRY 2 0
    OK session=4 version=10 matches=3 examples=2 pins=1 pairs=2
    > COMMIT 4 strict
    OK version=10 pairs=2

## The protocol
A request is one line of words. A reply's last line begins with `OK`, or is `ERR reason explanation` (src/rejection.stet lists them). A rejected request changes nothing, except perhaps after `maybe_saved` or `out_of_memory`. LOAD and COMMIT are safe to repeat.

**Every request needs its newline,** even a file's last. One without it may have been cut short, so it never runs. If you close your sending side there, or the server is stopped, it gets `ERR unfinished_line` after all the earlier replies, unless it's blank.

A note is `PITCH:TICKS`, a MIDI pitch from 0 to 127 and a whole duration from 1 to 1,000,000, in any unit. A name is up to 128 letters, digits and `- _ . /`.

| Command | What it does |
|-|-|
| `LOAD name note…` | Adds a melody, which makes a new version of the corpus. |
| `REMOVE name` | Makes a new version without that melody. Earlier versions keep it. |
| `CORPUS [@version]` | Gives the version and its number of melodies. |
| `MELODY name [@version]` | Gives a melody's notes. |
| `SEARCH [@version] mode tolerance note…` | Opens a session on that version, or on the latest. The mode is `interval`, `contour` or `rhythm`, and the tolerance is how many notes may be altered. |
| `RETRY session tolerance` | Opens a new session with that one's version, mode and phrase, and carries over its examples, choices and controls. |
| `NEXT session count` | Moves the session's cursor over up to `count` matching melodies, closest first, and shows the closest passage of each. |
| `SELECT session name…` | Adds matches to the session's examples. |
| `DROP session name` | Takes an example out again, with its pin. |
| `VETO session name…` | Rules out these melodies of the session's version, all or none. |
| `AVOID session set` | Rules out a committed set's examples and controls. |
| `PIN session example control` | Fixes that example's control, replacing any earlier pin. |
| `UNVETO session name`, `UNAVOID session set`, `UNPIN session example` | Takes that choice back, or gets `ERR not_chosen`. |
| `CONTROLS session percent semitones` | Gives each example a different tune as its control, whose number of notes is within `percent` (0 to 100) of the example's, and whose range is within `semitones` (0 to 127). |
| `COMMIT session name` | Saves the examples and controls for good, with the query, the choices and the session's version. |
| `CLOSE session` | Ends a session, as closing its connection does. |
| `SET name`, `SETS` | Shows a committed set, or lists their names. |

### Pauses
You may pause for up to 2 hours between requests, within a line, or with replies unread, and nobody else waits for you. The replies are kept for you even after you've closed your sending side, or an error has ended the connection. After 2 hours of silence the connection ends, and its last line is `ERR idle`, unless unread replies leave no room for it.

Silence counts from your last input or the server's last write, whichever is later. The network holds hundreds of KB of replies, so paging slowly through those is silence too. A machine that stops answering altogether, as one that's asleep does, loses its connection after about 3 minutes.

A script that sends more than the limit below without reading is left waiting, since that looks like a pause.

### Distance
An alignment goes through the phrase and a passage note by note, counting from 1:

| Step | Meaning | Cost |
|-|-|-|
| `2=69:1` | The phrase's second note is the passage's next note, `69:1`, unaltered. | 0 |
| `3~60:1` | The third note is changed to `60:1`. | 1 |
| `4-` | The fourth note is missing. | 1 |
| `+65:2` | The passage has an extra note. | 1 |

From each unaltered note to the next, the phrase and the passage have to move by the same number of semitones (`interval`), in the same direction (`contour`), or by exactly the same ratio of durations (`rhythm`). A contour has no sizes of leaps, so if either of them both rises and falls on the way, any direction will do. A melody's distance is the cost of its cheapest alignment.

### Copies
Two melodies are copies when one is the other transposed, or with all its durations scaled by exactly the same ratio, or both, or neither. The search's mode and tolerance play no part.

A tune and its copies count as one candidate for a control, under the name that was loaded first of those in the session's version, unless another is pinned. They're still loaded, matched and selected separately, so examples may be copies. Two sets may share a control.

**Melodies that differ in any other way, even by one note, aren't copies.** So two variants of a tune, or two transcriptions whose durations were rounded differently, can both be controls in one set. For the same reason, **VETO and AVOID miss a transcription whose durations were rounded differently,** so it needs its own veto. Vetoing `67:160 65:160 64:160 62:480 60:480` doesn't rule out `67:33 65:33 64:33 62:100 60:100`.

### Choices
Vetoes, avoided sets and pins belong to one session, and each command replies with how many of its kind the session has. Changing a choice discards the controls, and repeating one changes nothing. Sets with different choices are different sets, even with the same pairs.

**A tune that's ruled out,** with all its exact copies, can be neither an example nor a control, until no veto or avoided set covers it. NEXT still shows it. AVOID means the tunes as they were in that set's version, earlier or later than the session's. That set's own choices don't carry over, so a third study has to avoid both the pilot and the main study.

**A pinned control** goes by the name that you gave, and its tune goes to no other example. The unpinned examples get the nearest overall of the remaining tunes. A pin that's outside the likeness leaves its example without a control, and `ERR no_controls` names every such example, and the fewest of the unpinned.

| Command | Is refused, in this order, for |
|-|-|
| SELECT | a melody that isn't a match (`not_a_match`), tunes that are ruled out (`ruled_out`, which ends with their names), or `too_many_examples` |
| VETO, AVOID | an unknown name (`no_melody`, `no_set`), ruling out an example or a pinned control (`in_use`), or `too_many_choices` |
| PIN | an example that's `not_selected`, or a control that's unknown (`no_melody`), a match (`has_phrase`), `ruled_out`, or the same tune as another example's pin (`in_use`) |

Data from before there were choices opens as it is, and its sets can be avoided. Back it up first if you may want to go back, since the older server refuses data that has choices in it.

### What RETRY carries over
The old session stays open as it was, and the two are independent from then on. The new one's cursor is at the start. Its tolerance may be higher, lower or the same, and is checked as for SEARCH, as is the limit on sessions.

| The new session gets | Except |
|-|-|
| The vetoes and avoided sets | None are left behind. |
| The examples | One that's no longer a match, which the reply names in a `DROPPED` line. |
| The pins | That of a dropped example, which gets no line of its own. One whose control now has the phrase, which the reply names as `UNPINNED example control`. |
| The controls and their likeness | If an example or a pin was left behind, or CONTROLS wouldn't give the same pairs now. |

Those lines come before the `OK`, in the examples' order. A looser search may find the phrase in a control, and a stricter one may turn a match into a control that's nearer, or just as near. So **check the reply's `pairs=`,** which counts the controls that the new session has. After `pairs=0`, ask for CONTROLS before you COMMIT. RETRY never gives you other controls than the ones you had.

### Checking an older set
A committed set never changes, so it keeps the controls that it was given under earlier rules.

- **A set from a contour search with a tolerance above 0,** committed before 2027-01-08, may have controls that contain the phrase. To check, send `SET name`, and then the SEARCH line that it shows. SELECT each control by itself. Each should get `ERR not_a_match`, and one that gets `OK` has the phrase.
- **A set from before copies were recognized** may have one tune as two controls. Copies have the same length and range, so compare such controls with `MELODY name @version`.
- **Any set of that time may come back from SET with other controls if its version has copies,** even if it has no tune twice. An earlier copy may take a control's place, or another tune altogether. Pinning each of its controls gives the same pairs, if they keep today's rules. That's a different set, so commit it under a new name.

### Limits
| | At most |
|-|-|
| The corpus, counting removed melodies | 100,000 melodies and 5,000,000 notes, with 10,000 in one melody |
| A phrase | 64 notes, of which 8 may be altered. Two have to be left unaltered |
| A connection | 8 open sessions, 2 hours of silence, and 80 MiB of requests sent before their replies are read |
| A session | 256 examples, 500 vetoes, 50 avoided sets, and 1,000 matches in one NEXT |
| Committed sets | 10,000 |

Room under these quotas is never given back, even by REMOVE. So a full corpus can't be corrected: a melody can be removed, but its correction can't be loaded.

**Memory.** Give a full corpus 512 MB, or at least 256 MB. Set the server's allowance with `STET_MEMORY`, as in `STET_MEMORY=512M tmp/main …`. Otherwise it's the container's limit, or all of the machine's memory.

- A full corpus takes up to 130 MB by itself, and each session on it about 2 MB. Requests start to fail at about three quarters of the allowance, so 256 MB holds 30 to 40 such sessions. Requests that are sent ahead count too, and so do committed sets: 10,000 of the largest take 1.7 GB.
- Memory limits the connections, to one for each 32 MB: 8 with 256 MB, and 16 with 512 MB. The next gets `ERR full`.
- A request that runs out of memory gets `ERR out_of_memory`, which ends its connection and that connection's sessions. As after `maybe_saved`, a change may or may not have been saved.
- With an allowance that the data alone fills, the server may start but never answer. Its log says so.

**Time.** On a full corpus, a search with 2 altered notes takes under a second, and one with 8 takes 3 to 5 s, whatever the phrase. Showing all of its matches takes as long again. CONTROLS takes about a second at most, with or without copies or choices. RETRY takes at most about as long as SEARCH and CONTROLS together. SELECT or a choice takes up to 0.2 s on the longest melodies, and other clients wait for it. Work that isn't done 60 s after it starts, as when many clients search at once, gets `ERR busy`.

## How sure it is
### Proved, for every input
**Requests**
- Only a line that ends in a newline is ever parsed. That it's just what the client sent is only tested.

**Searching**
- Transposing a phrase, or scaling all its durations alike, never changes its matches.
- The size of a leap, in the phrase or in the melody, never decides a match by contour.
- A search finds just the melodies that have the phrase within the tolerance, in order of distance.
- An alignment covers the whole phrase and its passage, and its unaltered notes do agree. Its cost is the melody's distance, and no alignment with that melody is cheaper.

**The corpus**
- A load adds just its melody, and a removal takes out just the one named. No version has a name twice.
- The corpus refuses one of those only for a name that's taken or missing, or a quota.
- No command changes an earlier version, or changes or removes a committed set.

**Sessions**
- A session searches just the melodies of the version that was asked for. Its version, query and matches never change.
- A request changes no session but the one that it names. One that's rejected, even as `busy`, changes none.
- A SEARCH or RETRY that succeeds has opened a session, and a CLOSE has closed one.
- NEXT moves the cursor over just the matches on its page.
- A session's examples are among its own matches, in their order. SELECT adds just those named, and DROP takes out just the one named, with its pin.
- Making a choice or taking it back leaves the examples and the other choices alone. AVOID uses just that set's melodies, as they were in its version.
- Changing the examples or a choice discards the controls. Repeating a choice changes nothing.
- CONTROLS leaves the examples, the choices and the cursor alone. It finds too few controls only if the likeness and the choices leave no way to give each example a different tune.

**RETRY**
- It leaves the old session as it was.
- The new session searches the same version, mode and phrase at the given tolerance, and its cursor is at the start.
- It gets every veto and avoided set, and just the examples that are still matches. Those keep their pins, unless the pinned control now has the phrase.
- It gets the old controls if CONTROLS would give it the same ones, and otherwise none.
- Its list of what stayed behind has every example that the new session lacks, every pin that a kept example lacks, and nothing else. Turning that list into `DROPPED` and `UNPINNED` lines, and their order, are only tested.

**A set, when it's committed**
- Each example has the phrase. Each control lacks it, and is as near in length and range as was asked.
- No control is used twice, or is a copy of another.
- No example or control is a copy of a vetoed melody, or of one in an avoided set.
- Each pin is there under the name that was given, and keeps all those rules for controls.
- The set that COMMIT hands to the store is the session's own, with its query, its version and just its choices.

### Where the proofs stop
- **Requests and replies.** But for that newline, the proofs begin once a line has been parsed, and end before the reply is written. They say nothing of what MELODY, CORPUS, SET and SETS show.
- **Refusals.** Most rules say what a request does if it succeeds. It isn't proved that a valid request succeeds: it could be refused, panic, or run out of time or memory.
- **Keeping or discarding controls.** Those rules are proved of the session's own steps. That each command leaves the controls as its step did is only tested.
- **Saving.** A LOAD, REMOVE or COMMIT that succeeds is proved to have made its change, but not that the store kept it. The store's tables are taken on trust.
- **Older data.** The rules about versions, and about too few controls, need a well-formed corpus (`Corpus.is_valid`). A new one is, and every change keeps it so, but a data folder isn't checked for that when it's opened. An older set may break today's rules (see "Checking an older set").

### Checked on every call
- The store refuses any change to an earlier version or to a committed set.
- RETRY checks that the vetoed and pinned melodies are unchanged in the version that it searched again, and that SELECT accepts the examples.

### Only tested
- Parsing requests and writing replies, including the names in `ruled_out`.
- That a command is refused only for the reasons given above, and in that order.
- The order of equally close matches, after SEARCH or RETRY, and which of a melody's equally close passages is shown.
- That controls are the nearest overall, and that `no_controls` names the fewest examples.
- That an unpinned control goes by the name that was loaded first.
- That what SET shows makes the very same set again, if it was committed under today's rules.
- That confirmed writes are saved, and survive crashes and races, and that data from before choices opens.
- The running count of notes for the quota.
- That an unfinished line gets its error, that pauses lose nothing, and that silence gets `ERR idle`. The 2 hours are simulated, and slow/pauses.py pauses for 400 s on the built server.
- That running out of memory gets `ERR out_of_memory`. test/short_memory.py tries 256 MB, and the other figures for memory were measured by hand.
- That late work gets `ERR busy`. slow/busy.py tries that on the built server.

Distances are also compared with a plain edit distance, and whole studies with plain lists. The scripts in test/ run the largest sizes.
