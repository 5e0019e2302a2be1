# Melody corpus search
This server helps a music cognition laboratory to choose the tunes for a listening experiment. You load a corpus of melodies, and search it for a phrase in any key or tempo. From the melodies that have the phrase, you select your *examples*.

The server then gives each example a *control*, which is a tune of similar length and range that lacks the phrase. No tune is a control twice in one set. When you *commit* the set, it's saved for good, with all that's needed to make it again.

## Running a study
### Start the server
Build the server and start it. It keeps its data in the folder `data`.

    stet build
    tmp/main --listen 127.0.0.1:7400 --data data

It's ready when it prints `listening on 127.0.0.1:7400`. **The warnings at the first start are expected.** They say that the folder has no data yet, and that the server knows of no backup. The one about backups comes at every start, since backing up the folder is up to you.

There's no sign-in or encryption, and anyone who can reach the port may do everything. So listen only where everyone is trusted.

In another terminal, connect with any client that sends lines, such as `nc 127.0.0.1 7400`. The examples below begin with no data, and all use one connection. Send each line that's marked `>`, without that mark.

### A pilot study
First load the melodies. A note is written as its MIDI pitch and its duration, so `60:2` is middle C for two ticks. Each new melody makes a new *version* of the corpus.

    > LOAD jacques 55:4 67:1 69:1 71:1 67:1
    OK version=1
    > LOAD minor 57:1 59:1 60:1 57:1 57:2
    OK version=2
    > LOAD drone 48:2 48:2 48:2 48:2 51:2
    OK version=3
    > LOAD bugle 60:1 72:1 67:2 79:1 72:3
    OK version=4

Now search for the opening of Frère Jacques. You can compare by `interval`, `contour` or `rhythm`. The number after that is the *tolerance*, which is how many notes may be changed, missing or extra. A search opens a *session*, whose number you give in the later commands.

    > SEARCH interval 1 60:2 62:2 64:2 60:2
    OK session=1 version=4 matches=2
    > NEXT 1 10
    MATCH jacques distance=0 passage=2-5 1=67:1 2=69:1 3=71:1 4=67:1
    MATCH minor distance=1 passage=1-4 1=57:1 2=59:1 3~60:1 4=57:1
    OK remaining=0

A match's *distance* is its number of altered notes, and `~` marks the one that's changed in `minor`. Select both as examples, and ask for controls that are within 10% of their length and 3 semitones of their range. Those two numbers are the *likeness*.

    > SELECT 1 jacques minor
    OK examples=2
    > CONTROLS 1 10 3
    PAIR jacques bugle distance=0 lengths=5,5 ranges=16,19
    PAIR minor drone distance=1 lengths=5,5 ranges=3,3
    OK pairs=2

Each PAIR line names an example and then its control. Commit the set under a name, because a session is lost when its connection ends or the server stops.

    > COMMIT 1 pilot
    OK version=4 pairs=2

### A main study
Listeners who come back mustn't hear the pilot's tunes again, so the main study *avoids* that set. That rules out `lower` too, since it's only `bugle` in another key and tempo. The study also *vetoes* `famous`, which is too well known, and *pins* `horn` as the control for `march`. Avoided sets, vetoes and pins are a session's *choices*.

    > LOAD round 62:2 64:2 66:2 62:2 62:4
    OK version=5
    > LOAD march 60:1 62:1 64:1 60:1 72:4
    OK version=6
    > LOAD lower 48:2 60:2 55:4 67:2 60:6
    OK version=7
    > LOAD famous 67:1 67:1 67:1 63:4 63:4
    OK version=8
    > LOAD chant 60:2 60:2 65:2 65:2 65:4
    OK version=9
    > LOAD horn 55:1 60:1 67:2 67:1 69:3
    OK version=10
    > SEARCH interval 1 60:2 62:2 64:2 60:2
    OK session=2 version=10 matches=4
    > AVOID 2 pilot
    OK avoided=1
    > SELECT 2 round march
    OK examples=2
    > VETO 2 famous
    OK vetoes=1
    > PIN 2 march lower
    ERR ruled_out a veto or an avoided set rules out the tunes of these melodies: lower
    > PIN 2 march horn
    OK pins=1
    > CONTROLS 2 10 3
    PAIR round chant distance=0 lengths=5,5 ranges=4,5
    PAIR march horn distance=0 lengths=5,5 ranges=12,14
    OK pairs=2
    > COMMIT 2 main
    OK version=10 pairs=2
    > SET main
    SEARCH @10 interval 1 60:2 62:2 64:2 60:2
    LIKENESS 10 3
    AVOID pilot
    VETO famous
    PIN march horn
    PAIR round chant distance=0 lengths=5,5 ranges=4,5
    PAIR march horn distance=0 lengths=5,5 ranges=12,14
    OK version=10 pairs=2

To make a set again, send the SEARCH line that SET shows, and SELECT its examples. Then make its choices in any order, and send CONTROLS with its likeness.

### Trying another tolerance
RETRY searches again in a new session, and carries your work over. At tolerance 0, the pilot loses `minor`, and would need new controls. The main study loses nothing, and can be committed at once.

    > RETRY 1 0
    DROPPED minor
    OK session=3 version=4 matches=1 examples=1 pins=0 pairs=0
    > RETRY 2 0
    OK session=4 version=10 matches=3 examples=2 pins=1 pairs=2
    > COMMIT 4 strict
    OK version=10 pairs=2

## What is proved and what is only tested
### Proved, for every input
- **Searching.** A search finds just the melodies that have the phrase within the tolerance, closest first. Changing the phrase's key or tempo never changes its matches, and the size of a leap never decides a match by contour.
- **Distances.** An alignment covers the whole phrase and its passage, and its unaltered notes do agree. Its cost is the melody's distance, and no other is cheaper.
- **The corpus.** A load or a removal changes just that melody, and is refused only for a name that's taken or missing, or a quota. No command changes an earlier version or a committed set.
- **Sessions.** A session searches just the version that was asked for, and its matches never change. A request changes only the session that it names, and a rejected one changes none.
- **Examples and choices.** The examples are among the session's matches. SELECT, DROP and the choices change just what they name, except that an example's pin is dropped with it, and any change discards the controls.
- **Too few controls.** CONTROLS finds too few only if the likeness and the choices leave no way to give each example a different tune.
- **RETRY.** It keeps the version, mode and phrase, and carries over just what the reference says. Its list of what stayed behind is exact.
- **A committed set.** Each example has the phrase. Each control lacks it, is as near in length and range as was asked, and isn't a copy of another. Nothing in the set is ruled out, and each pin is there as it was given. The set records its session's query, version and choices.

### Where the proofs stop
It's proved that only a line that ends in a newline is parsed. Otherwise the proofs begin after parsing, and end before the reply is written. They say nothing of what MELODY, CORPUS, SET and SETS show.

Most rules say what a request does if it succeeds. It isn't proved that a valid request succeeds, so it could be refused, panic, or run out of time or memory. The rules about keeping or discarding controls are proved of the session's own steps, and only tested of whole commands.

The store's tables are taken on trust. The rules about versions, and about too few controls, need a well-formed corpus. A new one is well formed, and every change keeps it so, but a data folder isn't checked when it's opened.

Some things are checked on every call. The store refuses any change to an earlier version or a committed set. RETRY checks that the vetoed and pinned melodies are unchanged, and that SELECT accepts the examples.

### Only tested
- Requests are read as they were sent, and replies are worded correctly.
- A command is refused only for the reasons in the reference, and in that order.
- Ties among matches, passages and controls are always settled in the same way.
- The controls are the nearest overall, an unpinned one has its tune's first name, and `no_controls` names the fewest examples.
- What SET shows makes the very same set again.
- Confirmed writes survive crashes and races, and notes are counted correctly for the quota.
- Pauses lose nothing. The 2 hours are simulated, and slow/pauses.py really pauses for 400 s.
- An unfinished line, silence, late work and running out of memory each get their error. test/short_memory.py tries 256 MB, and the other figures for memory were measured by hand.

The scripts in test/ also run the largest sizes, and the examples above.

## Reference
NOTES.md has the rules that always hold, and some finer points.

### Requests and replies
A request is one line of words. A reply's last line begins with `OK`, or is `ERR reason explanation`, and src/rejection.stet lists the reasons. A rejected request changes nothing, except perhaps after `maybe_saved` or `out_of_memory`. LOAD and COMMIT are safe to repeat.

**Every request needs its newline,** even a file's last. One without it may have been cut short, so it never runs. If you close your sending side there, or the server is stopped, it gets `ERR unfinished_line` after all the earlier replies, unless it's blank.

A note is `PITCH:TICKS`, with a MIDI pitch from 0 to 127 and a whole duration from 1 to 1,000,000, in any unit. A name has up to 128 letters, digits and `- _ . /`.

| Command | What it does |
|-|-|
| `LOAD name note…` | Adds a melody, which makes a new version of the corpus. |
| `REMOVE name` | Makes a new version without that melody. Earlier versions keep it. |
| `CORPUS [@version]` | Gives the version and its number of melodies. |
| `MELODY name [@version]` | Gives a melody's notes. |
| `SEARCH [@version] mode tolerance note…` | Opens a session on that version, or on the latest. The mode is `interval`, `contour` or `rhythm`, and the tolerance is how many notes may be altered. |
| `RETRY session tolerance` | Opens a new session with that one's version, mode and phrase, and carries over its examples, choices and controls. |
| `NEXT session count` | Moves the session's cursor over up to `count` matching melodies, closest first, and shows the closest passage of each. |
| `SELECT session name…` | Adds matches to the session's examples. |
| `DROP session name` | Takes an example out again, with its pin. |
| `VETO session name…` | Rules out these melodies of the session's version, all or none. |
| `AVOID session set` | Rules out a committed set's examples and controls. |
| `PIN session example control` | Fixes that example's control, replacing any earlier pin. |
| `UNVETO session name`, `UNAVOID session set`, `UNPIN session example` | Takes that choice back, or gets `ERR not_chosen`. |
| `CONTROLS session percent semitones` | Gives each example a different tune as its control, whose number of notes is within `percent` (0 to 100) of the example's, and whose range is within `semitones` (0 to 127). |
| `COMMIT session name` | Saves the examples and controls for good, with the query, the choices and the session's version. |
| `CLOSE session` | Ends a session, as closing its connection does. |
| `SET name`, `SETS` | Shows a committed set, or lists their names. |

### Distance
An alignment goes through the phrase and a passage note by note, counting from 1.

| Step | Meaning | Cost |
|-|-|-|
| `2=69:1` | The phrase's second note is the passage's next note, `69:1`, unaltered. | 0 |
| `3~60:1` | The third note is changed to `60:1`. | 1 |
| `4-` | The fourth note is missing. | 1 |
| `+65:2` | The passage has an extra note. | 1 |

From each unaltered note to the next, the phrase and the passage have to move by the same number of semitones (`interval`), in the same direction (`contour`), or by exactly the same ratio of durations (`rhythm`). A contour has no sizes of leaps, so if either of them both rises and falls on the way, any direction will do. A melody's distance is the cost of its cheapest alignment.

### Copies
Two melodies are copies when they differ at most in their key, and by one exact ratio in all their durations. The search's mode and tolerance play no part.

A tune and its copies count as one candidate for a control. It goes by the name that was loaded first of those in the session's version, unless another is pinned. Copies are still loaded, matched and selected separately, so examples may be copies. Two sets may share a control.

**Melodies that differ in any other way, even by one note, aren't copies.** So two variants of a tune can both be controls in one set, and **VETO and AVOID miss a transcription whose durations were rounded differently.** Vetoing `67:160 65:160 64:160 62:480 60:480` doesn't rule out `67:33 65:33 64:33 62:100 60:100`.

### Examples and choices
Choices belong to one session, and each command replies with how many of its kind the session has. Changing the examples or a choice discards the controls, and COMMIT is refused until you ask for them again. Repeating a choice changes nothing. Sets with different choices are different sets, even with the same pairs.

A tune that's ruled out, with all its copies, can be neither an example nor a control, until no veto or avoided set covers it. NEXT still shows it. AVOID means the tunes as they were in that set's version, whether that's earlier or later than the session's. That set's own choices don't carry over, so a third study has to avoid both the pilot and the main study.

A pinned control goes by the name that you gave, and its tune goes to no other example. The unpinned examples get the nearest overall of the remaining tunes. A pin that's outside the likeness leaves its example without a control. `ERR no_controls` names every such example, and as few of the unpinned as it can.

| Command | Is refused, in this order, for |
|-|-|
| SELECT | a melody that isn't a match (`not_a_match`), tunes that are ruled out (`ruled_out`, which ends with their names), or `too_many_examples` |
| VETO, AVOID | an unknown name (`no_melody`, `no_set`), ruling out an example or a pinned control (`in_use`), or `too_many_choices` |
| PIN | an example that's `not_selected`, or a control that's unknown (`no_melody`), a match (`has_phrase`), `ruled_out`, or the same tune as another example's pin (`in_use`) |

### What RETRY carries over
The old session stays open as it was. The new one has its cursor at the start, and may have any tolerance that SEARCH allows.

It gets the vetoes, the avoided sets, and the examples that are still matches. The reply names each other example in a `DROPPED` line. A kept example keeps its pin, unless that control now has the phrase, which the reply shows as `UNPINNED example control`. Those lines come before the `OK`, in the examples' order.

It gets the controls and their likeness only if CONTROLS would give the very same pairs now, and otherwise has none. A looser search may find the phrase in a control, and a stricter one may turn a match into a control that's nearer, or just as near. So **check the reply's `pairs=`,** and after `pairs=0`, ask for CONTROLS before you COMMIT.

### Pauses
You may pause for up to 2 hours between requests, within a line, or with replies unread, and nobody else waits for you. The replies are kept for you even after you've closed your sending side, or an error has ended the connection. After 2 hours of silence the connection ends. Its last line is `ERR idle`, unless unread replies leave no room for it.

Silence counts from your last input or the server's last write, whichever is later. The network holds hundreds of KB of replies, so paging slowly through those is silence too. A script that sends more than 80 MiB without reading is left waiting, since that looks like a pause.

A machine that sleeps or loses its network isn't pausing. It loses its connection and its sessions after about 3 minutes. That figure comes from the socket's settings, and hasn't been tried.

### Limits
| | At most |
|-|-|
| The corpus, counting removed melodies | 100,000 melodies and 5,000,000 notes, with 10,000 in one melody |
| A phrase | 64 notes, of which 8 may be altered. Two have to be left unaltered |
| A connection | 8 open sessions, 2 hours of silence, and 80 MiB of requests sent before their replies are read |
| A session | 256 examples, 500 vetoes, 50 avoided sets, and 1,000 matches in one NEXT |
| Committed sets | 10,000 |

Room under these quotas is never given back, even by REMOVE. So a full corpus can't be corrected: a melody can be removed, but its correction can't be loaded.

### Memory
Give a full corpus 512 MB, or at least 256 MB. Set the server's allowance with `STET_MEMORY`, as in `STET_MEMORY=512M tmp/main …`. Otherwise it's the container's limit, or all of the machine's memory.

- A full corpus takes up to 130 MB by itself, and each session on it about 2 MB. Requests start to fail at about three quarters of the allowance, so 256 MB holds 30 to 40 such sessions. Requests that are sent ahead count too, and so do committed sets: 10,000 of the largest take 1.7 GB.
- Memory limits the connections, to one for each 32 MB: 8 with 256 MB, and 16 with 512 MB. The next gets `ERR full`.
- A request that runs out of memory gets `ERR out_of_memory`, which ends its connection and that connection's sessions. As after `maybe_saved`, a change may or may not have been saved.
- With an allowance that the data alone fills, the server may start but never answer. Its log says so.

### Time
On a full corpus, a search with 2 altered notes takes under a second, and one with 8 takes 3 to 5 s, whatever the phrase. Showing all of its matches can take much longer. With 78,000 matches of a phrase of 64 random notes at tolerance 8, SEARCH took 4 s. Paging through them took 22 s by interval and 53 s by rhythm, and no page of 1,000 took over 0.8 s.

CONTROLS takes about a second at most, with or without copies or choices. RETRY takes at most about as long as SEARCH and CONTROLS together. SELECT or a choice takes up to 0.2 s on the longest melodies, and other clients wait for it. Work that isn't done 60 s after it starts, as when many clients search at once, gets `ERR busy`.

### Older data
Data from before there were choices opens as it is, and its sets can be avoided. That is only tested. Back it up first if you may want to go back, since the older server refuses data that has choices in it.

A committed set never changes, so an older one keeps the controls that it was given under earlier rules. So the proved rules for controls may not hold of it.

- **A set from a contour search with a tolerance above 0,** committed before 2027-01-08, may have controls that contain the phrase. To check, send `SET name`, and then the SEARCH line that it shows. SELECT each control by itself. Each should get `ERR not_a_match`, and one that gets `OK` has the phrase.
- **A set from before copies were recognized** may have one tune as two controls. Copies have the same length and range, so compare such controls with `MELODY name @version`.

If you make such a set again, it may come back with other controls, and then it can't be committed under the same name. That can happen to any of those contour sets. It can also happen to any set from before copies were recognized if its version has copies, even if it has no tune twice. An earlier copy may take a control's place, or another tune altogether. Pinning each of the old controls gives the same pairs, if they keep today's rules. That's a different set, so commit it under a new name.
