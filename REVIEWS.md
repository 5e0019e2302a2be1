# Reviews

## 2027-01-08, at b65eeda
**No bug found.** Five things below are for the owner to decide, and the first matters most.

### What was tried
All of it ran on the built server.
- **600 random studies against an independent model,** in all three modes: distances, alignments, paging, copies, every choice and its refusals, the nearest controls, and RETRY up and down, while another client loaded and removed melodies. Each of about 2,300 sets was made again from SET, and read back after a kill. Nothing differed.
- **Odd input:** CRLF, tabs, NUL, a byte order mark, HTTP, huge numbers, the extreme pitches and durations, melodies named `OK`, `ERR` and `../x`, and requests sent ahead of a half-close.
- **Callers and data:** 300 loaders at once, 30 abandoned searches, kills during loads, a second server on one folder, a linked folder, one swapped while in use, and each data file cut, damaged or deleted. No confirmed load was lost: the server kept them all, or refused to start. (It goes on writing to a swapped folder under that folder's new name.)
- **The largest sizes:** CONTROLS and RETRY for 256 examples on 100,000 melodies took at most 1.1 s. With 10,000 such sets, the server took 1 GB and restarted in 7 s.

### For the owner to decide
1. **RETRY to another tolerance seldom keeps the controls, and discards them even for a tie.** The ticket wants COMMIT to follow at once. NOTES.md's question 2 speaks of a *nearer* control, but one that's only as near is enough. PHRASE is `60:1 62:1 64:1 65:1 67:1`:

        LOAD exact PHRASE
        LOAD near 60:1 62:1 63:1 65:1 67:1
        LOAD down 67:1 65:1 64:1 62:1 60:1
        SEARCH interval 1 PHRASE
        SELECT 1 exact
        CONTROLS 1 0 0      gives down, with the very same length and range
        RETRY 1 0           gives examples=1 pins=0 pairs=0
        COMMIT 2 s          gets ERR controls_needed

   On 8,000 generated tunes, with 7-note phrases and the closest 20 or 60 matches as examples, none of 976 retries from tolerance 1 to 0 or 2 kept its controls. In 460 an example was dropped, and in 486 a control had the phrase. Of the other 30, 26 lost controls that were still valid and as near as any. README.md allows this, and rule 13 is the reason. Pinning `down` keeps it. Is that enough, or should such controls carry over?
2. **RETRY drops a pin without naming it** (NOTES.md's question 1). Going on from above, `PIN 2 exact near` and `RETRY 2 1` give `pins=0`, and no other line. With many pins, the count doesn't say which went, and no command lists a session's pins. CONTROLS then gives that example a control that nobody chose by hand. Should the reply name it?
3. **A veto doesn't cover the same tune with its durations rounded differently.** Take `67:160 65:160 64:160 62:480 60:480` and `67:33 65:33 64:33 62:100 60:100`. They were given as the two controls of one set, and with the first vetoed, the second was committed as a control. README.md warns of two such controls, but the same rule lets a vetoed or avoided tune reach the listeners. Should copies allow for rounding?
4. **Two time limits that README.md doesn't give end a connection, and its uncommitted sessions, with no ERR.** A line that was left unfinished for 30 s closed it, and so did 75 s without reading a large backlog of replies, as in a pager. Limits mentions only 2 hours of silence. A last line without a newline is also ignored with no reply, so a file that's piped in can lose its last LOAD. Should README.md say so?
5. **Showing all matches can take much longer than README.md's "as long again".** With 89,000 matches of a 64-note phrase at tolerance 8, SEARCH took about 3 s. Paging through them took 5 to 9 s for ordinary notes, but 23 s by interval and 49 s by rhythm for random pitches and durations. A real corpus is unlikely to have that. Should the sentence change?

## 2027-01-08, a second review, at 2615acd
**No bug found.** Two more things are for the owner to decide. The five above are still open.

### What was tried
All of it ran on the built server, and looks where the first review didn't.
- **Upgrades:** four earlier builds wrote to one folder in turn, from the first (74b3bdd) to the last before RETRY. Today's build showed all 2,512 of their sets unchanged, and made each again, but for older contour sets and question 6. A build from before choices refused a folder that had them, and did it no harm.
- **Contours by NOTES.md's definition,** altering real tunes note by note, where README.md has a rule about rises and falls. For every contour of 3 to 5 notes, at every tolerance, in every contour of up to 7 notes, all 462,339 answers agreed.
- **Failed writes,** by capping the server's file size at seven sizes. LOAD, REMOVE and COMMIT got `not_saved`, and searches went on. Writes worked again once the cap was lifted. After a kill, every confirmed load was there, and no refused one.
- **Stopping and copying:** SIGTERM, SIGINT and SIGHUP under six loaders, and 12 copies of the folder taken during loads. No confirmed load was lost. Other files in the folder, and another server's folder inside it, were left alone.
- **Crowds on a full corpus:** 30 searches at once at tolerance 8 all finished, in 37 s. Of 100, 46 finished and the rest got `busy` after about 60 s. Another client waited up to 5 s, or 14 s behind 300 searches at tolerance 2.
- **Long scripts:** a comment, a lower-case command or an overlong line amid thousands of requests. Every earlier reply and the ERR arrived, even when read late, and no later LOAD ran. So did every reply to 92 s of searches that were sent at once.
- **The edge of each saved quota:** the 5,000,000th note across a restart, one name loaded and removed 100,000 times, and 10,000 sets with 256 pins, 500 vetoes and the longest names. Each refused just the next one. Those sets took 1.7 GB of memory.
- **CONTROLS on corpora built to be hard,** with examples that compete, or have no candidates, or only distant ones. It took at most 0.93 s, and RETRY 1.1 s. In 396 sets of 40 pairs, vetoing a control brought in just one new tune each time.

### For the owner to decide
6. **More older sets can't be made again than NOTES.md says, and README.md's checks pass them.** A set from before copies were recognized may have no tune twice, and still not come back from its SET lines. With the build of 2fb93fb:

        LOAD e1 60:1 62:1 64:1
        LOAD e2 60:1 62:1 64:1 64:1
        LOAD z 64:2 62:2 60:4
        LOAD a 69:3 67:3 65:6
        LOAD four 64:1 62:1 60:1 60:1
        SEARCH interval 0 60:1 62:1 64:1
        SELECT 1 e1 e2
        CONTROLS 1 0 0      gives a and four
        COMMIT 1 old

   On today's build, its recipe gives `z` and `four`, and `COMMIT 1 old` gets `ERR name_taken`. `z` is `a` in another key and tempo, so listeners would hear something else. On 8,000 generated tunes, with up to 40 examples, this happened to 38 of 200 sets when 1% of the tunes were copies, and to 150 of 200 when 10% were. More rarely the new control is another tune altogether, though no old control has a copy: 5 of 673 small sets whose version had one copy.

   The saved set is intact, and pinning its controls gives the same pairs, under a new set's name. It isn't counted as a bug, since the ticket on copies promised the same answers only where a version has none, and README.md says that an older set may break today's rules. But NOTES.md excuses from rule 13 only older contour sets, and those "with copies as controls". Should both pages say that any set of that time may differ, if its version has copies?
7. **Memory sets two limits that README.md doesn't give.** The server took 753 connections with 24 GB, but 16 with `STET_MEMORY=512M`, and the next got `ERR full`. With 256M, a full corpus and 32 open sessions, a SEARCH ran out of memory, which ended its connection with no ERR. Any uncommitted sessions would go with it. The other connections and the data were fine. README.md says only that a request could run out of memory. Should Limits say how much the server needs?
