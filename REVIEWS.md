# Reviews

## 2027-01-08, at b65eeda
**No bug found.** Five things below are for the owner to decide, and the first matters most.

### What was tried
All of it ran on the built server.
- **600 random studies against an independent model,** in all three modes: distances, alignments, paging, copies, every choice and its refusals, the nearest controls, and RETRY up and down, while another client loaded and removed melodies. Each of about 2,300 sets was made again from SET, and read back after a kill. Nothing differed.
- **Odd input:** CRLF, tabs, NUL, a byte order mark, HTTP, huge numbers, the extreme pitches and durations, melodies named `OK`, `ERR` and `../x`, and requests sent ahead of a half-close.
- **Callers and data:** 300 loaders at once, 30 abandoned searches, kills during loads, a second server on one folder, a linked folder, one swapped while in use, and each data file cut, damaged or deleted. No confirmed load was lost: the server kept them all, or refused to start. (It goes on writing to a swapped folder under that folder's new name.)
- **The largest sizes:** CONTROLS and RETRY for 256 examples on 100,000 melodies took at most 1.1 s. With 10,000 such sets, the server took 1 GB and restarted in 7 s.

### For the owner to decide
1. **RETRY to another tolerance seldom keeps the controls, and discards them even for a tie.** The ticket wants COMMIT to follow at once. NOTES.md's question 2 speaks of a *nearer* control, but one that's only as near is enough. PHRASE is `60:1 62:1 64:1 65:1 67:1`:

        LOAD exact PHRASE
        LOAD near 60:1 62:1 63:1 65:1 67:1
        LOAD down 67:1 65:1 64:1 62:1 60:1
        SEARCH interval 1 PHRASE
        SELECT 1 exact
        CONTROLS 1 0 0      gives down, with the very same length and range
        RETRY 1 0           gives examples=1 pins=0 pairs=0
        COMMIT 2 s          gets ERR controls_needed

   On 8,000 generated tunes, with 7-note phrases and the closest 20 or 60 matches as examples, none of 976 retries from tolerance 1 to 0 or 2 kept its controls. In 460 an example was dropped, and in 486 a control had the phrase. Of the other 30, 26 lost controls that were still valid and as near as any. README.md allows this, and rule 13 is the reason. Pinning `down` keeps it. Is that enough, or should such controls carry over?
2. **RETRY drops a pin without naming it** (NOTES.md's question 1). Going on from above, `PIN 2 exact near` and `RETRY 2 1` give `pins=0`, and no other line. With many pins, the count doesn't say which went, and no command lists a session's pins. CONTROLS then gives that example a control that nobody chose by hand. Should the reply name it?
3. **A veto doesn't cover the same tune with its durations rounded differently.** Take `67:160 65:160 64:160 62:480 60:480` and `67:33 65:33 64:33 62:100 60:100`. They were given as the two controls of one set, and with the first vetoed, the second was committed as a control. README.md warns of two such controls, but the same rule lets a vetoed or avoided tune reach the listeners. Should copies allow for rounding?
4. **Two time limits that README.md doesn't give end a connection, and its uncommitted sessions, with no ERR.** A line that was left unfinished for 30 s closed it, and so did 75 s without reading a large backlog of replies, as in a pager. Limits mentions only 2 hours of silence. A last line without a newline is also ignored with no reply, so a file that's piped in can lose its last LOAD. Should README.md say so?
5. **Showing all matches can take much longer than README.md's "as long again".** With 89,000 matches of a 64-note phrase at tolerance 8, SEARCH took about 3 s. Paging through them took 5 to 9 s for ordinary notes, but 23 s by interval and 49 s by rhythm for random pitches and durations. A real corpus is unlikely to have that. Should the sentence change?
