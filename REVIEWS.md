# Reviews

## 2027-01-09, of 86e4d1c
I read the server and the notebook's screens, and tried the built program by its calls and in Chromium:
- Files with odd times, readings, separators, quotes and notes, cut short, joined, nested and imported twice.
- Visitors, disabled people and a lead above their rank. Six imports at once, and a repeat across a kill.
- Correcting imported alarms with microseconds and at a clock change, double clicks, the keyboard alone, and the slider from 0.001 to a trillion.
- Importing, relabelling and adopting a full alert on screen, each within five seconds, and a notebook of 600,000 alarms.

I saw no wrong replay, no adoption past a list that had changed, and nobody changing what isn't theirs.

### Bugs, worst first
1. **Enter on "Woke someone" labels an alarm as false.**
   - Input: CPU has an unlabelled alarm at 03:00. Bo logs one for 03:03, choosing "Yes, a real problem" and typing "DB down". In the dialog that offers the unlabelled one, he ticks "Woke someone" and presses Enter.
   - Right: no false label, since he never chose one, and had just said that it was real.
   - Seen: "The alarm is labelled.", and it's a **false alarm** in Bo's name, with the note "DB down". It's no longer unlabelled, so a lead isn't asked about silencing it. Only Bo can put it right, and it's then marked as relabelled for good. The same happens on an alarm's own screen, and on the Unlabelled screen (type a note, Tab, Enter).
2. **A save that follows a question says that it may not have been saved.**
   - Input: CPU has an alarm from three minutes ago. Log another, with the reading 99 and the note "db down", and answer "Yes, log it".
   - Right: only "The alarm is logged.", since it is.
   - Seen, every time: that, and beside it "This page has changed, and your text may not have been saved. You had typed: “99 db down”", which stays until it's dismissed. It invites logging the alarm again. It also follows "Change the unit" in an alert's settings, and labelling the alarm that logging offers. All three had saved.
3. **The Logbook stops opening once the notebook is large.**
   - Input: 27 alerts, each with an import of 10,000 rows whose notes have 450 letters, and a 28th with one alarm. With notes of 500 Japanese characters, 14 full alerts are enough. Every import is accepted.
   - Right: a page of 25 alarms. README.md limits an alert's alarms, and not the notebook's.
   - Seen: the screen says only "Something went wrong.", even when it's filtered to the alert with one alarm, and after a restart. `logbook/page` answers 507, for a request's memory limit. That screen has the only link to Import, where an import could be taken back. With notes of 40 letters, 600,000 alarms were fine.
4. **A file with semicolons is refused if a heading has a line break.**
   - Input: the header `alert;fired_at;peak;"Incident⏎number"`, where ⏎ is a line break in a cell, and the row `CPU;2026-03-01T03:00Z;85;1`.
   - Right: one new alarm. NOTES.md allows Excel's semicolons and ignores other columns, and such a heading works with commas.
   - Seen: "The header can't be read: an unquoted cell contains a quote." A byte order mark and a blank line before `alert;fired_at;peak` get the file refused too, as having none of those columns, though the blank line alone is fine.

### For the owner to decide
I saw each of these. None breaks a rule as it's written, but each could hurt someone.
- **Should importing the weekly file again undo what was fixed by hand?** Ann moved an imported alarm from 03:00 to 03:01, deleted another, and relabelled a third as real. The same file then added the first again, so it's counted twice, brought back the second, and made the third false again. The preview lists that label, but shows the other two only as "2 new alarms".
- **Should an alert that's added afresh take its old history again?** After retiring CPU and adding it afresh, the same file went in again, and the last 30 days counted both copies.
- **Should an alert be added afresh at a higher threshold without a lead?** Ann retired CPU and added it at 99%, with no proposal, and none of its real problems.
- **Should a lead see unlabelled alarms that went after a proposal?** Ann's proposal silenced two. She deleted one and labelled the other false by a file. The proposal then had none, and pointed out neither change.
- **Should taking back an import delete alarms that its importer has since labelled?** It deleted one that a later file had made a real problem, with its note.
- **Who fixes the labels of someone who has left?** Once Bo was disabled, even an admin's file couldn't. This is the open question in NOTES.md.
- **Should a doubtful file be refused?** Each of these went in without a warning. Between semicolons, `1.200` was read as 1.2, on an alert that fires at 1. Two rows whose notes were a lone `"` became one alarm, losing a real problem. A file that was cut short in its last reading gave 120 for 1200.
- **Should look-alike letters count in names?** A lead invited "Аnn", with a Cyrillic А, beside Ann.
- **Are README.md's two limits on size acceptable?** A server with 1 GB was full after 77 large proposals, and then refused to reject one with 2,000 missed problems. The file that relabels 10,000 much-edited problems is refused in words that don't say to split it: "a change can write at most 67108864 bytes (max_change_bytes)…".
