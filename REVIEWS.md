# Reviews

## 2027-01-09, of 86e4d1c
I read the server and the notebook's screens, and tried the built program by its calls and in Chromium:
- Files with odd times, readings, separators, quotes and notes, cut short, joined, nested and imported twice.
- Visitors, disabled people and a lead above their rank. Six imports at once, and a repeat across a kill.
- Correcting imported alarms with microseconds and at a clock change, double clicks, the keyboard alone, and the slider from 0.001 to a trillion.
- Importing, relabelling and adopting a full alert on screen, each within five seconds, and a notebook of 600,000 alarms.

I saw no wrong replay, no adoption past a list that had changed, and nobody changing what isn't theirs.

### Bugs, worst first
1. **Enter on "Woke someone" labels an alarm as false.**
   - Input: CPU has an unlabelled alarm at 03:00. Bo logs one for 03:03, choosing "Yes, a real problem" and typing "DB down". In the dialog that offers the unlabelled one, he ticks "Woke someone" and presses Enter.
   - Right: no false label, since he never chose one, and had just said that it was real.
   - Seen: "The alarm is labelled.", and it's a **false alarm** in Bo's name, with the note "DB down". It's no longer unlabelled, so a lead isn't asked about silencing it. Only Bo can put it right, and it's then marked as relabelled for good. The same happens on an alarm's own screen, and on the Unlabelled screen (type a note, Tab, Enter).
2. **A save that follows a question says that it may not have been saved.**
   - Input: CPU has an alarm from three minutes ago. Log another, with the reading 99 and the note "db down", and answer "Yes, log it".
   - Right: only "The alarm is logged.", since it is.
   - Seen, every time: that, and beside it "This page has changed, and your text may not have been saved. You had typed: “99 db down”", which stays until it's dismissed. It invites logging the alarm again. It also follows "Change the unit" in an alert's settings, and labelling the alarm that logging offers. All three had saved.
3. **The Logbook stops opening once the notebook is large.**
   - Input: 27 alerts, each with an import of 10,000 rows whose notes have 450 letters, and a 28th with one alarm. With notes of 500 Japanese characters, 14 full alerts are enough. Every import is accepted.
   - Right: a page of 25 alarms. README.md limits an alert's alarms, and not the notebook's.
   - Seen: the screen says only "Something went wrong.", even when it's filtered to the alert with one alarm, and after a restart. `logbook/page` answers 507, for a request's memory limit. That screen has the only link to Import, where an import could be taken back. With notes of 40 letters, 600,000 alarms were fine.
4. **A file with semicolons is refused if a heading has a line break.**
   - Input: the header `alert;fired_at;peak;"Incident⏎number"`, where ⏎ is a line break in a cell, and the row `CPU;2026-03-01T03:00Z;85;1`.
   - Right: one new alarm. NOTES.md allows Excel's semicolons and ignores other columns, and such a heading works with commas.
   - Seen: "The header can't be read: an unquoted cell contains a quote." A byte order mark and a blank line before `alert;fired_at;peak` get the file refused too, as having none of those columns, though the blank line alone is fine.

### For the owner to decide
I saw each of these. None breaks a rule as it's written, but each could hurt someone.
- **Should importing the weekly file again undo what was fixed by hand?** Ann moved an imported alarm from 03:00 to 03:01, deleted another, and relabelled a third as real. The same file then added the first again, so it's counted twice, brought back the second, and made the third false again. The preview lists that label, but shows the other two only as "2 new alarms".
- **Should an alert that's added afresh take its old history again?** After retiring CPU and adding it afresh, the same file went in again, and the last 30 days counted both copies.
- **Should an alert be added afresh at a higher threshold without a lead?** Ann retired CPU and added it at 99%, with no proposal, and none of its real problems.
- **Should a lead see unlabelled alarms that went after a proposal?** Ann's proposal silenced two. She deleted one and labelled the other false by a file. The proposal then had none, and pointed out neither change.
- **Should taking back an import delete alarms that its importer has since labelled?** It deleted one that a later file had made a real problem, with its note.
- **Who fixes the labels of someone who has left?** Once Bo was disabled, even an admin's file couldn't. This is the open question in NOTES.md.
- **Should a doubtful file be refused?** Each of these went in without a warning. Between semicolons, `1.200` was read as 1.2, on an alert that fires at 1. Two rows whose notes were a lone `"` became one alarm, losing a real problem. A file that was cut short in its last reading gave 120 for 1200.
- **Should look-alike letters count in names?** A lead invited "Аnn", with a Cyrillic А, beside Ann.
- **Are README.md's two limits on size acceptable?** A server with 1 GB was full after 77 large proposals, and then refused to reject one with 2,000 missed problems. The file that relabels 10,000 much-edited problems is refused in words that don't say to split it: "a change can write at most 67108864 bytes (max_change_bytes)…".

## 2027-01-09, second review, of facad09
The code hasn't changed since the review above, so its bugs and questions stand. I tried the built program where it didn't look, by its calls and in Chromium:
- Half-filled forms across Back, a reload, a closed tab, a session's end and someone else's change.
- Adopting before the page's script has come, offline, and with a question up as the proposal is withdrawn.
- Invitations, password resets, two admins disabling each other, and a mail relay that's down across a kill.
- Upgrading from three earlier releases with a tab left open, and starting with the store's log cut short.
- Five browser languages, clock changes, right-to-left names, a phone, the Logbook's search and address, a 4.8 MB file at 1 Mbit/s, and seven tabs following 110,000 alarms.

Signing in, roles, upgrades and the check on adoption all held. I couldn't try a backup, since `stet deploy docker` needs a tool that wasn't installed.

### Bugs, worst first
1. **A half-filled alarm comes back with a different time, and can then be counted twice.**
   - Input: an alarm fires at 08:35. Bo opens "Log an alarm", leaves the time at the 08:35 that it shows, and fills in the rest. He clicks Logbook, and Ann logs the same alarm for 08:35. Twelve minutes later he presses Back, and then "Log alarm".
   - Right: the form still says 08:35, or tells him that its time has changed. At 08:35 it's refused as Ann's alarm, and NOTES.md says that no alarm is counted twice.
   - Seen: the alert, reading, label, tick and note are all as he left them, but the time is **08:47**, with no notice. It's logged with no question, and the alert has that alarm twice. A reload does the same. So does reopening a closed tab, which says "What you had typed here has been put back."
2. **A proposal's heading reads backwards if its alert has a Hebrew name.**
   - Input: add the alert `עומס מעבד` at 80%, propose 90%, and open the proposal.
   - Right: "80% → 90%", or any order in which the arrow points at 90%.
   - Seen: the heading is drawn as **"90% → 80%"**, so the screen where a lead decides is headed as a cut to 80%. The chart is right. It shows in a picture, and not in the page's text.
3. **An invisible character lets two people, or two alerts, have one name.**
   - Input: beside Ann, invite `Ann` followed by U+2800 (a blank), or U+202E (right-to-left override) followed by `nnA`. Beside CPU, add alerts named in the same two ways.
   - Right: each is refused. NOTES.md says that nobody is given a name that reads like someone else's, and that invisible characters don't make an alert's name different.
   - Seen: all four are accepted, and the People screen lists three people as "Ann". It's unlikely to happen by accident.
4. **A file with semicolons is refused if its headings have more commas than that.** This is another way into bug 4 above.
   - Input: the header `alert;fired_at;peak;Who, what, where, why, how`, and the row `CPU;2026-03-01T03:00Z;85;a`.
   - Right: one new alarm, as there is with one comma fewer.
   - Seen: "The header has no column named alert or fired_at or peak." Quoting that heading gets it refused too.

### For the owner to decide
I saw each of these. None breaks a rule as it's written, but each could hurt someone.
- **Should a hand-logged false alarm keep a file's real problem out?** Bo logged a false alarm for 03:00. His file had it at 03:00:27 as `real`, and another real problem at 03:09. Both rows were skipped as "logged by hand within ten minutes", which doesn't say that the labels differ, and a proposal above both then missed nothing. The form has no seconds, so a pager's row will seldom match a hand-logged alarm.
- **Should an import that's taken back still count?** Ann imported 6,000 real problems with the wrong offset, and took them back. The corrected file was refused for the limit of 10,000, though the alert had no alarms. With a one-row file, the next proposal listed the same problem as missed and as played down.
- **Should softening a real problem's note leave a mark?** Ann changed "Database down for an hour" to "A blip", unticked that it woke someone, and then proposed past it. The lead's proposal had only the new words, and no sign of an edit.
- **Does a lead who looks at one alarm and presses Back count as having read the list afresh?** NOTES.md says so. Lee did that while a second missed problem was logged, and his adoption went through at the first try, after only the usual question. His note had been taken out of the form and quoted in a notice, so it wasn't on the record.
- **Should a lead be able to raise any threshold alone?** Lee handed Ann's alert to himself, proposed 99% and adopted it.
- **Should "Yes, log it" take the note from its own dialog?** Offered an unlabelled alarm, Bo improved his note in the dialog's box, and then chose "Yes, log it". His first note was logged, and the new words went with no notice.
- **Which hour is meant on the night that the clocks go back?** In New York, at the second 01:40 on 2026-11-01, Bo changed the form's time to 01:20. It was saved as the first 01:20, 80 minutes before, and he wasn't asked.
