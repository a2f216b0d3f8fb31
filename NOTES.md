# Notes

## Rules that must always hold

### Who may do what
| Person | May |
|-|-|
| A visitor, or someone who has been disabled | See and change nothing |
| An engineer | Read the whole notebook, add an alert, log or import alarms, and give an unlabelled alarm its first label |
| Whoever made an import | See it, take it back, and delete its unlabelled alarms |
| Whoever logged an alarm | Relabel that alarm, by hand or by an import, and correct or delete it |
| An alert's owner | Propose a higher threshold for it, withdraw the proposal, and edit, hand over or retire the alert |
| A lead | Adopt or reject a proposal, edit, hand over or retire any alert, see email addresses, and invite or disable engineers |
| An admin | Do what a lead does, and give out roles |

### Replays
- An alarm survives a proposal exactly when its highest reading reaches the new threshold. A reading that equals the threshold reaches it.
- No threshold below the alert's current one is scored.
- A replay never leaves out a real problem, and never counts one as a false alarm saved.
- An unlabelled alarm never counts as a false alarm, saved or not, or as a real problem.
- What an alarm used to say never counts in an open proposal's score.

### Alarms
- Nobody logs an alarm in someone else's name.
- No alarm gets a label that nobody chose.
- Once an alarm has a label, only its logger can relabel, correct or delete it. Not even an admin can, and nor can anyone else's import, even if the logger has left.
- Only an import makes an unlabelled alarm. Nobody can correct it, and only its importer can delete it.
- Whoever gives the first label becomes the logger. That isn't a relabelling, and the alarm never becomes unlabelled again.
- An imported alarm always says so.
- An import does exactly what its preview said, labels included, or nothing.
- A preview points out every real problem that's kept out. A repeated row isn't one of those: it's skipped with no warning, even if it's `real`.
- No import changes an existing alarm's time or reading.
- Importing the same file twice in a row changes nothing the second time.
- Importing a file again never gives an alert a second copy of an imported alarm, however that's corrected. README.md gives the limits.
- A relabelled alarm always says that it was relabelled, even if it has been changed back.
- An alarm never moves to another alert.
- An alert takes at most 10,000 alarms, counting unlabelled ones, and deleted ones that were ever real problems. One that was already over that keeps what it has.
- No alarm is counted twice: an alert has at most one alarm at any one time.

### Proposals
- Only an alert's owner proposes a threshold for it, and only one that's higher than the current one.
- An alert has at most one open proposal.
- A proposal points out each problem that has joined its list, left it or been edited since it was made. It shows those that have left or been edited as they were then.
- Deleting, relabelling or correcting a real problem never takes it off the screen of a proposal that would have missed it.
- Only a lead adopts or rejects a proposal.
- While its alert is within the limit on alarms, a proposal can be read, adopted, rejected and withdrawn, whatever the notes, and nothing stops a lead from rejecting it but a server that's out of memory.
- Adoption is refused if the list of missed problems, or of the unlabelled alarms that it would silence, isn't the one that the lead saw.
- A threshold changes only when a proposal is adopted, and then to exactly what was proposed.
- A proposal's terms never change, and that includes their unit. Once it's adopted, rejected or withdrawn, nothing about it does.

### People
- Nobody is given a name that differs from someone else's only in capitals, extra spaces or the invisible characters that Unicode says to ignore, apart from the admins who are added at start-up.

## Other rules that a user would notice
- People join only by invitation, because the notebook shows where a team's monitoring is blind.
- An invitation is refused if its name reads like anyone else's, compared as alerts' names are. Invited and disabled people count, and a withdrawn invitation frees its name. An address can always be invited again under its own name, people who already share a name keep it, and every admin who is added at start-up is "Admin". Nobody can be renamed once they've joined.
- A reading or a threshold has up to three decimal places, and may be negative.
- An alarm can't be dated in the future (five minutes are allowed for a fast clock), or before 2000.
- An alarm's reading has to reach the threshold that its alert was added with, which stays on record. It may be below today's, since an alarm can be logged late, and the pager may lag behind the notebook.
- If its alert has an alarm within ten minutes either way, exactly ten included, logging first asks whether this is a different one. The question gives the nearest one's time, reading and logger, taking the earlier on a tie. No logs nothing, and leaves the form filled in. If a nearer alarm arrives before the answer, that's asked about too. If the one to ask about goes before the question can be shown, they're told to try again. An equal time, like any other refusal, gets no question, and nor does a correction.
- A fresh "Log an alarm" form starts at the present. If what was entered comes back, after Back, a reload or a closed tab, it has the time that it last showed. Where it can't have that, the form is fresh, and a notice quotes what was typed.
- A save that worked is never followed by a notice that its text may not have been saved, even if it took a question. Text in another form of that screen, which really wasn't saved, can still be quoted.
- Every recorded alarm is replayed. Those that are already below today's threshold are marked as already silent.
- A threshold never comes back down. To start again lower, retire the alert and add it afresh.
- A lead may decide their own proposal. The record names who proposed and who decided.
- The list of missed problems has changed if a problem has joined it or left it, or if anything recorded about one has been edited, since the lead last had it in view. A lead who leaves the screen and comes back is taken to have read it afresh. A problem that joins it and has gone again by their press doesn't block adoption, and nor does any other alarm. The same goes for the list of unlabelled alarms below the threshold.
- A proposal lists its *played-down* problems between the missed ones and the decision, if it has any. Those are its alert's alarms that were once recorded as a real problem below the proposed threshold, but aren't missed now, because they were deleted, relabelled or given a higher reading, before or after the proposal.
  - Each appears once, as it first read when it would have been missed, and the newest by that time comes first. It says when it was last changed, and what it is now. Saving an alarm just as it was isn't a change.
  - One that's shown as having left the list of missed problems isn't shown again.
  - They change no count and no suggested threshold, and never block an adoption.
- Deleting an alarm that is or was a real problem first says that proposals will still show it. One that was relabelled as a false alarm before traces were kept has none, so it goes as any false alarm does.
- A closed proposal keeps its own copy of the score, the missed and played-down problems, the unlabelled alarms, and the alert's name and unit, whatever happens to those later. One that was closed before names and units were kept shows those that its alert had at the upgrade.
- While a proposal is open, its alert can be renamed or handed over, but its unit can't change.
- Otherwise its unit can change, and no number is converted. If it has alarms, saving first asks, and says how the threshold will read. No saves nothing. Deleted alarms don't bring the question, though a played-down one then reads in the new unit, as does an alarm or a proposal that's on its way.
- Adopting changes the threshold in the notebook only. Someone still has to change it in the monitoring system.
- No two alerts in use have the same name, whatever its capitals, extra spaces or the invisible characters that Unicode says to ignore.
- The alarm after the 10,000th is refused, with the limit and the advice to retire the alert and add it afresh. A problem that was deleted before traces were kept doesn't count. On an alert from before the limit, with some 16,000 of the longest notes, a proposal is still too large to close until some are deleted.
- A retired alert keeps its history, but takes no new alarms or proposals. It can't be retired while a proposal is open, and it can be brought back.
- An alert is handed over only to someone who can sign in.

### Importing
- The header names the columns, in any order and capitals: `alert`, `fired_at` and `peak`, and optionally `label` (real, false or empty), `woke` (yes, no, or empty for no) and `note`. Other columns are ignored. A file that lacks a needed column, or names one of the six twice, is refused.
- Times are ISO 8601, with Z or an offset.
- Excel's habits are allowed for: a byte order mark, CR LF, FALSE in capitals, and semicolons between the cells, in which case a reading may have a decimal comma. Spaces round any cell but the note are dropped. A row with nothing in it isn't a row.
- A row is skipped if no alert in use has its name, compared as alerts' names are, so a file never labels a retired alert's alarms. It's also skipped if an earlier row with its alert and time would be added, if an earlier row matches the same alarm, or if it matches none and a hand-logged alarm is within ten minutes, ten included. It's skipped whatever its other cells say. An imported alarm never counts as hand-logged, whoever labels or corrects it.
- A row *matches* the alarm that has its alert and that very time, whether that was imported or logged by hand. If there's none, it matches the alarm that was imported with that alert and time, and has since been moved. Failing that, it matches an imported alarm that had been moved to that time when a file with such a row was imported. No other time that an alarm once had is matched.
  - If the row has no label, it's skipped, whatever its other cells say. Otherwise it's checked for mistakes as a new row is, even if it would change nothing.
  - It gives an unlabelled alarm its first label, in the importer's name, along with its `woke` and `note` unless they're empty. A note of only spaces is empty.
  - It changes a different label that's in the importer's name, just as relabelling would, and nothing else is taken.
  - It's skipped if the label is the same, or is in someone else's name.
  - Its time and reading are never taken, and a hand-logged alarm doesn't become an imported one.
- A `real` row is *kept out* if it's skipped for matching someone else's false alarm, or for hand-logged alarms within ten minutes, none of which is a real problem. Those may be the importer's own. It doesn't stop the rest of the file.
  - The preview counts and lists these apart from the other skipped rows, and above them, even if the file has nothing to add or is refused for a mistake.
  - Each has its line and alert, and the time and logger of that false alarm: the one that it matches, or else the nearest hand-logged one, taking the earlier on a tie.
- Any other row that's unreadable, or that logging would refuse, is a mistake. So is any row with a stray quote, or with more or fewer cells than the header, since there's no telling which cell is its alert. One mistake, or taking an alert past its limit, refuses the whole file.
- A preview comes first, and saves nothing. It counts each alert's new alarms, first labels and changed labels, each apart. It gives the old and the new of each changed label, the real problems that are kept out, and the reason for each other skipped row and each mistake, with the line that it starts on. If any of that is different by the time they confirm, or a row would label another alarm than it would have, nothing is saved, and they see the preview afresh.
- A file has up to 10,000 rows, counting those that are skipped. A new row with a label is logged in the importer's name. A file that would add no alarm and set no label can't be imported. An alert's limit never stops a file that only labels its alarms.
- People's own imports say how many labels each set. Those are the first and the changed labels, and not the labels of the alarms that it added.
- Taking an import back asks first. It deletes the alarms that the import added and that are unlabelled or in the importer's name, even those corrected since or labelled by a later import, just as deleting each would. It undoes no label, and the question says so. Those that others labelled stay, and the import stays in its importer's list, as taken back.

### Unlabelled alarms
- Their screen lists them by alert, lowest reading first, and includes those of retired alerts. With the first label, the note and whether it woke someone can be set too. Only a label's own button gives it, by pointer or keyboard, and Enter on the tick does nothing. Someone who comes second is refused, and told who was first.
- The Alerts screen says how many of them reach each alert's threshold today, even if that's 0. Its link leads to all of that alert's unlabelled alarms, including any that are already silent.
- One is in nobody's name, so the logbook's "Only mine" leaves it out.
- If the alarm that refuses a hand-logged one, or that it's asked about, is unlabelled, the engineer is offered that one to label, with the note that they typed. It keeps its own time and reading.
- One survives a threshold as any other alarm does. Those below it have their own list, which is never folded, and their number is given wherever the number of missed problems is. A lead is asked before adopting, with that number.
- The suggested threshold keeps every unlabelled alarm that fires today, and is offered even if no real problem does.
- They count among the last 30 days' alarms, but a share of false alarms is a share of the labelled ones.
