# Notes

README.md gives the limits, including those on the rules below.

## Rules that must always hold

### Who may do what
Each person may do only what a row gives them. So not even an admin, or an import, changes a labelled alarm that's in someone else's name, even if they've left.

| Person | May |
|-|-|
| A visitor, or someone who has been disabled | See and change nothing |
| An engineer | Read the whole notebook, add an alert, log or import alarms in their own name, and give an unlabelled alarm its first label |
| Whoever made an import | See it, take it back, and delete its unlabelled alarms |
| An alarm's logger, who logged it or gave it its first label | Relabel it, by hand or by an import, and correct or delete it |
| An alert's owner | Propose a higher threshold for it, withdraw the proposal, and edit, hand over or retire the alert |
| A lead | Adopt or reject a proposal, even their own, edit, hand over or retire any alert, see email addresses, and invite or disable engineers |
| An admin | Do what a lead does, give out roles, and demote or disable another admin |

### Replays
- An alarm survives a proposal exactly when its highest reading reaches the new threshold.
- No threshold below the alert's current one is scored.
- A replay never leaves out a real problem, and never counts one as a false alarm saved.
- An unlabelled alarm never counts as a false alarm, saved or not, or as a real problem.
- What an alarm used to say never counts in an open proposal's score.

### Alarms
- No alarm gets a label that nobody chose.
- Only an import makes an unlabelled alarm, and it can't be corrected. Its first label isn't a relabelling, and it never becomes unlabelled again.
- An imported alarm always says so. So does a relabelled one, even if it has been changed back.
- An alarm never moves to another alert.
- No alarm is added that takes its alert past its limit.
- No alarm is counted twice: an alert has at most one alarm at any one time.

### Imports
- An import does exactly what its preview said, labels included, or nothing.
- A preview points out every real problem that's kept out.
- No import changes an existing alarm's time or reading.
- Importing the same file twice in a row changes nothing the second time.
- Importing a file again never gives an alert a second copy of an imported alarm, however that's corrected.

### Proposals
- An alert has at most one open proposal, which is for more than its current threshold.
- A proposal points out each problem that has joined its list, left it or been edited since it was made. It shows those that have left or been edited as they were then.
- Deleting, relabelling or correcting a real problem never takes it off the screen of a proposal that would have missed it.
- While its alert is within the limit on alarms, a proposal can be read, adopted, rejected and withdrawn, whatever the notes, and nothing stops a lead from rejecting it but a server that's out of memory.
- Adoption is refused if the list of missed problems, or of the unlabelled alarms that it would silence, isn't the one that the lead saw.
- A threshold changes only when a proposal is adopted, and then to exactly what was proposed. So it never comes back down.
- A proposal's terms never change, and that includes their unit. Once it's adopted, rejected or withdrawn, nothing about it does.

### Names
- Nobody is given a name that *reads like* someone else's, apart from the admins who are added at start-up, who are all "Admin". Nor do two alerts in use get such names. Names read alike if they differ only in capitals, extra spaces or the invisible characters that Unicode says to ignore.

## Other rules that a user would notice

### People and alerts
- Invited and disabled people hold their names, and a withdrawn invitation frees its name. An address can always be invited again under its own name. Nobody can be renamed once they've joined.
- A reading or a threshold has up to three decimal places, and may be negative.
- An alert is handed over only to someone who can sign in.
- A retired alert keeps its history, takes no new alarms or proposals, and can be brought back.
- While a proposal is open, its alert can be renamed or handed over, but can't be retired or given another unit.
- A new unit converts no number. If the alert has alarms, saving first asks, and says how the threshold will read. Deleted alarms don't bring the question, though a played-down one then reads in the new unit, as does an alarm or a proposal that's on its way.
- A save that worked is never followed by a notice that its text may not have been saved. Unsaved text in another form of that screen can still be quoted.

### Logging
- An alarm can't be dated before 2000, or over five minutes ahead.
- Its reading has to reach the threshold that its alert was added with. It may be below today's, and a replay then marks it as already silent.
- Alarms of one alert are *near* if they're within ten minutes, exactly ten included. Of two that are as near, the earlier is the *nearest*.
- If an alarm is near, logging first asks whether this is a different one, giving the nearest one's time, reading and logger. No logs nothing, and leaves the form filled in. A nearer alarm that arrives before the answer is asked about too. If the one to ask about goes before the question is shown, they're told to try again. An equal time, like any other refusal, gets no question, and nor does a correction.
- If the alarm that's asked about, or that has the same time, is unlabelled, the engineer is offered it to label, with the note that they typed. It keeps its own time and reading.
- A fresh form starts at the present. If what was entered comes back, after Back, a reload or a closed tab, it has the time that it last showed. Where it can't, the form is fresh, and a notice quotes what was typed.
- A full alert refuses an alarm with the limit, and the advice to retire it and add it afresh.
- Deleting an alarm that is or was a real problem first says that proposals will still show it.

### Deciding
- A list has changed if an alarm has joined it, left it or been edited since the lead last had it in view. One that joins and has gone again by their press doesn't count. A lead who leaves the screen and comes back is taken to have read it afresh.
- A proposal lists its *played-down* problems between the missed ones and the decision. Those were once recorded as a real problem below its threshold, but have been deleted, relabelled or given a higher reading, before or after it was made.
  - Each appears once, as it first read when it would have been missed, and the newest by that time comes first. It says when it was last changed, and what it is now. Saving an alarm just as it was isn't a change.
  - One that's shown as having left the list of missed problems isn't shown again.
  - They don't affect the suggested threshold, and never block an adoption.
- A closed proposal names who proposed and who decided. It keeps its own copy of the score, its lists, and the alert's name and unit. One that was closed before names and units were kept shows those that its alert had at the upgrade.

### Unlabelled alarms
- Their screen lists them by alert, lowest reading first, and includes those of retired alerts. The note, and whether it woke someone, can be set with the first label. Only a label's own button gives it, by pointer or keyboard. Someone who comes second is refused, and told who was first.
- The Alerts screen says how many of them reach each alert's threshold today, even if that's 0. Its link leads to all of that alert's unlabelled alarms.
- One is in nobody's name, so the logbook's "Only mine" leaves it out.
- Those below a threshold have their own list, which is never folded, and their number is given wherever the number of missed problems is, and when a lead is asked before adopting.
- A threshold is suggested to keep them even if no real problem fires today.
- They count among the last 30 days' alarms, but a share of false alarms is a share of the labelled ones.

### Reading a file
- The header names the columns, in any order and capitals: `alert`, `fired_at` (ISO 8601, with Z or an offset) and `peak`, and optionally `label` (real, false or empty), `woke` (yes, no, or empty for no) and `note`. Other columns are ignored. A file that lacks a needed column, or names one of the six twice, is refused.
- Excel's habits are allowed for: a byte order mark, CR LF, FALSE in capitals, and semicolons between the cells, in which case a reading may have a decimal comma. Spaces round any cell but the note are dropped. A row with nothing in it isn't a row.
- A row with a stray quote, or with more or fewer cells than the header, is a mistake.

### What becomes of a row
The first of these that fits a row decides it. A row of an alert in use is a *mistake* if its time is unreadable. One that would be added, or that has a label in case 3, is also a mistake if another cell is unreadable or logging would refuse it, even if it would change nothing.

1. If no alert in use has a name that reads like the row's, it's skipped.
2. If an earlier row with its alert and time is added, or an earlier row matches the same alarm, it's skipped as a repeat.
3. It *matches* its alert's alarm that has that very time. Failing that, it matches the one that was imported with that time, or else an imported one that had been moved to that time when a file with such a row was imported.
   - If the row has no label, or has the alarm's, it's skipped.
   - It gives an unlabelled alarm its first label, along with its `woke` and `note` unless they're empty or only spaces.
   - It changes a label that's in the importer's name, just as relabelling would, and nothing else is taken.
   - If the label is in someone else's name, it's skipped with that name, or *kept out* if the row is `real`.
4. If a hand-logged alarm is near, it's skipped, or *kept out* if it's `real` and none of those is, even if they're the importer's own. An imported alarm never counts as hand-logged, whoever labels or corrects it, and a file never makes a hand-logged alarm an imported one.
5. Otherwise it's added.

### Previewing and taking back
- A preview saves nothing. It counts each alert's new alarms, first labels and changed labels apart. It gives the old and the new of each changed label, and the reason for each skipped row and each mistake, with the line that it starts on.
- It counts and lists the kept-out rows apart from the other skipped rows, and above them, even if the file is refused. Each has its line and alert, and the time and logger of the false alarm that it matches, or else of the nearest hand-logged one. They don't stop the rest of the file.
- A file is refused whole if it has a mistake, would take an alert past its limit, or would add no alarm and set no label. The limit never stops a file that only labels an alert's alarms.
- If the preview would be different by the time they confirm, or a row would label another alarm, they see it afresh.
- People's own imports say how many first and changed labels each set, leaving out those of the alarms that it added.
- Taking an import back asks first, and says that it undoes no label. Its alarms go just as if each were deleted, even those that the importer has since corrected or labelled. The import stays in their list, as taken back.
