# Would It Have Woken Us

An alert tuning notebook for an on-call team. After each alarm, the engineer logs which alert fired, the highest reading, and whether anything really needed doing. An alert's owner slides its threshold up, and sees the false alarms that would vanish beside the real problems that would have gone unnoticed. A lead adopts or rejects the proposal with those cases in view. It doesn't talk to your monitoring, so an adopted threshold still has to be set there.

A proposal also lists the real problems that it would have missed, had they not been deleted, relabelled or given a higher reading. **Changes made before the release that added this list (January 2027) left no trace,** so it can't show those.

A pager's history can be imported from the Logbook screen, as **a CSV file of up to 10,000 rows and 5 MB** (5,000,000 bytes). The screen has an example, a preview comes first, and an import can be taken back. A row with no label becomes an unlabelled alarm, which anyone can label later. Until then it's neither a false alarm nor a real problem, and a proposal lists those that it would silence.

**Labels can come from the file too.** Fill in or fix its label column, and import it again. A row with an alarm's alert and very time sets that alarm's label, and of several rows for one alarm only the first counts.
- A first label puts the alarm in the importer's name, and takes the row's `woke` and `note` unless they're empty.
- A changed label marks the alarm as relabelled, and takes nothing else. **Only an alarm's logger can change its label,** even once they've left, so anyone else's row is skipped, with the logger's name.
- The reading is never taken, though a row with a label is checked for mistakes as a new one is. A row that changes nothing is skipped.
- The preview counts first and changed labels apart from new alarms, and lists each change. A file that only sets labels goes in even if the alert is full.
- Taking an import back deletes only alarms that it added, and undoes no label.

**A preview warns of each real problem that's kept out.** That's a `real` row that's skipped for matching someone else's false alarm, or for hand-logged alarms within ten minutes that are all false. It gives the false alarm's time and logger, who can relabel it. The rest of the file still goes in.

**Correcting an imported alarm's time doesn't bring it in twice.** A row still matches the imported alarm that had its time when the file went in, unless another has that very time now. There are two limits:
- **A deleted alarm is added again** by the next import of its file.
- **An alarm that was moved before the release that remembers imported times (January 2027) may be added again** at its old time.

The Alerts screen counts each alert's unlabelled alarms that reach today's threshold, and links to them.

**An alert takes at most 10,000 alarms,** counting unlabelled ones, and deleted ones that were ever real problems. After that, retire it and add it afresh. **Proposals aren't limited, and a server that's out of memory may refuse a rejection.**

[SPEC.md](SPEC.md) is the brief, and [NOTES.md](NOTES.md) has the rules and the open questions.

## Starting it
It's written in Stet, and its tests and `stet run --watch` need Node 22.15 or later.

    ADMIN_EMAIL=you@example.com ADMIN_PASSWORD=a-long-password stet run --watch

Open http://127.0.0.1:8081 and sign in. People join only by invitation, so without those two settings the server starts, but nobody can get in. Invite engineers and leads on the People screen. `stet run` prints each invitation's link in place of mailing it. Admins give out roles, and can demote or disable each other.

    stet prove --thorough             # proves the claims
    stet test --thorough --scripts    # runs the tests, some of them in Chromium

## What's proved
What a screen shows, and how a file is read, are only tested. "Where the proofs stop", below, has the other gaps that these rules share.

- **A replay** sorts each alarm by its label, and by whether its highest reading reaches the threshold. It's refused exactly when the threshold is below the current one. The server's replay has each of that alert's alarms once, just as it's recorded, and no other.
- **The score** counts each of those alarms once, under its outcome. It never says that no real problem is missed when one is, and never counts an unlabelled alarm as a false alarm saved.
- **The server sends a proposal** with its own thresholds and unit, and the replay as it is now, or as it was when it closed. It points out exactly the missed problems that have joined its list, left it or been edited. The lists of proposals give the same scores, though which proposals they have is only tested.
- **A real problem can't be played down out of sight.** An open proposal has every alarm of its alert that was ever recorded as a real problem below its threshold: as missed, as having left that list, or as played down. A played-down one reads as it first did when it would have been missed, says what it is now, and changes no score. Their order, and that none is there twice, are only tested.
- **Adoption** goes through exactly when a lead asks, the proposal is open, and the lists of missed problems and unlabelled alarms that they send are still right. So every recorded real problem or unlabelled alarm that it silences was in those lists, and they're what's put on record.
- **The page** adopts with the two lists that its decision form was given. If either isn't empty, it first has to get a yes to a question.
- **A valid request is accepted.** Logging, labelling, relabelling, proposing, withdrawing and rejecting each go through exactly when the rules in NOTES.md allow, and save the alarm, label, threshold or verdict that was asked for.
- **An import does what its preview said.** Each alert gains exactly as many alarms as it said, and exactly the labels that it said are set or changed. It never goes through with a mistake in its preview, or adds an alarm within ten minutes of a hand-logged one. Nor does it add one at the time that one of that alert's alarms was imported with, however that has been corrected since this was first remembered.
- **An import never changes a time or a reading,** and touches no alarm but those that it labels. Only a first label can bring a note, or whether it woke someone.
- **Taking an import back** goes through exactly for its importer. It deletes exactly the alarms that the import added and that are unlabelled or in their name, **even those that they've labelled or corrected since.** Every other alarm stays as it is, with any label that the import gave it.
- **Logging an alarm within ten minutes of another** needs the engineer to say that it's different from one of them. That this is the nearest is only tested. A correction needs no such answer.
- **Editing an alert that has alarms** changes its unit only if the editor accepts that. That other edits go through unasked is only tested.
- **The suggested threshold** is the highest that keeps every real problem and unlabelled alarm that fires today, and the false alarms that it would save are counted exactly. That the screens offer that one is only tested.
- **No request can break these rules,** even by code that's added later. They're also checked on every save.
  - An alarm is logged in the caller's own name. Once it has a label, only its logger can change or delete it, and if that label changes, it's marked as relabelled for good.
  - An unlabelled alarm is marked as imported, and that mark never comes off. Only its importer can delete it, and it changes only by getting its first label, which leaves its time and reading alone. Whoever gives that becomes its logger, it isn't marked as relabelled, and it never becomes unlabelled again.
  - The time that an alarm is remembered as being imported with never changes. Any other time that's recorded for matching it is one that it had.
  - Only its importer changes the record of an import.
  - An alarm stays with its alert. Its reading reaches the alert's first threshold, and its time is neither before 2000 nor over five minutes ahead.
  - A real problem that's changed or deleted leaves a *trace*: a record of how it first read when each threshold would have missed it, and of when it last changed. A trace loses nothing, and gains only what its alarm said.
  - No alarm is added that takes its alert past 10,000, counting its deleted real problems.
  - Only an alert's owner proposes, only above the current threshold, and only the owner withdraws. Only a lead adopts or rejects.
  - A proposal opens with the missed problems of the replay at that moment, and changes only by being closed. It closes with a copy of the replay, of its played-down problems, and of its alert's name and unit, and then never changes.
  - While a proposal is open, its alert can't be retired or given another unit. So a proposal's unit never changes.
  - An alert's threshold changes exactly when a proposal for it is adopted, and then goes up to what was proposed. Its first threshold never changes.
  - Only its owner or a lead changes an alert. It's never removed, and takes no new alarms or proposals while it's retired.
  - Only a lead sets someone else's name.
  - Nobody is given a name that reads like someone else's, unless it already read that way, or a new account calls itself "Admin". Which names read alike is only tested, and look-alike letters from another alphabet don't count.

### Where the proofs stop
- No claim can say what a screen draws. So it's only tested that every missed problem and silenced unlabelled alarm is shown, that the lists and the preview that the page sends back are the ones that it showed, and that it asks the right questions.
- Nothing is proved about reading a file. Which rows are added, kept out, skipped or mistakes, which alarm a row matches, what's taken from the row, that a good file is accepted, and that importing it twice changes nothing are only tested. So is that a row with an alarm's corrected time goes on matching it after another correction.
- Only real problems leave a trace. An unlabelled alarm that's deleted, or labelled as false, leaves a proposal's unlabelled list without being pointed out.
- An alert's owner can retire it and add it afresh at any threshold, without a lead, and the new one has none of its history.
- The lead's lists are compared in `decisions.adopt`, and not on every save. Code that's added later could get round that, by calling it with lists that nobody saw, or by closing a proposal from inside src/state.stet.
- The rules are about changes, so they aren't tried on what an earlier release saved, and a problem that was played down before traces were kept isn't shown.
- The proofs take Stet's store, sign-in and page runtime on trust. They say nothing about a call that panics, or that the server refuses as too large or for lack of room. So that a full alert's proposals can be read and closed is only tested, and **a server that has run out of memory can refuse a large rejection**. Proposals are unlimited, and each closed one keeps up to 50 MB in memory for good. On a full server, with the longest notes, a rejection with 1,500 missed problems went through, and one with 2,000 didn't.
- The store saves at most 64 MiB in one change, and relabelling an alarm saves its trace again too. A file that relabelled 10,000 real problems with the longest notes was refused whole, after its preview, once each had also had its reading lowered twice. Such a file has to be split.

## What's checked at run time
The store's unique indexes check on every save that there's one alarm for each alert and time, one for each alert and imported time, one open proposal for each alert, and one alert in use for each name.

## What's only tested
- Everything that the screens show: the counts, lists, chart and totals are read back and compared with answers worked out by hand.
- The played-down list and the score, against a model that remembers every edit, on generated runs of changes and proposals.
- Which rows of a file are added, set a label, are kept out, are skipped or are mistakes, against a model, on generated files and notebooks.
- That importing a file twice in a row changes nothing the second time, on generated files and notebooks too. So are that a row's real problem is either on record or warned of, and that no run of corrections lets the file add an imported alarm again.
- That only a label's own button gives a first label, whatever key is pressed in the form's fields.
- That people see only their own imports, with the labels that each set, and that logging by hand offers an unlabelled alarm to label.
- That no route shows the notebook to a visitor or a disabled person, and that only leads see email addresses. Both are tried on every route, including any that's added later. The whole team reads the whole notebook, so no table is private.
- Who may invite, disable and give out roles, and that the people named on a proposal can't be renamed.
- That correcting or deleting an alarm, and adding, editing, handing over or retiring an alert, do what was asked. So are the checks that a new owner can sign in, and that two alerts' names don't read alike.
- That the top bar's links don't lose what's typed in a form, and that a half-filled alarm comes back with the time that it showed.
- That no save in the notebook is followed by a notice that it may have failed.
- Stale screens, lost replies, and a crash or a failed disk during an adoption or an import.
- People acting at once. Thirteen races each set off in every order.
- Two alerts with 5,000 alarms each, on the built server. One has 41 closed proposals, and every query about the notebook is run on it. The other is adopted with all 5,000 missed, and the longest notes.
- Alerts at the limit of 10,000, on the built server, with the longest notes and name. The next alarm is refused, and proposals are read, withdrawn, rejected and adopted, including those that hold every alarm twice.
- Files of 10,000 rows and 5 MB, on the built server. They're previewed, imported, adopted past and taken back, and one more row or byte is refused. Others label and then relabel every alarm of a full alert, and one relabels 10,000 real problems with the longest notes. Others match 10,000 alarms that have been moved twice, and have all but one row kept out.
- That a small rejection goes through on a full server. The gate leaves out slow/full_server.mjs, which writes 2 GB. Run it in an empty folder, with PROGRAM naming a build, and PORT and URL a free port.

## Reading the code
- share/replay.stet is the replay, which the page and the server both run.
- src/state.stet has the saved data, src/rules.stet says how it may change, and src/access.stet says who may do what. src/decisions.stet adopts and rejects. src/alarms.stet leaves the traces that `State.played_down` reads.
- src/pager_file.stet reads a CSV file, src/import_plan.stet works out what importing it would do, and src/imports.stet does that.
- site/src/ is the page, which starts in app.stet. src/helpers/team.tests has the data that most scenes start from.

The page uses Stet's look, data table, dialogs, toasts, tooltips, avatars, icons, and the file button and drop zone of its uploads. It leaves the uploads' queue, since the page reads a file once and sends that same text to preview and to confirm. The two questions that follow a refusal, about a nearby alarm and a new unit, use Stet's dialog but not `dialog.confirm`, since the page takes a second save in one press for a failed one. The alarm form leaves `drafts.Autosave`, which would hold a half-filled alarm back behind "Continue here" once the time had moved on. The chart is its own, since Stet has none. The decision form watches its list itself, since `calls.deciding_on` would stop an adoption for a problem that came and went. Alerts and owners are picked from a plain `<select>` and not the combobox, because the lists are short and a phone's own picker is quicker at 3 a.m.

## Putting it online
Stet's pages are experimental.

For a hosting service, run `stet release --verify --target x86_64-linux-gnu` and then `stet deploy docker`, which adds a Dockerfile and out/backup. Ship everything in out/, and give it these settings. `stet doc DEPLOY BACKUPS` has the rest.
- HOST=0.0.0.0 serves other machines, and PORT is 8080 by default. HOSTS lists the names that people call it by, separated by commas, such as notes.example.com or a router's nas.lan or nas.fritz.box. The server refuses any other, apart from an address or a local name such as localhost.
- STET_BEHIND_PROXY=https says that a proxy in front of it handles TLS. With no proxy, as on a local network, set it to `none`. Passwords and cookies then travel unencrypted.
- DATA is the folder that it saves in, which has to be on a disk that lasts. After the first start, set DATA_THERE=1, so that it won't start empty if that disk is missing. Back it up with `out/backup --from FOLDER --to NEW_FOLDER`, and never with cp.
- Back up before upgrading to the release that keeps traces, the one that imports, the one that takes labels from a file, or the one that remembers imported times. An earlier one refuses the data once it has anything that's new in those.
- ADMIN_EMAIL and ADMIN_PASSWORD add an admin. Use an address that's yours, since its mail can reset the password. If no admin can sign in, a new address adds another.
- SMTP is the mail relay's HOST:PORT, and SMTP_LOGIN is user:password@HOST if it needs a login. MAIL_FROM is the sender's address, and SITE_URL is where a mail's links lead.
