# Would It Have Woken Us

This is a notebook for an on-call team that wants fewer needless alarms. After each alarm, an engineer logs which alert fired, the highest reading, and whether anything really needed doing. An alert's owner tries a higher threshold, and sees the false alarms that would vanish beside the real problems that would have gone unnoticed. A lead then adopts or rejects the proposal with those cases in view.

[SPEC.md](SPEC.md) is the brief, and [NOTES.md](NOTES.md) has the rules in full.

## Tuning your first alert
You need Stet, and Node 22.15 or later. Start the notebook from this folder:

    ADMIN_EMAIL=you@example.com ADMIN_PASSWORD=a-long-password stet run --watch

Save these six lines as pager.csv:

    alert,fired_at,peak,label,woke,note
    CPU,2026-03-01T03:00:00Z,82,false,yes,Nightly backup
    CPU,2026-03-02T03:00:00Z,84,false,yes,Nightly backup
    CPU,2026-03-03T03:00:00Z,88,real,yes,Memory leak
    CPU,2026-03-04T03:00:00Z,92,false,no,Load test
    CPU,2026-03-05T03:00:00Z,97,real,yes,Bad deploy

1. Open http://127.0.0.1:8081, and sign in with that address and password.
2. Press **Add an alert**. Give it the name `CPU`, have it fire at `80` with the unit `%`, and press **Add alert**.
3. Open **Logbook**, press **Import**, and choose pager.csv. The preview shows 5 new alarms for CPU. Press **Import 5 alarms**.
4. Open **Alerts**, where CPU now has 3 false alarms and 2 real problems, and press **CPU**.
5. Type `90` in **Threshold to try**. You'll see "2 false alarms saved" and "1 real problem missed", which is the memory leak.
6. Type `88` instead. A reading that equals the threshold still fires, so you'll see "2 false alarms saved" and "0 real problems missed".
7. Press **Propose 88%**, and then **Make the proposal**.
8. An admin can do what a lead does, so press **Adopt 88%**. The proposal says "Adopted", and CPU now fires at 88%.

From then on, press **Log an alarm** after each page. A file's row may leave its label empty, and anyone can label that alarm later. People join only by invitation, so invite your team on the **People** screen. `stet run` prints each invitation's link in place of mailing it.

## What's proved
`stet prove --thorough` proves these for every input.

- **A replay is exact.** It has each of its alert's alarms once, and sorts and counts them by their label and by whether they reach the threshold. It's refused exactly when the threshold is below the current one.
- **The suggested threshold** is the highest that keeps every real problem and unlabelled alarm that fires today.
- **A real problem can't be played down out of sight.** An open proposal has every alarm of its alert that was ever recorded as a real problem below its threshold, even if that has since been deleted, relabelled or given a higher reading. It also points out exactly which missed problems have changed since it was made.
- **A lead adopts only with lists that are still right.** Adoption goes through exactly when a lead asks, the proposal is open, and the missed problems and unlabelled alarms that they send are those that it would silence now. The page sends the lists that its form was given, and first needs a yes unless both are empty.
- **A valid request is accepted.** Logging, labelling, relabelling, proposing, withdrawing and rejecting each go through exactly when the rules allow, and save what was asked for.
- **An import does what its preview said.** It adds as many alarms and sets the same labels, and changes no time or reading. It adds no alarm within ten minutes of a hand-logged one, or at a time that another of that alert's alarms was imported with. Taking it back deletes exactly the alarms that it added and that are unlabelled or in its importer's name.
- **Two mistakes need a yes.** Those are logging an alarm within ten minutes of another, and changing the unit of an alert that has alarms.
- **No request can break the rules for saved data,** which src/state/rule_list.stet lists and the server also checks on every save. For example, only its logger changes a labelled alarm, only an alert's owner proposes, a threshold changes only by an adoption, and a closed proposal never changes.

The proofs take Stet's store, sign-in and page runtime on trust. They don't cover a call that panics or is refused for its size, or data that an earlier release saved. A lead's lists are compared only in `decisions.adopt`, so new code could get round that check.

The store checks on every save that an alert has one alarm for each time, one for each imported time and one open proposal, and that no two alerts in use share a name.

## What's only tested
`stet test --thorough --scripts` runs the tests, some of them in Chromium. These things are tested, and aren't proved.

- Everything that a screen shows or asks is only tested, including that every missed problem is drawn, and that a half-filled form comes back.
- So is reading a file, and which of its rows are added, matched, kept out, skipped or mistakes. That's compared with a model on generated files, which also check that importing a file again adds nothing.
- So are the order of the played-down problems, which nearby alarm is the nearest, which proposals are listed, and which names read alike.
- So is who may see what, and who may invite, disable and give out roles. Every route is tried as a visitor and as a disabled person.
- So is that correcting or deleting an alarm, and adding, editing, handing over or retiring an alert, do what was asked.
- The tests also try people acting at once, stale screens, lost replies, crashes and a failed disk, and run the largest alerts and files through the built server.

slow/full_server.mjs checks that a full server still takes a small rejection. It writes 2 GB, so run it by hand in an empty folder, with PROGRAM naming a build, and PORT and URL a free port.

## Limits
**What it doesn't do**
- It doesn't talk to your monitoring, so you have to set an adopted threshold there yourself.
- An owner can retire an alert and add it afresh at any threshold, without a lead. The new alert has none of the old one's history.
- A proposal doesn't point out an unlabelled alarm that has been deleted, or labelled as false.

**Size**
- An alert takes at most 10,000 alarms, counting unlabelled ones and deleted real problems. After that, retire it and add it afresh.
- A file can have 10,000 rows, skipped ones included, and 5 MB (5,000,000 bytes). One change saves at most 64 MiB, so a file that relabels thousands of much-edited real problems with long notes may be refused after its preview, and has to be split.
- The Logbook stops opening at about 270,000 alarms with 450-letter notes. It has the only link to Import, so you would then have to type the address /import.
- Proposals aren't limited, and each closed one keeps up to 50 MB in memory for good. A server that's out of memory may refuse to reject one. With the longest notes, a full server rejected one with 1,500 missed problems, but not one with 2,000.

**Files**
- The separator is guessed from the first line, so some files with semicolons are refused, such as one whose headings have a line break or many commas.
- Between semicolons, `1.200` is read as 1.2.
- Two notes that are each a lone `"` join their rows into one.
- A row that repeats an earlier row's alarm is skipped with no warning, even if it's `real`.
- A deleted alarm is added again by the next import of its file.

**Names and screens**
- A right-to-left name can draw a proposal's heading backwards, so that a raise looks like a cut.
- U+2800, U+202E and letters from another alphabet get a look-alike name past the check, for people and for alerts.
- When logging offers an unlabelled alarm to label, "Yes, log it" logs the form's note, and not the one in the offer's own box.

**Data that was saved before the releases of January 2027**
- A real problem that was deleted, relabelled or raised before traces were kept isn't shown as played down.
- An imported alarm that was moved before imported times were kept may be added again at its old time.
- An alert from before the limit may be over it. With some 16,000 of the longest notes, its proposals are too large to close until some alarms are deleted.

## Putting it online
Stet's pages are experimental. Run `stet release --verify --target x86_64-linux-gnu` and then `stet deploy docker`, which adds a Dockerfile and out/backup. Ship everything in out/, and give it these settings. `stet doc DEPLOY BACKUPS` has the rest.

- HOST=0.0.0.0 serves other machines, and PORT is 8080 by default. HOSTS lists the names that people call it by, separated by commas. The server refuses any other, apart from an address or a local name such as localhost.
- STET_BEHIND_PROXY=https says that a proxy in front of it handles TLS. With no proxy, set it to `none`, and passwords and cookies then travel unencrypted.
- DATA is the folder that it saves in, which has to be on a disk that lasts. After the first start, set DATA_THERE=1, so that it won't start empty if that disk is missing.
- ADMIN_EMAIL and ADMIN_PASSWORD add an admin, without whom nobody can get in. Use an address that's yours, since its mail can reset the password. If no admin can sign in, a new address adds another.
- SMTP is the mail relay's HOST:PORT, and SMTP_LOGIN is user:password@HOST if it needs a login. MAIL_FROM is the sender's address, and SITE_URL is where a mail's links lead.

Back up with `out/backup --from FOLDER --to NEW_FOLDER`, and never with cp. Do that before each upgrade, since an earlier release may refuse what a later one has saved.

## Reading the code
- share/replay.stet is the replay, which the page and the server both run.
- src/state.stet has the saved data, and src/state/ has a file for each job that's done with it. src/rules.stet says how it may change, and src/access.stet says who may do what.
- src/pager_file.stet reads a file, src/row_fate.stet decides each row, src/import_plan.stet adds those up, and src/imports.stet carries that out.
- site/src/ is the page, which starts in app.stet.
- src/helpers/ has all that the tests share.

The page uses Stet's own parts, apart from these.
- It leaves the uploads' queue, since it reads a file once and sends that same text to preview and to confirm.
- A question that follows a refusal leaves `dialog.confirm`, since the page takes a second save in one press for a failed one.
- The alarm form leaves `drafts.Autosave`, which would hold a half-filled alarm back once the time had moved on.
- The decision form leaves `calls.deciding_on`, which would stop an adoption for a problem that came and went.
- Alerts and owners are picked from a plain `<select>` and not the combobox, since a phone's own picker is quicker at 3 a.m.
- The chart is its own, since Stet has none.
