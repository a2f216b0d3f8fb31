// Taking labels from a file, for alarms that are there already.
import test_tabs { css }
import server/scenarios { wait }
import ../share/cases { Case }
import ../share/replay { list_has_changed }
import ./account
import ./helpers/accounts { signed_in }
import ./helpers/requests { adoption, confirmation, import_file, labelling, log_by_hand, race }
import ./helpers/team { Team, team }
import ./main { play }
import ./imports

with scenarios, test_tabs

const exported = """
  alert,fired_at,peak,label,woke,note
  CPU,2026-03-01T03:00:00Z,82,false,yes,
  CPU,2026-03-02T03:00:00Z,85,,yes,"Backup, again"
  CPU,2026-03-03T03:00:00Z,84,false,no,
  CPU,2026-03-04T03:00:00Z,88,real,yes,Memory leak
  CPU,2026-03-05T03:00:00Z,90,,,
  """

pub const reviewed = """
  alert,fired_at,peak,label,woke,note
  CPU,2026-03-01T03:00:00Z,82,false,yes,
  cpu,2026-03-02T04:00:00+01:00,85,false,,
  CPU,2026-03-03T03:00:00Z,84,real,yes,Disk full
  CPU,2026-03-04T03:00:00Z,88,,,
  CPU,2026-03-05T03:00:00Z,91,real,yes,Bad deploy
  CPU,2026-03-07T03:00:00Z,83,false,,
  """

// The team, once Ann has imported the pager's export.
pub fn before_review() -> Team {
  us = team()
  _ = import_file(us.ann, exported)
  us
}

// All that each alarm says but its time, oldest first.
pub fn alarms_of(us: Team) -> List<Text> { us.cases().map(described) }

fn described(case: Case) -> Text {
  report = case.report
  var text = "{report.peak} {report.label.name} by {case.logged_by}"
  if case.was_relabelled { text.add(", relabelled") }
  if report.woke_someone { text.add(", woke") }
  if report.note != "" { text.add(": {report.note}") }
  text
}

pub const as_exported: List<Text> = [
  "82 needless by ann, woke",
  "85 unlabelled by ann, woke: Backup, again",
  "84 needless by ann",
  "88 real by ann, woke: Memory leak",
  "90 unlabelled by ann",
]

pub const as_reviewed: List<Text> = [
  "82 needless by ann, woke",
  "85 needless by ann, woke: Backup, again",
  "84 real by ann, relabelled",
  "88 real by ann, woke: Memory leak",
  "90 real by ann, woke: Bad deploy",
  "83 needless by ann",
]

// A file of CPU's rows. Each starts with a time in March 2026, and goes on as the header does.
fn file_of(rows: [Str]) -> Text {
  "alert,fired_at,peak,label,woke,note" + rows.map(row => "\nCPU,2026-03-{row}").join("")
}

pub fn skipped(us: Team, file: Str) -> List<Text> {
  us.ann.send(Server.imports.preview(file)).skipped.map(it => "{it.line}: {it.reason}")
}

test "the reviewed file sets its labels once, and moves no alarm" {
  play(() => {
    us = before_review()
    times = us.cases().map(it => (it.id, it.report.fired_at))
    _ = import_file(us.ann, reviewed)
    expect alarms_of(us) == as_reviewed
    expect us.cases()[..5].map(it => (it.id, it.report.fired_at)) == times

    expect skipped(us, reviewed).size == 6
    expect import_file(each(copy us.ann, copy us.bo), reviewed) fails e
      and e.message == "This file has nothing to add."
    expect us.bo.open_tab("/").texts(css("tbody tr > *"))[3..6] == ["3", "3", "0"]
  })
}

test "a first label takes a no for woke, but not a note of only spaces" {
  play(() => {
    us = before_review()
    _ = import_file(us.ann, file_of(["02T03:00Z,85,real,no,  "]))
    expect alarms_of(us)[1] == "85 real by ann: Backup, again"
  })
}

test "nobody's file changes a label that's in someone else's name, but the rest of it goes in" {
  play(() => {
    us = before_review()
    other = each(copy us.bo, copy us.lee, signed_in("admin"))
    theirs = other.send(Server.imports.preview(reviewed))
    expect theirs.kept_out.map(it => "{it.line}: {it.logged_by}") == ["4: ann"]
    expect theirs.skipped.map(it => "{it.line}: {it.reason}") == [
      "2: The alarm at that time already has that label.",
      "5: Its alert already has an alarm at that time.",
    ]
    expect other.send(Server.imports.preview(file_of(["04T03:00Z,88,false,,"]))).skipped
        .map(it => it.reason)
      == ["Only ann can relabel that alarm, which they logged as a real problem."]

    // Nor does it help to send Ann's preview.
    expect other.send(confirmation(us.ann, reviewed)) fails e and e.code == "changed_elsewhere"
    _ = import_file(other, reviewed)
    expect us.cases().size == 6 and alarms_of(us)[2] == "84 needless by ann"

    // The first labels are theirs now, though Ann imported those alarms.
    expect us.ann.send(Server.imports.preview(file_of(["02T03:00Z,85,real,,"]))).kept_out is [only]
      and only.logged_by == other.send(Server.account.my_name())
  })
}

test "a file relabels an alarm that its importer logged by hand, and that stays hand-logged" {
  play(() => {
    us = team()
    _ = us.bo.send(log_by_hand("10T03:00", us.cpu))
    _ = import_file(us.bo, file_of(["10T03:00Z,99,real,yes,Ignored", "10T03:05Z,85,real,,"]))
    expect alarms_of(us) == ["81 real by bo, relabelled"] and not us.cases()[0].is_imported
  })
}

test "a real problem that a file relabels is still shown, as played down" {
  play(() => {
    us = before_review()
    wait(1h)
    _ = import_file(us.ann, file_of(["04T03:00Z,88,false,,"]))
    tab = us.lee.open_tab("/proposals/{us.propose(90)}")
    expect tab.texts(css(".played-down .note, .played-down .present"))
      == ["Memory leak", "Now a false alarm at 88%. Last changed Mar 1, 2027, 10:00 AM."]
  })
}

test "a file's labels stop an adoption that didn't see them" {
  play(() => {
    us = before_review()
    id = us.propose(90)
    (tab, stale) = (us.lee.open_tab("/proposals/{id}"), adoption(us.lee, id))
    expect tab.texts(css(".outcome h2"))
      == ["2 false alarms saved", "1 real problem missed", "1 unlabelled alarm silenced"]

    _ = import_file(us.ann, reviewed)
    expect us.lee.send(stale) fails e and e.message == list_has_changed
    wait(5s)
    tab.click("Adopt 90%")
    tab.click("Adopt it anyway")
    expect tab.has_text(css("body"), list_has_changed)
    expect tab.texts(css(".outcome h2")) == ["3 false alarms saved", "2 real problems missed"]
  })
}

test "only the first row for an alarm counts, and only at that very time" {
  play(() => {
    us = before_review()
    second = "3: Line 2 has the same alert and time."
    unlabelled_first = file_of(["02T03:00Z,85,,,", "02T03:00Z,85,false,,"])
    expect skipped(us, unlabelled_first)
      == ["2: Its alert already has an alarm at that time.", second]
    expect import_file(us.ann, unlabelled_first) fails e
      and e.message == "This file has nothing to add."

    _ = import_file(us.ann, file_of(["02T03:00:01Z,86,false,,"]))
    expect alarms_of(us)[1..3] == [as_exported[1], "86 needless by ann"]

    both = file_of(["02T03:00Z,85,real,,", "02T03:00Z,85,false,,"])
    expect skipped(us, both) == [second]
    _ = import_file(us.ann, both)
    expect alarms_of(us)[1] == "85 real by ann, woke: Backup, again" and skipped(us, both).size == 2
  })
}

test "times that differ by less than a millisecond don't let a second import change a label" {
  play(() => {
    us = team()
    file = file_of(["02T03:00:00.0001Z,85,real,,", "02T03:00:00.000100001Z,86,false,,"])
    _ = import_file(us.ann, file)
    expect skipped(us, file).size == 2
  })
}

test "nothing is imported if other alarms would get the labels, even if the counts are the same" {
  play(() => {
    us = team()
    first = import_file(us.ann, file_of(["01T03:00Z,82,,,"]))
    confirming = confirmation(us.bo, file_of(["01T03:00Z,82,real,,", "02T03:00Z,85,real,,"]))
    _ = us.ann.send(Server.imports.take_back(first))
    _ = import_file(us.ann, file_of(["02T03:00Z,99,,,"]))
    expect us.bo.send(confirming) fails e and e.code == "changed_elsewhere"
  })
}

test "of two files and a press that label one alarm at once, exactly one goes in" {
  set_time_limit(2m)
  play(() => {
    us = before_review()
    replies = race([
      us.ann.new_call(confirmation(us.ann, reviewed)),
      us.bo.new_call(confirmation(us.bo, file_of(["02T03:00Z,85,real,,"]))),
      us.lee.new_call(labelling(us.alarm_at(85), :needless)),
    ])

    expect replies.count(reply => reply.status() == 200) == 1
    var expected = copy as_exported
    if replies[0].status() == 200 { expected = as_reviewed }
    if replies[1].status() == 200 { expected[1] = "85 real by bo, woke: Backup, again" }
    if replies[2].status() == 200 { expected[1] = "85 needless by lee" }
    expect alarms_of(us) == expected
  })
}

test "a file's labels and alarms are saved together or not at all, even if the server fails" {
  set_time_limit(2m)
  play(() => {
    us = before_review()
    (same_call, confirming) =
      (us.ann.with_header("idempotency-key", "k1"), confirmation(us.ann, reviewed))
    _ = simulate(() => same_call.post_call(confirming))
    expect alarms_of(us) == as_exported or alarms_of(us) == as_reviewed
    _ = same_call.send(confirming)
    expect alarms_of(us) == as_reviewed
  })
}
