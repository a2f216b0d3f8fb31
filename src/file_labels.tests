// Taking labels from a file, for alarms that are there already.
import test_tabs { css }
import server/scenarios { wait }
import ../share/replay { list_has_changed }
import ./account
import ./helpers/accounts { signed_in }
import ./helpers/pager_files { as_exported, as_reviewed, before_review, cpu_file, reviewed }
import ./helpers/requests {
  adoption, confirmation, import_file, labelling, log_by_hand, race, skip_reasons,
}
import ./helpers/team { team }
import ./imports
import ./main { play }

with scenarios, test_tabs

test "the reviewed file sets its labels once, and moves no alarm" {
  play(() => {
    us = before_review()
    times = us.cases().map(it => (it.id, it.report.fired_at))
    _ = import_file(us.ann, reviewed)
    expect us.alarms() == as_reviewed
    expect us.cases()[..5].map(it => (it.id, it.report.fired_at)) == times

    expect skip_reasons(us.ann, reviewed).size == 6
    expect import_file(each(copy us.ann, copy us.bo), reviewed) fails e
      and e.message == "This file has nothing to add."
    expect us.bo.open_tab("/").texts(css("tbody tr > *"))[3..6] == ["3", "3", "0"]
  })
}

test "a first label takes a no for woke, but not a note of only spaces" {
  play(() => {
    us = before_review()
    _ = import_file(us.ann, cpu_file(["02T03:00Z,85,real,no,  "]))
    expect us.alarms()[1] == "02T03:00 85 real by ann: Backup, again"
  })
}

test "nobody's file changes a label that's in someone else's name, but the rest of it goes in" {
  play(() => {
    us = before_review()
    other = each(copy us.bo, copy us.lee, signed_in("admin"))
    theirs = other.send(Server.imports.preview(reviewed))
    expect theirs.kept_out.map(it => "{it.line}: {it.logged_by}") == ["4: ann"]
    expect skip_reasons(other, reviewed) == [
      "2: The alarm at that time already has that label.",
      "5: Its alert already has an alarm at that time.",
    ]
    expect other.send(Server.imports.preview(cpu_file(["04T03:00Z,88,false,,"]))).skipped
        .map(it => it.reason)
      == ["Only ann can relabel that alarm, which they logged as a real problem."]

    // Nor does it help to send Ann's preview.
    expect other.send(confirmation(us.ann, reviewed)) fails e and e.code == "changed_elsewhere"
    _ = import_file(other, reviewed)
    expect us.cases().size == 6 and us.alarms()[2] == "03T03:00 84 needless by ann"

    // The first labels are theirs now, though Ann imported those alarms.
    expect us.ann.send(Server.imports.preview(cpu_file(["02T03:00Z,85,real,,"]))).kept_out is [only]
      and only.logged_by == other.send(Server.account.my_name())
  })
}

test "a file relabels an alarm that its importer logged by hand, and that stays hand-logged" {
  play(() => {
    us = team()
    _ = us.bo.send(log_by_hand("10T03:00", us.cpu))
    _ = import_file(us.bo, cpu_file(["10T03:00Z,99,real,yes,Ignored", "10T03:05Z,85,real,,"]))
    expect us.alarms() == ["10T03:00 81 real by bo, relabelled"] and not us.cases()[0].is_imported
  })
}

test "a real problem that a file relabels is still shown, as played down" {
  play(() => {
    us = before_review()
    wait(1h)
    _ = import_file(us.ann, cpu_file(["04T03:00Z,88,false,,"]))
    tab = us.lee.open_tab("/proposals/{us.propose(90)}")
    expect tab.texts(css(".played-down .note, .played-down .present"))
      == ["Memory leak", "Now a false alarm at 88%. Last changed Mar 1, 2027, 10:00 AM."]
  })
}

test "a file's labels stop an adoption that didn't see them" {
  play(() => {
    us = before_review()
    id = us.propose(90)
    (tab, stale) = (us.lee.open_tab("/proposals/{id}"), adoption(us.lee, id))
    expect tab.texts(css(".outcome h2"))
      == ["2 false alarms saved", "1 real problem missed", "1 unlabelled alarm silenced"]

    _ = import_file(us.ann, reviewed)
    expect us.lee.send(stale) fails e and e.message == list_has_changed
    wait(5s)
    tab.click("Adopt 90%")
    tab.click("Adopt it anyway")
    expect tab.has_text(css("body"), list_has_changed)
    expect tab.texts(css(".outcome h2")) == ["3 false alarms saved", "2 real problems missed"]
  })
}

test "only the first row for an alarm counts, and only at that very time" {
  play(() => {
    us = before_review()
    second = "3: Line 2 has the same alert and time."
    unlabelled_first = cpu_file(["02T03:00Z,85,,,", "02T03:00Z,85,false,,"])
    expect skip_reasons(us.ann, unlabelled_first)
      == ["2: Its alert already has an alarm at that time.", second]
    expect import_file(us.ann, unlabelled_first) fails e
      and e.message == "This file has nothing to add."

    _ = import_file(us.ann, cpu_file(["02T03:00:01Z,86,false,,"]))
    expect us.alarms()[1..3] == [as_exported[1], "02T03:00 86 needless by ann"]

    both = cpu_file(["02T03:00Z,85,real,,", "02T03:00Z,85,false,,"])
    expect skip_reasons(us.ann, both) == [second]
    _ = import_file(us.ann, both)
    expect us.alarms()[1] == "02T03:00 85 real by ann, woke: Backup, again"
      and skip_reasons(us.ann, both).size == 2
  })
}

test "times that differ by less than a millisecond don't let a second import change a label" {
  play(() => {
    us = team()
    file = cpu_file(["02T03:00:00.0001Z,85,real,,", "02T03:00:00.000100001Z,86,false,,"])
    _ = import_file(us.ann, file)
    expect skip_reasons(us.ann, file).size == 2
  })
}

test "nothing is imported if other alarms would get the labels, even if the counts are the same" {
  play(() => {
    us = team()
    first = import_file(us.ann, cpu_file(["01T03:00Z,82,,,"]))
    confirming = confirmation(us.bo, cpu_file(["01T03:00Z,82,real,,", "02T03:00Z,85,real,,"]))
    _ = us.ann.send(Server.imports.take_back(first))
    _ = import_file(us.ann, cpu_file(["02T03:00Z,99,,,"]))
    expect us.bo.send(confirming) fails e and e.code == "changed_elsewhere"
  })
}

test "of two files and a press that label one alarm at once, exactly one goes in" {
  set_time_limit(2m)
  play(() => {
    us = before_review()
    replies = race([
      us.ann.new_call(confirmation(us.ann, reviewed)),
      us.bo.new_call(confirmation(us.bo, cpu_file(["02T03:00Z,85,real,,"]))),
      us.lee.new_call(labelling(us.alarm_at(85), :needless)),
    ])

    expect replies.count(reply => reply.status() == 200) == 1
    var expected = copy as_exported
    if replies[0].status() == 200 { expected = as_reviewed }
    if replies[1].status() == 200 { expected[1] = "02T03:00 85 real by bo, woke: Backup, again" }
    if replies[2].status() == 200 { expected[1] = "02T03:00 85 needless by lee" }
    expect us.alarms() == expected
  })
}

test "a file's labels and alarms are saved together or not at all, even if the server fails" {
  set_time_limit(2m)
  play(() => {
    us = before_review()
    (same_call, confirming) =
      (us.ann.with_header("idempotency-key", "k1"), confirmation(us.ann, reviewed))
    _ = simulate(() => same_call.post_call(confirming))
    expect us.alarms() == as_exported or us.alarms() == as_reviewed
    _ = same_call.send(confirming)
    expect us.alarms() == as_reviewed
  })
}
