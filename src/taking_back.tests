// Taking an import back.
import calls { Seen }
import test_tabs { css }
import server/scenarios { wait }
import ./alerts
import ./helpers/accounts { signed_in }
import ./helpers/pager_files { as_reviewed, before_review, cpu_file, march, reviewed }
import ./helpers/requests {
  alert_seen_by, correct_alarm, delete_alarm, import_file, labelling, log_by_hand, race,
  relabel_alarm,
}
import ./helpers/team { team }
import ./imports
import ./main { play }

with scenarios, test_tabs

test "only its importer sees an import or takes it back, and what others labelled stays" {
  play(() => {
    us = team()
    id = import_file(us.ann, march)
    us.bo.send(labelling(us.alarm_at(85), :needless))
    for other in [copy us.bo, copy us.lee, signed_in("admin")] {
      expect other.open_tab("/import").count(css(".own-imports")) == 0
      expect other.send(Server.imports.take_back(id)) fails e and e.kind is :not_found
    }

    tab = us.ann.open_tab("/import")
    expect tab.texts(css("tbody tr > *"))
      == ["Mar 1, 2027, 9:00 AM", "pager.csv", "5", "1", "0", "Take back"]
    tab.click("Take back pager.csv")
    expect tab.has_text(css("dialog"), "This deletes 4 alarms")
    tab.click("Cancel")
    expect us.cases().size == 5

    tab.click("Take back pager.csv")
    tab.click("Take it back")
    expect tab.is_visible("Deleted 4 alarms.") and tab.is_visible("Taken back")
    expect us.cases().map(it => "{it.report.peak} {it.logged_by} {it.is_imported}")
      == ["85 bo true"]

    tab.visit("/proposals/{us.propose(90)}")
    expect tab.texts(css(".outcome h2")) == ["1 false alarm saved", "0 real problems missed"]
    expect tab.texts(css(".played-down .peak, .played-down .note, .played-down strong:not(.peak)"))
      == ["88%", "Memory leak", "Now deleted."]
  })
}

test "it's just as deleting each alarm would be, and leaves the importer's other alarms alone" {
  play(() => {
    us = team()
    id = import_file(us.ann, march)
    _ = (
      import_file(us.ann, cpu_file(["10T03:00Z,83"])),
      us.ann.send(log_by_hand("11T03:00", us.cpu)),
    )
    us.ann.send(labelling(us.alarm_at(85), :real))
    relabel_alarm(us.ann, us.alarm_at(88), :needless)
    correct_alarm(us.ann, us.alarm_at(82), it => { it.note = "Corrected" })
    delete_alarm(us.ann, us.alarm_at(84))

    wait(1h)
    if each(false, true) {
      expect us.ann.send(Server.imports.take_back(id)) == 4
    } else {
      for case in us.cases()[..4] { delete_alarm(us.ann, case.id) }
    }

    expect us.cases().map(it => "{it.report.peak}") == ["83", "81"]
    tab = us.ann.open_tab("/proposals/{us.propose(95)}")
    deleted = "Now deleted. Last changed Mar 1, 2027, 10:00 AM."
    expect tab.texts(css(".played-down .peak, .played-down .present"))
      == ["88%", deleted, "85%", deleted]
  })
}

test "a file that was taken back can be imported again, and taken back from a retired alert" {
  play(() => {
    us = team()
    first = import_file(us.bo, march)
    expect us.bo.send(Server.imports.take_back(first)) == 5
    second = import_file(us.bo, march)
    expect us.bo.send(Server.imports.take_back(first)) == 0 and us.cases().size == 5

    us.ann.send(Server.alerts.set_retired(alert_seen_by(us.ann, us.cpu), true))
    expect us.bo.send(Server.imports.take_back(second)) == 5 and us.cases().is_empty()
  })
}

test "it deletes only the alarms that the import added, and undoes none of its labels" {
  play(() => {
    us = before_review()
    _ = us.ann.send(
      Server.imports.confirm(
        Seen.of(us.ann.send(Server.imports.preview(reviewed))),
        "reviewed.csv",
        reviewed,
      )
    )
    tab = us.ann.open_tab("/import")
    expect tab.texts(css("tbody tr > :nth-child(n+2):nth-child(-n+5)"))
      == ["reviewed.csv", "1", "0", "3", "pager.csv", "5", "0", "0"]
    tab.click("Take back reviewed.csv")
    expect tab.has_text(
      css("dialog"),
      "This deletes 1 alarm from reviewed.csv: only those that it added",
    ) and tab.has_text(css("dialog"), "It undoes no label")
    tab.click("Take it back")
    expect us.alarms() == as_reviewed[..5]
  })
}

test "a label that races a taking back either keeps its alarm or is refused" {
  set_time_limit(2m)
  play(() => {
    us = team()
    id = import_file(us.ann, march)
    replies = race([
      us.ann.new_call(Server.imports.take_back(id)),
      us.bo.new_call(labelling(us.alarm_at(85), :real)),
    ])

    was_labelled = replies[1].status() == 200
    expect replies[0].status() == 200 and (was_labelled or replies[1].contains("no such alarm"))
    expect us.cases().map(it => it.logged_by).join(",") == if was_labelled { "bo" } else { "" }
  })
}
