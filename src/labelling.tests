// Giving an imported alarm its first label.
import calls { ExportCall }
import calls { Seen }
import test_tabs { css }
import server/scenarios { wait }
import ../share/cases { Answer, answers }
import ./alarms { case_seen_by, correct_alarm, delete_alarm, relabel_alarm }
import ./imports { crew, import_file }
import ./main { play }
import ./pager_file { march }
import ./proposals
import ./team { race }

with scenarios, test_tabs

pub fn labelling(id: Str, label: Answer) -> ExportCall<()> {
  Server.alarms.label(id, label, false, "")
}

test "whoever labels an alarm first becomes its logger, and the second is told who it was" {
  play(() => {
    us = crew()
    _ = import_file(us.ann, march)
    id = us.alarm_at(85)
    (tab, stale) = (us.bo.open_tab("/alarms/{id}"), us.lee.open_tab("/alarms/{id}"))
    expect tab.texts(css("main button")) == ["False alarm", "Real problem"]
    expect tab.is_visible("Mar 2, 2026, 3:00 AM, imported by ann")

    stale.set_network(:late_request(5s))
    stale.click("False alarm: this alarm")
    tab.click("Real problem: this alarm")
    expect tab.texts(css("dd")) == ["85%", "Real problem", "No", "Backup, again"]
    expect tab.is_visible("Mar 2, 2026, 3:00 AM, imported, and logged by bo")
    wait(10s)
    expect stale.has_text(css("body"), "bo has already labelled that alarm")

    (other, refusal) =
      (each(copy us.ann, copy us.lee), "Only the person who logged an alarm can change it.")
    expect relabel_alarm(other, id, :needless) fails e and e.message == refusal
    expect correct_alarm(other, id, it => { it.peak = 95 }) fails e and e.message == refusal
    expect delete_alarm(other, id) fails e and e.message == refusal

    tab.click("Relabel as a false alarm")
    expect tab.texts(css("dd"))[1] == "False alarm relabelled"
    tab.visit("/proposals/{us.ann.send(Server.proposals.propose(us.cpu, 90, ""))}")
    expect tab.texts(css(".played-down .peak, .played-down .about > span"))
      == ["85%", "bo imported"]
  })
}

test "the importer can delete an unlabelled alarm from its screen, but not correct it" {
  play(() => {
    us = crew()
    _ = import_file(us.ann, march)
    tab = us.ann.open_tab("/alarms/{us.alarm_at(85)}")
    expect tab.texts(css("main button")) == ["False alarm", "Real problem", "Delete"]
    tab.click("Delete")
    tab.click("Delete it")
    expect us.cases().map(it => "{it.report.peak}") == ["82", "84", "88", "90"]
  })
}

test "a label that came from the file, or from a form, can't be given again" {
  play(() => {
    us = crew()
    _ = import_file(us.ann, march)
    expect each(copy us.ann, copy us.bo).send(labelling(us.alarm_at(88), each(answers))) fails e
      and e.message.starts_with("ann has already labelled")
  })
}

test "of two people who label an alarm and its importer who deletes it, exactly one succeeds" {
  set_time_limit(2m)
  play(() => {
    us = crew()
    _ = import_file(us.ann, march)
    id = us.alarm_at(85)
    replies = race([
      us.bo.new_call(labelling(id, :real)),
      us.lee.new_call(labelling(id, :needless)),
      us.ann.new_call(Server.alarms.delete(Seen.of(case_seen_by(us.ann, id)))),
    ])

    expect replies.count(reply => reply.status() == 200) == 1
    winner = replies.find_where(reply => reply.status() == 200) else panic("one goes first")
    left = us.cases().filter(it => it.id == id).map(it => "{it.logged_by} {it.report.label.name}")
    expect left.join("") == ["bo real", "lee needless", ""][winner]
    expect winner == 2
      or replies[1 - winner].contains("{["bo", "lee"][winner]} has already labelled")
  })
}
