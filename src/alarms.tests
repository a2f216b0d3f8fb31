import test_tabs { css }
import time
import server/scenarios
import ../share/cases
import ./alerts
import ./helpers/accounts { invited, joined, signed_in }
import ./helpers/requests { add_alert, case_seen_by, correct_alarm, log_alarm, race, relabel_alarm }
import ./helpers/samples { report_of, scene_start }
import ./helpers/tabs { fill_in_alarm }
import ./main { play }

with scenarios

test "an alarm's time has to be past, give or take a fast clock, and not ancient" {
  play(() => {
    ann = joined("ann")
    cpu = add_alert(ann)
    for (when, refusal) in [
      ("2027-03-01T09:04:00Z", ""),
      ("2027-03-01T09:10:00Z", "That time hasn't come yet."),
      ("2000-01-01T00:00:00Z", ""),
      ("1999-12-31T23:59:00Z", "That's too long ago. Check the year."),
    ] {
      fired_at = time.parse(when) else panic("that's a time")
      logging = Server.alarms.log(cpu, Report { ..report_of(1, 85, :real), fired_at })
      if refusal.is_empty() {
        _ = ann.send(logging)
      } else {
        expect ann.send(logging) fails e and e.message == refusal
      }
    }
  })
}

test "an alarm needs an alert, and a reading that could have fired it" {
  play(() => {
    ann = joined("ann")
    cpu = add_alert(ann)
    _ = log_alarm(ann, cpu, 1, 80, :needless)
    expect log_alarm(ann, cpu, 2, 79.999, :needless) fails e
      and e.message == "This alert has never fired below 80%. Check the reading."
    expect log_alarm(ann, "nothing", 2, 90, :needless) fails e and e.kind is :not_found
  })
}

test "two alerts can fire at once, but one alarm isn't logged twice" with test_tabs {
  play(() => {
    (ann, bo) = (joined("ann"), joined("bo"))
    (cpu, disk) = (add_alert(ann), add_alert(ann, "Disk"))
    _ = log_alarm(ann, cpu, 9, 85, :needless)

    tab = bo.open_tab("/log?alert={cpu}")
    expect tab.value("When it fired") == "2027-03-01T09:00" and tab.is_visible("It fires at 80%.")
    tab.type("When it fired", "2027-02-09T03:00")
    tab.type("Highest reading", "85")
    tab.click("No, a false alarm")
    tab.click("Log alarm")
    expect tab.texts(css(".field-error")) == ["ann has already logged an alarm at that time."]

    tab.type("Which alert fired?", "Disk")
    tab.click("Log alarm")
    expect tab.is_visible("The alarm is logged.")
    expect log_alarm(ann, disk, 9, 85, :real) fails e and e.message.starts_with("bo has already")
  })
}

test "of two people who log the same alarm at once, one is told that the other has" {
  set_time_limit(2m)
  play(() => {
    (ann, bo) = (joined("ann"), joined("bo"))
    cpu = add_alert(ann)
    logging = Server.alarms.log(cpu, report_of(9, 85, :real))
    replies = race([ann.new_call(logging), bo.new_call(logging)])
    (winner, loser) = if replies[0].status() == 200 { ("ann", 1) } else { ("bo", 0) }
    expect replies[loser].contains("{winner} has already logged an alarm at that time.")
    expect ann.send(Server.alerts.one(cpu)).cases.map(case => case.logged_by) == [winner]
  })
}

test "an alarm isn't logged until the engineer says whether it was real" with test_tabs {
  play(() => {
    ann = joined("ann")
    tab = ann.open_tab("/log?alert={add_alert(ann)}")
    tab.type("Highest reading", "85")
    tab.click("Log alarm")
    expect tab.texts(css(".field-error")) == ["This is required."]
      and tab.value("Highest reading") == "85"
  })
}

test "an alarm can't be logged without a label, or have its label taken off" {
  play(() => {
    ann = joined("ann")
    (cpu, refusal) = (add_alert(ann), "Say whether anything really needed doing.")
    id = log_alarm(ann, cpu, 9, 85, :real)
    expect log_alarm(ann, cpu, 10, 85, :unlabelled) fails e and e.message == refusal
    expect correct_alarm(ann, id, it => { it.label = :unlabelled }) fails e and e.message == refusal
  })
}

test "pressing Log an alarm in the top bar, in place of Log alarm, doesn't empty the form"
    with test_tabs {
  play(() => {
    ann = joined("ann")
    tab = ann.open_tab("/alerts/{add_alert(ann)}")
    tab.click("Log an alarm for it")
    fill_in_alarm(tab)
    tab.click(css("header a.primary"))
    expect tab.value("What happened") == "DB down"

    tab.click("Log alarm")
    expect tab.texts(css("tbody tr > *"))
      == ["Mar 1, 2027, 9:00 AM", "CPU", "85%", "Real problem", "DB down", "ann"]
  })
}

test "whoever logged an alarm relabels, corrects and deletes it" with test_tabs {
  play(() => {
    ann = joined("ann")
    _ = log_alarm(ann, add_alert(ann), 9, 85, :needless)
    tab = ann.open_tab("/alarms")
    tab.click("Feb 9, 2027, 3:00 AM")
    expect tab.texts(css("dd")) == ["85%", "False alarm", "No"]

    tab.click("Correct")
    tab.type("Highest reading", "95.25")
    tab.click("It woke someone up")
    tab.type("What happened", "A slow leak")
    tab.click("Save")
    expect tab.texts(css("dd")) == ["95.25%", "False alarm", "Yes", "A slow leak"]

    tab.click("Relabel as a real problem")
    expect tab.texts(css("dd"))[1] == "Real problem relabelled"
    tab.click("Relabel as a false alarm")
    expect tab.texts(css("dd"))[1] == "False alarm relabelled"

    tab.click("Delete")
    tab.click("Delete it")
    expect tab.is_visible("No alarms have been logged yet.")
  })
}

test "nobody else can change an alarm: not the alert's owner, a lead or an admin" with test_tabs {
  play(() => {
    (owner, bo) = (joined("ann"), joined("bo"))
    id = log_alarm(bo, add_alert(owner), 9, 85, :real)
    case = case_seen_by(bo, id)
    for other in [owner, invited("lee", :lead).0, signed_in("admin")] {
      tab = other.open_tab("/alarms/{id}")
      expect tab.is_visible("Only bo, who logged this alarm, can relabel it.")
      expect tab.count(css("main button")) == 0

      refusal = "Only the person who logged an alarm can change it."
      change = Edit.of(case.report, report_of(9, 99, :real))
      expect relabel_alarm(other, id, :needless) fails e and e.message == refusal
      expect other.send(Server.alarms.correct(id, change)) fails e and e.message == refusal
      expect other.send(Server.alarms.delete(Seen.of(case))) fails e and e.message == refusal
    }

    expect case_seen_by(bo, id) == case
  })
}

test "a correction is checked as a new alarm is, and a new label in it is marked" {
  play(() => {
    ann = joined("ann")
    cpu = add_alert(ann)
    (id, _) = (log_alarm(ann, cpu, 9, 85, :real), log_alarm(ann, cpu, 10, 85, :real))
    was = report_of(9, 85, :real)
    for slip in [
      report_of(10, 85, :real),
      report_of(9, 8.5, :real),
      Report { ..was, fired_at: scene_start() + 42h },
    ] {
      expect ann.send(Server.alarms.correct(id, Edit.of(was, slip))) fails e and e.kind is :invalid
    }

    _ = ann.send(Server.alarms.correct(id, Edit.of(was, report_of(9, 85, :needless))))
    expect case_seen_by(ann, id).was_relabelled
  })
}

test "a screen that's out of date can't undo a change to an alarm" {
  play(() => {
    ann = joined("ann")
    id = log_alarm(ann, add_alert(ann), 9, 85, :needless)
    stale = case_seen_by(ann, id)
    relabel_alarm(ann, id, :real)

    change = Edit.of(stale.report, report_of(9, 86, :needless))
    expect ann.send(Server.alarms.correct(id, change)) fails e and e.code == "changed_elsewhere"
    expect ann.send(Server.alarms.relabel(Seen.of(stale), :needless)) fails e
      and e.code == "changed_elsewhere"
    expect ann.send(Server.alarms.delete(Seen.of(stale))) fails e and e.code == "changed_elsewhere"
  })
}
