// Logging an alarm within ten minutes of another, which may be the same one.
import test_tabs { BrowserTab, css }
import server/scenarios { TestClient, wait }
import ../share/cases { Report }
import ../share/readings { Reading }
import ./alarms
import ./alerts
import ./helpers/accounts { joined }
import ./helpers/requests { add_alert, delete_alarm, import_file, labelling, log_by_hand, race }
import ./helpers/samples { february, report_of }
import ./helpers/tabs { about_to_label, log_by_form, messages }
import ./helpers/team { Team, team }
import ./main { play }

with scenarios, test_tabs

// What the page says about the other alarm, if it's asking.
fn question(tab: BrowserTab) -> List<Text> { tab.texts(css("dialog p")) }

// Who logged each alarm, newest first.
fn loggers(person: TestClient, alert_id: Str) -> List<Text> {
  person.send(Server.alerts.one(alert_id)).cases.map(case => case.logged_by)
}

test "an engineer is asked whether an alarm within ten minutes of another is a different one" {
  play(() => {
    Team { ann, bo, lee, cpu } = team()
    _ = log_by_form(bo, cpu, "2027-02-09T03:00")

    tab = log_by_form(ann, cpu, "2027-02-09T03:10", "86")
    expect question(tab) == ["bo has already logged one for Feb 9, 2027, 3:00 AM, at 85%."]
    tab.click("No, it's the same")
    expect loggers(ann, cpu) == ["bo"] and tab.count(css("dialog, .form-error")) == 0
    expect ["When it fired", "Highest reading", "What happened"].map(field => tab.value(field))
      == ["2027-02-09T03:10", "86", "DB down"]
    expect tab.is_checked("Yes, a real problem") and not tab.is_visible("The alarm is logged.")

    tab.type("When it fired", "2027-02-09T03:11")
    tab.click("Log alarm")
    expect tab.is_visible("The alarm is logged.") and loggers(ann, cpu) == ["ann", "bo"]

    lees_tab = log_by_form(lee, cpu, "2027-02-09T03:06", "87")
    expect question(lees_tab) == ["ann has already logged one for Feb 9, 2027, 3:11 AM, at 86%."]
    lees_tab.click("Yes, log it")
    expect lees_tab.is_visible("The alarm is logged.")
    expect loggers(ann, cpu) == ["ann", "lee", "bo"]
  })
}

// A real problem, some time from 03:00 on February 9.
fn report_at(offset: Duration, peak: Reading = 85) -> Report {
  Report { ..report_of(9, peak, :real), fired_at: february(9) + offset }
}

test "it asks exactly when an alarm is within ten minutes, about the nearest, or the earlier of two" {
  set_time_limit(2m)
  play(() => {
    (ann, bo) = (joined("ann"), joined("bo"))
    (cpu, disk) = (add_alert(ann), add_alert(ann, "Disk"))

    // Neither another alert's alarm nor a deleted one is asked about.
    _ = bo.send(Server.alarms.log(disk, report_at(1m)))
    delete_alarm(bo, bo.send(Server.alarms.log(cpu, report_at(-1m))))

    // They're logged latest first, and far enough apart that Bo isn't asked.
    (before, after) = (each(5m + 1s, 7m, 10m, 10m + 1ms), each(5m, 7m, 10m, 10m + 1ms))
    _ = bo.send(Server.alarms.log(cpu, report_at(after, 92)))
    _ = bo.send(Server.alarms.log(cpu, report_at(-before, 81)))

    tab = log_by_form(ann, cpu, "2027-02-09T03:00")
    if min(before, after) > 10m {
      expect question(tab).is_empty() and loggers(ann, cpu) == ["bo", "ann", "bo"]
    } else {
      expect question(tab) is [asked]
        and asked.ends_with(if before <= after { "81%." } else { "92%." })
      expect loggers(ann, cpu) == ["bo", "bo"]
    }
  })
}

test "an alarm that would be refused anyway is refused with no question" {
  play(() => {
    ann = joined("ann")
    cpu = add_alert(ann)
    _ = ann.send(Server.alarms.log(cpu, report_at(0s)))
    for (time, peak, refusal) in [
      ("03:00", "85", "ann has already logged an alarm at that time."),
      ("03:01", "8.5", "This alert has never fired below 80%. Check the reading."),
    ] {
      tab = log_by_form(ann, cpu, "2027-02-09T{time}", peak)
      expect question(tab).is_empty() and tab.texts(css(".field-error")) == [refusal]
    }
  })
}

test "a nearer alarm that's logged behind the question is asked about too" {
  play(() => {
    (ann, bo, cy) = (joined("ann"), joined("bo"), joined("cy"))
    cpu = add_alert(ann)
    _ = bo.send(Server.alarms.log(cpu, report_at(-10m)))
    tab = log_by_form(ann, cpu, "2027-02-09T03:00")
    _ = cy.send(Server.alarms.log(cpu, report_at(1m, 86)))
    tab.click("Yes, log it")
    expect question(tab) == ["cy has already logged one for Feb 9, 2027, 3:01 AM, at 86%."]

    wait(1s)
    tab.set_network(each(:ok, :lost_reply(1)))
    tab.click("Yes, log it")
    wait(45s)
    expect tab.address() == "/alarms" and loggers(ann, cpu) == ["cy", "ann", "bo"]
  })
}

test "after Escape, another alert gets a question of its own, and the yes logs it there" {
  play(() => {
    us = team()
    disk = add_alert(us.ann, "Disk")
    _ = (us.ann.send(log_by_hand("01T03:00", us.cpu)), us.ann.send(log_by_hand("01T03:01", disk)))
    tab = log_by_form(us.bo, us.cpu, "2026-03-01T03:03")
    expect question(tab) == ["ann has already logged one for Mar 1, 2026, 3:00 AM, at 81%."]
    tab.press("escape")
    expect question(tab).is_empty() and loggers(us.ann, us.cpu) == ["ann"]
    expect tab.value("What happened") == "DB down"

    tab.type("Which alert fired?", "Disk")
    tab.click("Log alarm")
    expect question(tab) == ["ann has already logged one for Mar 1, 2026, 3:01 AM, at 81%."]
    tab.click("Yes, log it")
    expect loggers(us.ann, disk) == ["bo", "ann"] and loggers(us.ann, us.cpu) == ["ann"]
    expect messages(tab) == ["The alarm is logged."]
  })
}

test "of two people who log a minute apart at once, only one gets through unasked" {
  set_time_limit(2m)
  play(() => {
    (ann, bo) = (joined("ann"), joined("bo"))
    cpu = add_alert(ann)
    replies = race([
      ann.new_call(Server.alarms.log(cpu, report_at(0s))),
      bo.new_call(Server.alarms.log(cpu, report_at(1m))),
    ])

    (winner, loser) = if replies[0].status() == 200 { ("ann", 1) } else { ("bo", 0) }
    expect loggers(ann, cpu) == [winner] and replies[loser].contains("within ten minutes")
  })
}

// ## Beside imported alarms

// Bo logs an alarm by hand for 03:00, and Ann imports three that are near it.
fn beside_imports() -> Team {
  us = team()
  _ = us.bo.send(Server.alarms.log(us.cpu, report_at(0s, 81)))
  _ = import_file(us.ann, """
    alert,fired_at,peak,woke,note
    CPU,2027-02-09T02:50:00Z,82,,
    CPU,2027-02-09T03:10:01Z,83,,
    CPU,2027-02-09T03:12:00Z,84,yes,From the pager
    """)
  us
}

test "logging that's questioned or refused because of an unlabelled alarm offers to label it" {
  play(() => {
    us = beside_imports()
    expect us.alarms() == [
      "09T03:00 81 real by bo",
      "09T03:10 83 unlabelled by ann",
      "09T03:12 84 unlabelled by ann, woke: From the pager",
    ]

    time = each("03:15", "03:12")
    tab = log_by_form(us.bo, us.cpu, "2027-02-09T{time}")
    expect question(tab) is [asked]
      and asked.starts_with("ann imported one for Feb 9, 2027, 3:12 AM, at 84%")
    expect tab.is_visible("Is this a different alarm?") == (time == "03:15")
    expect tab.is_visible("Yes, log it") == (time == "03:15")
    expect tab.is_visible("Your note would replace this one: From the pager")

    tab.click("Real problem: that alarm")
    expect tab.is_visible("The alarm is labelled.") and tab.address() == "/alarms"
    expect us.alarms() == [
      "09T03:00 81 real by bo",
      "09T03:10 83 unlabelled by ann",
      "09T03:12 84 real by bo, woke: DB down",
    ]

    // What they typed isn't waiting in the form for their next alarm.
    tab.click("Log an alarm")
    expect tab.value("What happened") == ""
  })
}

test "the offer can be turned down, to go back to the form or to log a different alarm" {
  play(() => {
    us = beside_imports()
    tab = log_by_form(us.bo, us.cpu, "2027-02-09T03:15")
    tab.click("Cancel")
    expect us.cases().size == 3 and tab.value("What happened") == "DB down"

    tab.click("Log alarm")
    _ = import_file(us.lee, "alert,fired_at,peak\nCPU,2027-02-09T03:16Z,86")
    tab.click("Yes, log it")
    expect question(tab) is [asked]
      and asked.starts_with("lee imported one for Feb 9, 2027, 3:16 AM")
    wait(1s)
    tab.click("Yes, log it")
    expect tab.is_visible("The alarm is logged.")
    expect us.alarms()[2..] == [
      "09T03:12 84 unlabelled by ann, woke: From the pager",
      "09T03:15 85 real by bo: DB down",
      "09T03:16 86 unlabelled by lee",
    ]
  })
}

test "the offer's yes logs the form's note, and not the one in its own box" {
  play(() => {
    us = team()
    tab = about_to_label(us, :offer)
    tab.type("What happened: that alarm", "Second thoughts")
    tab.click("Yes, log it")
    expect us.alarms() == ["01T03:00 85 unlabelled by ann", "01T03:03 85 real by bo: DB down"]
  })
}

test "an alarm that's labelled behind the offer isn't labelled again, or offered again" {
  play(() => {
    us = beside_imports()
    tab = log_by_form(us.bo, us.cpu, "2027-02-09T03:12")
    us.lee.send(labelling(us.alarm_at(84), :needless))
    tab.click("Real problem: that alarm")
    expect tab.has_text(css("body"), "lee has already labelled")
    tab.click("Cancel")
    tab.click("Log alarm")
    expect tab.texts(css(".field-error")) == ["lee has already logged an alarm at that time."]
    expect us.alarms()[2..] == ["09T03:12 84 needless by lee"]
  })
}
