import test_tabs { css }
import time
import server/scenarios { TestClient }
import ../share/cases { Label, Note }
import ../share/readings { Reading }
import ./account { joined }
import ./alerts { add_alert }
import ./main { play }

with scenarios

// A scene starts on 2027-03-01, just after 09:00. This is 03:00 on a day in February.
pub fn february(day: Int) -> Moment {
  time.parse("2027-02-{day.zero_pad(2)}T03:00:00Z") else panic("February has no such day")
}

pub fn report_of(
  day: Int,
  peak: Reading,
  label: Label,
  woke: Bool = false,
  note: Note = "",
) -> Report {
  Report { fired_at: february(day), peak, label, woke_someone: woke, note }
}

// Returns the alarm's id.
pub fn log_alarm(
  engineer: TestClient,
  alert_id: Str,
  day: Int,
  peak: Reading,
  label: Label,
) -> Text {
  engineer.send(Server.alarms.log(alert_id, report_of(day, peak, label)))
}

test "an alarm's time has to be past, give or take a fast clock, and not ancient" {
  play(() => {
    ann = joined("ann")
    cpu = add_alert(ann)
    for (when, refusal) in [
      ("2027-03-01T09:04:00Z", ""),
      ("2027-03-01T09:10:00Z", "That time hasn't come yet."),
      ("2000-01-01T00:00:00Z", ""),
      ("1999-12-31T23:59:00Z", "That's too long ago. Check the year."),
    ] {
      fired_at = time.parse(when) else panic("that's a time")
      logging = Server.alarms.log(cpu, Report { ..report_of(1, 85, :real), fired_at })
      if refusal.is_empty() {
        _ = ann.send(logging)
      } else {
        expect ann.send(logging) fails e and e.message == refusal
      }
    }
  })
}

test "an alarm needs an alert, and a reading that could have fired it" {
  play(() => {
    ann = joined("ann")
    cpu = add_alert(ann)
    _ = log_alarm(ann, cpu, 1, 80, :needless)
    expect log_alarm(ann, cpu, 2, 79.999, :needless) fails e
      and e.message == "This alert has never fired below 80%. Check the reading."
    expect log_alarm(ann, "nothing", 2, 90, :needless) fails e and e.kind is :not_found
  })
}

test "two alerts can fire at once, but one alarm isn't logged twice" with test_tabs {
  play(() => {
    (ann, bo) = (joined("ann"), joined("bo"))
    (cpu, disk) = (add_alert(ann), add_alert(ann, "Disk"))
    _ = log_alarm(ann, cpu, 9, 85, :needless)

    tab = bo.open_tab("/log?alert={cpu}")
    expect tab.value("When it fired") == "2027-03-01T09:00" and tab.is_visible("It fires at 80%.")
    tab.type("When it fired", "2027-02-09T03:00")
    tab.type("Highest reading", "85")
    tab.click("No, a false alarm")
    tab.click("Log alarm")
    expect tab.texts(css(".field-error")) == ["ann has already logged an alarm at that time."]

    tab.type("Which alert fired?", "Disk")
    tab.click("Log alarm")
    expect tab.is_visible("The alarm is logged.")
    expect log_alarm(ann, disk, 9, 85, :real) fails e and e.message.starts_with("bo has already")
  })
}

test "an alarm isn't logged until the engineer says whether it was real" with test_tabs {
  play(() => {
    ann = joined("ann")
    tab = ann.open_tab("/log?alert={add_alert(ann)}")
    tab.type("Highest reading", "85")
    tab.click("Log alarm")
    expect tab.texts(css(".field-error")) == ["This is required."]
      and tab.value("Highest reading") == "85"
  })
}
