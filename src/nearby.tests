// Logging an alarm within ten minutes of another, which may be the same one.
import test_tabs { BrowserTab, css }
import server/scenarios { TestClient, wait }
import ./account { joined }
import ./alerts { add_alert }
import ./main { play }
import ./people { invited }

with scenarios, test_tabs

// Fills in the form for a time on February 9, and sends it.
fn log_by_form(engineer: TestClient, alert_id: Str, time: Str, peak: Str) -> BrowserTab {
  tab = engineer.open_tab("/log?alert={alert_id}")
  tab.type("When it fired", "2027-02-09T{time}")
  tab.type("Highest reading", peak)
  tab.click("Yes, a real problem")
  tab.type("What happened", "A slow leak")
  tab.click("Log alarm")
  tab
}

// What the page says about the other alarm, if it's asking.
fn question(tab: BrowserTab) -> List<Text> { tab.texts(css("dialog p")) }

// Who logged each alarm, newest first.
fn loggers(person: TestClient, alert_id: Str) -> List<Text> {
  person.send(Server.alerts.one(alert_id)).cases.map(case => case.logged_by)
}

test "an engineer is asked whether an alarm within ten minutes of another is a different one" {
  play(() => {
    (ann, bo, (lee, _)) = (joined("ann"), joined("bo"), invited("lee", :lead))
    cpu = add_alert(ann)
    _ = log_by_form(bo, cpu, "03:00", "85")

    tab = log_by_form(ann, cpu, "03:10", "86")
    expect question(tab) == ["bo has already logged one for Feb 9, 2027, 3:00 AM, at 85%."]
    tab.click("No, it's the same")
    expect loggers(ann, cpu) == ["bo"] and tab.count(css("dialog, .form-error")) == 0
    expect ["When it fired", "Highest reading", "What happened"].map(field => tab.value(field))
      == ["2027-02-09T03:10", "86", "A slow leak"]
    expect tab.is_checked("Yes, a real problem") and not tab.is_visible("The alarm is logged.")

    tab.type("When it fired", "2027-02-09T03:11")
    tab.click("Log alarm")
    expect tab.is_visible("The alarm is logged.") and loggers(ann, cpu) == ["ann", "bo"]

    lees_tab = log_by_form(lee, cpu, "03:06", "87")
    expect question(lees_tab) == ["ann has already logged one for Feb 9, 2027, 3:11 AM, at 86%."]
    lees_tab.click("Yes, log it")
    expect lees_tab.is_visible("The alarm is logged.")
    expect loggers(ann, cpu) == ["ann", "lee", "bo"]
  })
}
