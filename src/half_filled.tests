// Coming back to an alarm that's half filled in.
import test_tabs { BrowserTab, css }
import server/scenarios { wait }
import ../share/cases { Report }
import ./alarms { february, report_of }
import ./imports { Crew, crew }
import ./main { play }

with scenarios, test_tabs

// Bo opens the form at 09:00, and fills in all but the time.
fn half_filled(us: Crew) -> BrowserTab {
  tab = us.bo.open_tab("/log")
  tab.type("Which alert fired?", "CPU")
  tab.type("Highest reading", "85")
  tab.click("Yes, a real problem")
  tab.click("It woke someone up")
  tab.type("What happened", "DB down")
  tab
}

// The Moment of 09:00 on the day that a scene starts.
fn nine() -> Moment { february(28) + 30h }

// He leaves for the Logbook or stays, and is back after `meanwhile` and twelve minutes.
fn come_back(tab: BrowserTab, meanwhile: fn()) {
  has_left = each(true, false)
  if has_left { tab.click("Logbook") }
  meanwhile()
  wait(12m)
  if has_left { tab.back() } else { tab.reload() }
}

test "a form that comes back has the time that was shown, so the same alarm isn't logged twice" {
  play(() => {
    us = crew()
    tab = half_filled(us)
    come_back(tab, () => {
      _ = us.ann.send(Server.alarms.log(us.cpu, Report {
        ..report_of(1, 85, :real),
        fired_at: nine(),
      }))
    })

    expect tab.value("When it fired") == "2027-03-01T09:00"
    tab.click("Log alarm")
    expect tab.texts(css(".field-error")) == ["ann has already logged an alarm at that time."]
    expect us.cases().size == 1
  })
}

test "it's logged for that time, and the next form starts at the present" {
  play(() => {
    us = crew()
    tab = half_filled(us)
    come_back(tab, () => {})
    tab.click("Log alarm")
    expect us.cases().map(it => it.report)
      == [Report { fired_at: nine(), peak: 85, label: :real, woke_someone: true, note: "DB down" }]

    wait(8m)
    tab.click("Log an alarm")
    expect tab.value("When it fired") == "2027-03-01T09:20"
  })
}
