// What the page says after a save that has worked.
import test_tabs { BrowserTab, css }
import server/scenarios
import ../share/cases { Report }
import ./alarms { february, report_of }
import ./file_labels { alarms_of }
import ./imports { Crew, crew }
import ./labelling { offered_to_bo }
import ./main { play }
import ./alerts

with scenarios, test_tabs

// The toasts, and then the page's own notices.
fn messages(tab: BrowserTab) -> List<Text> {
  tab.texts(css(".toast, #notices > *")).map(it => it.replace(" ×", ""))
}

// CPU has a false alarm at 08:57, and Bo sends one for 09:00.
fn asked_if_different(us: Crew) -> BrowserTab {
  earlier = Report { ..report_of(1, 85, :needless), fired_at: february(28) + 30h - 3m }
  _ = us.ann.send(Server.alarms.log(us.cpu, earlier))
  tab = us.bo.open_tab("/log?alert={us.cpu}")
  tab.type("Highest reading", "99")
  tab.click("Yes, a real problem")
  tab.type("What happened", "db down")
  tab.click("Log alarm")
  tab
}

test "an alarm that's logged after a question is only said to be logged" {
  play(() => {
    us = crew()
    tab = asked_if_different(us)
    tab.click("Yes, log it")
    expect alarms_of(us) == ["85 needless by ann", "99 real by bo: db down"]
    expect messages(tab) == ["The alarm is logged."]
  })
}

test "an alarm that's labelled in place of logging one is only said to be labelled" {
  play(() => {
    us = crew()
    tab = offered_to_bo(us)
    tab.click("Woke someone")
    for key in ["enter", "tab", "tab", "enter"] { tab.press(key) }
    expect alarms_of(us) == ["85 real by bo, woke: DB down"]
    expect messages(tab) == ["The alarm is labelled."]
  })
}

test "a unit that's changed after a question is saved, and nothing says that it may not be" {
  play(() => {
    us = crew()
    _ = us.bo.send(Server.alarms.log(us.cpu, report_of(1, 85, :needless)))
    tab = us.ann.open_tab("/alerts/{us.cpu}/settings")
    tab.type("Unit", "ms")
    tab.click("Save")
    tab.click("Change the unit")
    expect us.ann.send(Server.alerts.one(us.cpu)).alert.details.unit == "ms"
    expect messages(tab).is_empty()
  })
}
