// What the page says after a save that has worked.
import test_tabs { BrowserTab, css }
import server/scenarios { TestClient, wait }
import ../share/cases { Report }
import ./alarms
import ./alerts
import ./helpers/pager_files { cpu_file }
import ./helpers/requests { delete_alarm }
import ./helpers/samples { in_march, report_of, scene_start }
import ./helpers/tabs { about_to_label, log_by_form, messages, previewing }
import ./helpers/team { Team, team }
import ./main { play }

with scenarios, test_tabs

// CPU has a false alarm at 08:57, and Bo sends one for 09:00.
fn asked_if_different(us: Team) -> BrowserTab {
  earlier = Report { ..report_of(1, 85, :needless), fired_at: scene_start() - 3m }
  _ = us.ann.send(Server.alarms.log(us.cpu, earlier))
  log_by_form(us.bo, us.cpu, at: none, reading: "99")
}

test "an alarm that's logged after a question is only said to be logged" {
  play(() => {
    us = team()
    tab = asked_if_different(us)
    tab.click("Yes, log it")
    expect us.alarms() == ["01T08:57 85 needless by ann", "01T09:00 99 real by bo: DB down"]
    expect messages(tab) == ["The alarm is logged."]
  })
}

test "an alarm that's labelled in place of logging one is only said to be labelled" {
  play(() => {
    us = team()
    tab = about_to_label(us, :offer)
    tab.click("Woke someone")
    for key in ["enter", "tab", "tab", "enter"] { tab.press(key) }
    expect us.alarms() == ["01T03:00 85 real by bo, woke: DB down"]
    expect messages(tab) == ["The alarm is labelled."]
  })
}

test "a unit that's changed after a question is saved, and nothing says that it may not be" {
  play(() => {
    us = team()
    _ = us.bo.send(Server.alarms.log(us.cpu, report_of(1, 85, :needless)))
    tab = us.ann.open_tab("/alerts/{us.cpu}/settings")
    tab.type("Unit", "ms")
    tab.click("Save")
    tab.click("Change the unit")
    expect us.ann.send(Server.alerts.one(us.cpu)).alert.details.unit == "ms"
    expect messages(tab).is_empty()
  })
}

test "a yes that's refused says why at the field, and a later save leaves no notice" {
  play(() => {
    us = team()
    tab = asked_if_different(us)
    same = Report { ..report_of(1, 81, :real), fired_at: scene_start() }
    _ = us.lee.send(Server.alarms.log(us.cpu, same, us.alarm_at(85)))
    press(tab, ["Yes, log it"])
    expect tab.texts(css(".field-error, dialog"))
      == ["lee has already logged an alarm at that time."]

    tab.type("When it fired", "2027-03-01T07:00")
    tab.click("Log alarm")
    expect messages(tab) == ["The alarm is logged."]
  })
}

test "if the alarm to ask about has just gone, another press logs theirs with no notice" {
  play(() => {
    us = team()
    tab = asked_if_different(us)
    press(tab, ["No, it's the same"])
    tab.set_network(:late_request(2s), only: "logbook/nearby")
    tab.click("Log alarm")
    delete_alarm(us.ann, us.alarm_at(85))
    wait(5s)
    expect tab.has_text(css(".form-error"), "yours wasn't logged") and us.cases().is_empty()

    tab.click("Log alarm")
    expect messages(tab) == ["The alarm is logged."] and us.cases().size == 1
  })
}

// ## Every save in the notebook

type Save =
  | log
  | log_after_question
  | log_after_no
  | log_past_offer
  | log_past_offer_and_question
  | label_offered
  | label_on_own_screen
  | label_in_list
  | correct
  | import_file
  | add_alert
  | edit_alert
  | change_unit
  | change_unit_after_no
  | hand_over
  | propose
  | reject
  | adopt_after_question
  | adopt_after_change
  | invite

// Types what the save needs, and returns the tab and the button that finishes it.
fn about_to(save: Save, us: Team) -> (BrowserTab, Text) {
  leak = us.ann.send(Server.alarms.log(us.cpu, report_of(1, 88, :real)))
  settings = "/alerts/{us.cpu}/settings"
  match save {
    :log => {
      tab = typed_in(us.bo, "/log?alert={us.cpu}", "Highest reading", "99")
      tab.click("Yes, a real problem")
      (tab, "Log alarm")
    }
    :log_after_question => (asked_if_different(us), "Yes, log it")
    :log_after_no => {
      tab = asked_if_different(us)
      press(tab, ["No, it's the same", "Log alarm"])
      (tab, "Yes, log it")
    }
    :log_past_offer => (about_to_label(us, :offer), "Yes, log it")
    :log_past_offer_and_question => {
      tab = about_to_label(us, :offer)
      _ = us.ann.send(
        Server.alarms.log(
          us.cpu,
          Report { ..report_of(1, 81, :real), fired_at: in_march("01T03:04") },
          us.alarm_at(85),
        )
      )
      press(tab, ["Yes, log it"])
      (tab, "Yes, log it")
    }
    :label_offered => (about_to_label(us, :offer), real_problem())
    :label_on_own_screen => (about_to_label(us, :own_screen), real_problem())
    :label_in_list => (about_to_label(us, :list), real_problem())
    :correct => {
      tab = us.ann.open_tab("/alarms/{leak}")
      tab.click("Correct")
      tab.type("What happened", "A leak")
      (tab, "Save")
    }
    :import_file => (previewing(us.ann, cpu_file(["01T03:00Z,85"])), "Import 1 alarm")
    :add_alert => {
      tab = typed_in(us.ann, "/new-alert", "Name", "Disk")
      tab.type("Fires at", "80")
      (tab, "Add alert")
    }
    :edit_alert => (typed_in(us.ann, settings, "Name", "Processor"), "Save")
    :change_unit | :change_unit_after_no => {
      tab = typed_in(us.ann, settings, "Unit", "ms")
      press(tab, ["Save"])
      if save is :change_unit_after_no { press(tab, ["Cancel", "Save"]) }
      (tab, "Change the unit")
    }
    :hand_over => (typed_in(us.ann, settings, "New owner", "bo"), "Hand over")
    :propose => {
      tab = typed_in(us.ann, "/alerts/{us.cpu}", "Threshold to try", "90")
      press(tab, ["Propose 90%"])
      tab.type("Why is this the right threshold?", "Too loud")
      (tab, "Make the proposal")
    }
    :reject | :adopt_after_question | :adopt_after_change => {
      id = us.propose(90)
      tab = typed_in(us.lee, "/proposals/{id}", "A note for the record", "We talked")
      if save is :reject { return (tab, "Reject") }
      press(tab, ["Adopt 90%"])
      if save is :adopt_after_change {
        _ = us.bo.send(Server.alarms.log(us.cpu, report_of(2, 85, :real)))
        press(tab, ["Adopt it anyway", "Adopt 90%"])
      }

      (tab, "Adopt it anyway")
    }
    :invite => {
      tab = typed_in(us.lee, "/people", "Their name", "Kay")
      tab.type("Their email", "kay@example.com")
      (tab, "Invite")
    }
  }
}

fn real_problem() -> Text { css(".labelling button", text: "Real problem") }

fn typed_in(person: TestClient, path: Str, field: Str, text: Str) -> BrowserTab {
  tab = person.open_tab(path)
  tab.type(field, text)
  tab
}

// A quicker second press would be dropped as a double one.
fn press(tab: BrowserTab, buttons: [Str]) {
  for button in buttons {
    tab.click(button)
    wait(1s)
  }
}

test "no save that works leaves a notice, then or on going back to its form" {
  set_time_limit(2m)
  play(() => {
    (tab, button) = about_to(each(Save.all), team())
    path = tab.address()
    tab.set_network(each(:ok, :lost_reply(1)))
    tab.click(button)
    wait(10s)
    expect tab.texts(css("#notices > *, .form-error, .field-error, dialog")).is_empty()

    if tab.address() == path { tab.reload() } else { tab.back() }
    expect tab.texts(css("#notices > *")).is_empty()
  })
}
