// Giving an imported alarm its first label.
import calls { Seen }
import test_tabs { BrowserTab, css }
import server/scenarios { wait }
import ../share/cases { answers }
import ./alarms
import ./helpers/pager_files { cpu_file, march }
import ./helpers/requests {
  add_alert, case_seen_by, correct_alarm, delete_alarm, import_file, labelling, race, relabel_alarm,
}
import ./helpers/tabs { LabelScreen, about_to_label }
import ./helpers/team { Team, team }
import ./main { play }

with scenarios, test_tabs

test "whoever labels an alarm first becomes its logger, and the second is told who it was" {
  play(() => {
    us = team()
    _ = import_file(us.ann, march)
    id = us.alarm_at(85)
    (tab, stale) = (us.bo.open_tab("/alarms/{id}"), us.lee.open_tab("/alarms/{id}"))
    expect tab.texts(css("main button")) == ["False alarm", "Real problem"]
    expect tab.is_visible("Mar 2, 2026, 3:00 AM, imported by ann")

    stale.set_network(:late_request(5s))
    stale.click("False alarm: this alarm")
    tab.click("Real problem: this alarm")
    expect tab.texts(css("dd")) == ["85%", "Real problem", "No", "Backup, again"]
    expect tab.is_visible("Mar 2, 2026, 3:00 AM, imported, and logged by bo")
    wait(10s)
    expect stale.has_text(css("body"), "bo has already labelled that alarm")

    (other, refusal) =
      (each(copy us.ann, copy us.lee), "Only the person who logged an alarm can change it.")
    expect relabel_alarm(other, id, :needless) fails e and e.message == refusal
    expect correct_alarm(other, id, it => { it.peak = 95 }) fails e and e.message == refusal
    expect delete_alarm(other, id) fails e and e.message == refusal

    tab.click("Relabel as a false alarm")
    expect tab.texts(css("dd"))[1] == "False alarm relabelled"
    tab.visit("/proposals/{us.propose(90)}")
    expect tab.texts(css(".played-down .peak, .played-down .about > span"))
      == ["85%", "bo Imported"]
  })
}

test "the importer can delete an unlabelled alarm from its screen, but not correct it" {
  play(() => {
    us = team()
    _ = import_file(us.ann, march)
    tab = us.ann.open_tab("/alarms/{us.alarm_at(85)}")
    expect tab.texts(css("main button")) == ["False alarm", "Real problem", "Delete"]
    tab.click("Delete")
    tab.click("Delete it")
    expect us.cases().map(it => "{it.report.peak}") == ["82", "84", "88", "90"]
  })
}

test "a label that came from the file, or from a form, can't be given again" {
  play(() => {
    us = team()
    _ = import_file(us.ann, march)
    expect each(copy us.ann, copy us.bo).send(labelling(us.alarm_at(88), each(answers))) fails e
      and e.message.starts_with("ann has already labelled")
  })
}

test "of two people who label an alarm and its importer who deletes it, exactly one succeeds" {
  set_time_limit(2m)
  play(() => {
    us = team()
    _ = import_file(us.ann, march)
    id = us.alarm_at(85)
    replies = race([
      us.bo.new_call(labelling(id, :real)),
      us.lee.new_call(labelling(id, :needless)),
      us.ann.new_call(Server.alarms.delete(Seen.of(case_seen_by(us.ann, id)))),
    ])

    expect replies.count(reply => reply.status() == 200) == 1
    winner = replies.find_where(reply => reply.status() == 200) else panic("one goes first")
    left = us.cases().filter(it => it.id == id).map(it => "{it.logged_by} {it.report.label.name}")
    expect left.join("") == ["bo real", "lee needless", ""][winner]
    expect winner == 2
      or replies[1 - winner].contains("{["bo", "lee"][winner]} has already labelled")
  })
}

// ## The list

// Each row's alert and reading.
fn listed(tab: BrowserTab) -> List<Text> { tab.texts(css("tbody tr > :nth-child(-n+2)")) }

const backup = "CPU at 85%, Mar 2, 2026, 3:00 AM"

test "the list is by alert, lowest reading first, and one press labels an alarm in place" {
  play(() => {
    us = team()
    _ = add_alert(us.lee, "backlog")
    _ = import_file(
      us.ann,
      march + "\nBacklog,2026-03-01T03:00Z,99,,yes,,\nCPU,2026-03-09T03:00Z,81,,,,",
    )
    tab = us.bo.open_tab("/alarms")
    tab.click("Label alarms")
    expect listed(tab) == ["backlog", "99%", "CPU", "81%", "CPU", "85%", "CPU", "90%"]

    // What's typed for one alarm stays with it while another leaves the list.
    tab.type("What happened: {backup}", "The backup hung")
    tab.click(css("tbody tr:nth-child(3) input"))
    tab.click("False alarm: backlog at 99%, Mar 1, 2026, 3:00 AM")
    wait(1s)
    tab.click("Real problem: {backup}")
    expect tab.address() == "/unlabelled" and listed(tab) == ["CPU", "81%", "CPU", "90%"]

    tab.visit("/alarms?filter=mine:yes")
    expect tab.texts(css("tbody tr > :nth-child(n+3)")) == [
      "85%", "Real problem", "The backup hung", "bo Imported", "99%", "False alarm", "",
      "bo Imported",
    ]
    expect tab.count(css(".woke")) == 2

    tab.visit("/alerts/{us.cpu}")
    tab.click("Label 2 alarms")
    expect listed(tab) == ["CPU", "81%", "CPU", "90%"]
  })
}

test "a note that's too long stays in its box, and gives no label" {
  play(() => {
    us = team()
    (tab, box, note) = (about_to_label(us, :list), css(".labelling textarea"), "n".repeat(500))
    button = css(".labelling button", text: "Real problem")
    tab.type(box, "{note}n")
    tab.click(button)
    expect tab.texts(css(".field-error")) == ["Keep this to 500 characters."]
    expect tab.value(box) == "{note}n" and us.alarms() == ["01T03:00 85 unlabelled by ann"]

    tab.type(box, note)
    tab.click(button)
    expect us.alarms() == ["01T03:00 85 real by bo: {note}"]
  })
}

test "a double click doesn't label the alarm that moves up under the pointer" {
  play(() => {
    us = team()
    _ = import_file(us.ann, march)
    tab = us.bo.open_tab("/unlabelled")
    expect not tab.overflows_horizontally(css("html"))  // So that this runs in Chromium.
    tab.double_click("False alarm: {backup}")
    wait(5s)
    expect listed(tab) == ["CPU", "90%"]
  })
}

test "someone whose list is out of date is told who got there first" {
  play(() => {
    us = team()
    _ = import_file(us.ann, march)
    tab = us.lee.open_tab("/unlabelled")
    tab.set_network(:late_request(2s))
    tab.click("False alarm: {backup}")
    us.bo.send(labelling(us.alarm_at(85), :real))
    wait(20s)
    expect tab.has_text(css("body"), "bo has already labelled") and listed(tab) == ["CPU", "90%"]
  })
}

test "someone who labels an alarm that has just been deleted is told so" {
  play(() => {
    us = team()
    _ = import_file(us.ann, march)
    tab = us.lee.open_tab("/unlabelled")
    tab.set_network(:late_request(2s))
    tab.click("Real problem: {backup}")
    delete_alarm(us.ann, us.alarm_at(85))
    wait(20s)
    expect tab.has_text(css("body"), "It may have been deleted.") and listed(tab) == ["CPU", "90%"]
  })
}

test "labelling the last alarm of the last page leaves the rest in view, until there are none" {
  play(() => {
    us = team()
    tab = us.bo.open_tab("/unlabelled")
    expect tab.is_visible("Every alarm has a label.")

    _ = import_file(
      us.ann,
      cpu_file(List.filled_by(26, i => "{(i + 1).zero_pad(2)}T03:00Z,{106 - i}")),
    )
    tab.visit("/unlabelled?page=2")
    expect listed(tab) == ["CPU", "106%"]
    tab.click("Real problem: CPU at 106%, Mar 1, 2026, 3:00 AM")
    wait(1s)
    expect listed(tab).size == 50 and listed(tab)[1] == "81%"
  })
}

// ## By keyboard

test "Enter on the tick gives no label, and Enter on a label's button gives that one" {
  play(() => {
    us = team()
    tab = about_to_label(us, each(LabelScreen.all))
    tab.click("Woke someone")
    tab.press("enter")
    expect us.alarms() == ["01T03:00 85 unlabelled by ann"]
    expect tab.is_checked("Woke someone") and tab.value(css(".labelling textarea")) == "DB down"

    tab.press("tab")
    tab.press("tab")
    tab.press("enter")
    expect us.alarms() == ["01T03:00 85 real by bo, woke: DB down"]
  })
}

// Presses each key that can send a form, in each of its fields but a label's own. A field that's
// added later fails this until it's listed.
fn expect_no_label_by_keys(us: Team, tab: BrowserTab, form: Str, fields: [Str]) {
  expect tab.count(css("{form} :is(input:not([type=radio]), select, textarea)")) == fields.size
  before = us.alarms()
  for field in fields {
    for key in ["enter", "shift+enter", "ctrl+enter", "meta+enter"] {
      tab.press_in(css("{form} {field}"), key)
      wait(1s)
      expect (field, key, us.alarms()) == (field, key, before)
    }
  }
}

test "no key in any field gives an unlabelled alarm a label" {
  play(() => {
    us = team()
    tab = about_to_label(us, each(LabelScreen.all))
    expect_no_label_by_keys(us, tab, ".labelling", ["textarea", "[type=checkbox]"])
  })
}

test "no key in any field logs an alarm whose label hasn't been chosen" {
  play(() => {
    us = team()
    tab = us.bo.open_tab("/log?alert={us.cpu}")
    tab.type("Highest reading", "85")
    expect_no_label_by_keys(us, tab, "form", [
      "select",
      "[type=datetime-local]",
      ".pair > :last-child input:not([type=radio])",
      "[type=checkbox]",
      "textarea",
    ])
  })
}

test "each label's own button gives that label, by pointer or keyboard" {
  set_time_limit(2m)
  play(() => {
    (us, label) = (team(), each(answers))
    tab = about_to_label(us, each(LabelScreen.all))
    button = css(".labelling button", text: label.title)
    if each(true, false) { tab.click(button) } else { tab.press_in(button, each("enter", "space")) }
    expect us.alarms() == ["01T03:00 85 {label.name} by bo: DB down"]
  })
}
