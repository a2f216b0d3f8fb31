// What people do in a tab, and what they read there.
import test_tabs { BrowserTab, css }
import server/scenarios { TestClient }
import ./pager_files { cpu_file }
import ./requests { import_file }
import ./team { Team }

// The toasts, and then the page's own notices.
pub fn messages(tab: BrowserTab) -> List<Text> {
  tab.texts(css(".toast, #notices > *")).map(it => it.replace(" ×", ""))
}

// ## Logging and labelling

// Fills in "Log an alarm" for a real problem with the note "DB down". Without `at`, such as
// "2026-03-01T03:00", it leaves the time as the form has it.
pub fn fill_in_alarm(tab: BrowserTab, at: Str? = none, reading: Str = "85") {
  if at is some(time) { tab.type("When it fired", time) }
  tab.type("Highest reading", reading)
  tab.click("Yes, a real problem")
  tab.type("What happened", "DB down")
}

// Opens that form for an alert, fills it in and sends it.
pub fn log_by_form(
  engineer: TestClient,
  alert_id: Str,
  at: Str?,
  reading: Str = "85",
) -> BrowserTab {
  tab = engineer.open_tab("/log?alert={alert_id}")
  fill_in_alarm(tab, at, reading)
  tab.click("Log alarm")
  tab
}

// The screens that can give an alarm its first label.
pub type LabelScreen = offer | own_screen | list

// Ann imports an unlabelled alarm at 03:00. Returns Bo's tab, in which he has the note "DB down"
// for it. He gets the offer by logging an alarm for 03:03.
pub fn about_to_label(us: Team, screen: LabelScreen) -> BrowserTab {
  _ = import_file(us.ann, cpu_file(["01T03:00Z,85"]))
  if screen is :offer { return log_by_form(us.bo, us.cpu, "2026-03-01T03:03") }
  tab = us.bo.open_tab(if screen is :list { "/unlabelled" } else { "/alarms/{us.alarm_at(85)}" })
  tab.type(css(".labelling textarea"), "DB down")
  tab
}

// ## Importing

pub fn choose_file(tab: BrowserTab, name: Str, bytes: [u8]) {
  tab.add_file(name, "text/csv", bytes)
  tab.type(css("input[type=file]"), name)
}

// Opens the screen, and chooses a file.
pub fn previewing(person: TestClient, file: Str) -> BrowserTab {
  tab = person.open_tab("/import")
  choose_file(tab, "pager.csv", file)
  tab
}

// The cells of a preview's table of what each alert would gain.
pub fn gain_cells(tab: BrowserTab) -> List<Text> { tab.texts(css(".gains tbody tr > *")) }

// The numbers of the lines that it lists as skipped.
pub fn skipped_lines(tab: BrowserTab) -> List<Text> {
  tab.texts(css(".skipped tbody tr > :first-child"))
}
