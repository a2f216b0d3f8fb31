import test_tabs { BrowserTab, css }
import server/scenarios
import ../share/readings { Reading }
import ./alarms
import ./helpers/accounts { joined }
import ./helpers/requests { add_alert, log_alarm }
import ./helpers/samples { report_of }
import ./main { play }

with scenarios, test_tabs

// The alarms are logged out of order. Returns Bo's tab.
fn open_logbook() -> BrowserTab {
  (ann, bo) = (joined("ann"), joined("bo"))
  (disk, cpu) = (add_alert(ann, "Disk"), add_alert(ann, "CPU"))
  _ = log_alarm(ann, cpu, 12, 100, :needless)
  _ = bo.send(Server.alarms.log(cpu, report_of(20, 85.5, :real, woke: true, note: "Runaway job")))
  _ = log_alarm(bo, disk, 3, 91, :needless)
  bo.open_tab("/alarms")
}

fn peaks(tab: BrowserTab) -> List<Text> { tab.texts(css("tbody tr > :nth-child(3)")) }

test "the logbook shows each alarm as it was logged, newest first" {
  play(() => {
    tab = open_logbook()
    expect peaks(tab) == ["85.5%", "100%", "91%"]
    expect tab.texts(css("tbody tr:first-child > *"))
      == ["Feb 20, 2027, 3:00 AM", "CPU", "85.5%", "Real problem", "Runaway job", "bo"]
    expect tab.count(css(".woke")) == 1
  })
}

test "the logbook can be sorted, searched and filtered" {
  play(() => {
    tab = open_logbook()
    tab.click("Only mine")
    expect peaks(tab) == ["85.5%", "91%"]
    tab.visit("/alarms?sort=peak")
    expect peaks(tab) == ["85.5%", "91%", "100%"]
    tab.visit("/alarms?sort=alert")
    expect peaks(tab) == ["100%", "85.5%", "91%"]
    tab.visit("/alarms?filter=label:needless")
    expect peaks(tab) == ["100%", "91%"]
    tab.visit("/alarms?search=cpu%20runaway")
    expect peaks(tab) == ["85.5%"]
  })
}

test "the logbook's second page starts where the first one ends" {
  play(() => {
    ann = joined("ann")
    (cpu, disk) = (add_alert(ann), add_alert(ann, "Disk"))
    for day in 1..=27 { _ = log_alarm(ann, cpu, day, Reading(80 + day), :needless) }
    _ = log_alarm(ann, disk, 1, 99, :real)
    expect peaks(ann.open_tab("/alarms?filter=alert:{cpu}&page=2")) == ["82%", "81%"]
  })
}

test "an empty logbook says so" {
  play(() => {
    expect joined("ann").open_tab("/alarms").is_visible("No alarms have been logged yet.")
  })
}
