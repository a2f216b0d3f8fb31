// The example in README.md, step by step.
import test_tabs { css, open_tab }
import server/scenarios
import ./helpers/accounts { sign_in_by_form }
import ./helpers/tabs { choose_file, gain_cells }
import ./main { play }

const pager = """
  alert,fired_at,peak,label,woke,note
  CPU,2026-03-01T03:00:00Z,82,false,yes,Nightly backup
  CPU,2026-03-02T03:00:00Z,84,false,yes,Nightly backup
  CPU,2026-03-03T03:00:00Z,88,real,yes,Memory leak
  CPU,2026-03-04T03:00:00Z,92,false,no,Load test
  CPU,2026-03-05T03:00:00Z,97,real,yes,Bad deploy
  """

test "a newcomer adds an alert, imports a file, and proposes and adopts a threshold"
    with scenarios, test_tabs {
  play(() => {
    tab = open_tab("/")
    sign_in_by_form(tab, "admin", "a-password")
    tab.click("Add an alert")
    for (field, text) in [("Name", "CPU"), ("Fires at", "80"), ("Unit", "%")] {
      tab.type(field, text)
    }

    tab.click("Add alert")

    tab.click("Logbook")
    tab.click("Import")
    choose_file(tab, "pager.csv", pager)
    expect gain_cells(tab) == ["CPU", "5", "0", "0", "0"]
    tab.click("Import 5 alarms")
    tab.click("Alerts")
    expect tab.texts(css("tbody tr > *"))[..5] == ["CPU", "Admin", "80%", "3", "2"]

    tab.click("CPU")
    tab.type("Threshold to try", "90")
    expect tab.texts(css(".outcome h2")) == ["2 false alarms saved", "1 real problem missed"]
    expect tab.texts(css(".missed .note")) == ["Memory leak"]
    tab.type("Threshold to try", "88")
    expect tab.texts(css(".outcome h2")) == ["2 false alarms saved", "0 real problems missed"]

    tab.click("Propose 88%")
    tab.click("Make the proposal")
    tab.click("Adopt 88%")
    expect tab.is_visible("Adopted")
    tab.click("CPU")
    expect tab.is_visible("Fires at 88% · Owned by Admin")
  })
}
