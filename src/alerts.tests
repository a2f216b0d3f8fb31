import test_tabs { css }
import server/scenarios { TestClient, anonymous, kill, start }
import ./account { joined }
import ./main { play }

with scenarios

// Adds an alert that's measured in percent, and returns its id.
pub fn add_alert(
  owner: TestClient,
  name: state.AlertName = "CPU",
  threshold: Reading = 80,
) -> Text {
  owner.send(Server.alerts.add(AlertDetails { name, unit: "%", description: "" }, threshold))
}

test "an alert is added once, even if it's sent again after the server is killed" {
  play(() => {
    ann = joined("ann")
    same_call = ann.with_header("idempotency-key", "k1")
    id = add_alert(same_call)
    kill()
    start([])
    expect add_alert(same_call) == id
    expect ann.send(Server.alerts.list()).size == 1
    expect anonymous().send(Server.alerts.list()) fails e and e.kind is :signed_out
  })
}

test "an engineer adds an alert, but not with a name that's taken" with test_tabs {
  play(() => {
    _ = add_alert(joined("bo"), "Disk full")
    tab = joined("ann").open_tab("/")
    tab.click("Add an alert")
    tab.type("Name", "disk FULL ")
    tab.type("Fires at", "1200.5")
    tab.type("Unit", "ms")
    tab.click("Add alert")
    expect tab.is_visible("There's already an alert with that name.")

    tab.type("Name", "Checkout latency")
    tab.click("Add alert")
    expect tab.is_visible("Fires at 1,200.5 ms · Owned by ann")
    tab.visit("/")
    expect tab.texts(css("main li")) == ["Checkout latency, 1,200.5 ms, ann", "Disk full, 80%, bo"]
  })
}
