// The problems that a proposal would have missed, had they not been deleted, relabelled or raised.
import test_tabs { BrowserTab, css }
import server/scenarios { TestClient, kill, start, wait }
import ../share/readings { Reading }
import ./account { joined }
import ./alarms { correct_alarm, delete_alarm, log_alarm, relabel_alarm, report_of }
import ./alerts { add_alert }
import ./main { play }
import ./people { invited }
import ./proposals

with scenarios, test_tabs

// The reading, the note and the present state of each one that's listed.
fn played_down(tab: BrowserTab) -> List<Text> {
  tab.texts(css(".played-down .peak, .played-down .note, .played-down .present"))
}

fn propose(owner: TestClient, alert_id: Str, threshold: Reading) -> Text {
  owner.send(Server.proposals.propose(alert_id, threshold, ""))
}

test "a real problem that's deleted and logged again as a false alarm is still shown" {
  play(() => {
    (ann, (lee, _)) = (joined("ann"), invited("lee", :lead))
    cpu = add_alert(ann)
    leak = ann.send(Server.alarms.log(cpu, report_of(9, 85, :real, note: "Memory leak")))
    delete_alarm(ann, leak)
    _ = log_alarm(ann, cpu, 9, 85, :needless)

    tab = lee.open_tab("/proposals/{propose(ann, cpu, 90)}")
    expect tab.texts(css(".outcome h2")) == ["1 false alarm saved", "0 real problems missed"]
    expect played_down(tab)
      == ["85%", "Memory leak", "Now deleted. Last changed Mar 1, 2027, 9:00 AM."]
    expect tab.count(css(".missed ~ .played-down ~ form")) == 1
  })
}

test "a real problem whose reading was raised is shown once, as it first read" {
  play(() => {
    ann = joined("ann")
    cpu = add_alert(ann)
    outage = ann.send(Server.alarms.log(cpu, report_of(9, 85, :real, note: "Outage")))
    correct_alarm(ann, outage, it => { (it.peak, it.note) = (87, "Blip") })
    wait(1h)
    correct_alarm(ann, outage, it => { it.peak = 95 })

    threshold: Reading = each(85, 90, 96)
    tab = ann.open_tab("/proposals/{propose(ann, cpu, threshold)}")
    expect tab.texts(css(".missed .peak")).size == Int(threshold == 96)
    if threshold == 90 {
      expect tab.has_text(css(".missed"), "1 real problem would still be caught.")
      expect played_down(tab)
        == ["85%", "Outage", "Now a real problem at 95%. Last changed Mar 1, 2027, 10:00 AM."]
    } else {
      expect tab.count(css(".played-down")) == 0
    }
  })
}

test "neither a problem that's missed again nor a deleted false alarm is listed" {
  play(() => {
    (ann, bo) = (joined("ann"), joined("bo"))
    cpu = add_alert(ann)
    problem = log_alarm(bo, cpu, 9, 85, :real)
    relabel_alarm(bo, problem, :needless)
    relabel_alarm(bo, problem, :real)
    delete_alarm(bo, log_alarm(bo, cpu, 10, 84, :needless))

    tab = ann.open_tab("/proposals/{propose(ann, cpu, 90)}")
    expect tab.texts(css(".outcome h2")) == ["0 false alarms saved", "1 real problem missed"]
    expect tab.count(css(".played-down")) == 0
  })
}

test "a problem that comes and goes doesn't block adoption, and stays on the closed proposal" {
  play(() => {
    (ann, bo, (lee, _)) = (joined("ann"), joined("bo"), invited("lee", :lead))
    cpu = add_alert(ann)
    missed = log_alarm(bo, cpu, 9, 88, :real)
    tab = lee.open_tab("/proposals/{propose(ann, cpu, 90)}")

    // Lee's screen may or may not have had time to show it as missed.
    fleeting = log_alarm(bo, cpu, 10, 86, :real)
    wait(each(0s, 5s))
    delete_alarm(bo, fleeting)
    wait(each(0s, 5s))
    tab.click("Adopt 90%")
    tab.click("Adopt it anyway")
    expect tab.is_visible("Adopted") and tab.texts(css(".missed .peak")) == ["88%"]
    expect played_down(tab) == ["86%", "Now deleted. Last changed Mar 1, 2027, 9:00 AM."]

    as_closed = tab.texts(css("main"))
    delete_alarm(bo, missed)
    if each(false, true) {
      kill()
      start([])
    }

    tab.reload()
    expect tab.texts(css("main")) == as_closed
  })
}
