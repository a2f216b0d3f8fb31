import test_tabs { css }
import server/scenarios { TestClient, anonymous, kill, start, wait }
import ./account
import ./helpers/accounts { id_of, invited, joined, signed_in }
import ./helpers/requests { add_alert, alert_seen_by, describe_alert, log_alarm }
import ./helpers/samples { cafe_load }
import ./helpers/team { team, team_with_history }
import ./main { play }
import ./people
import ./proposals

with scenarios

fn heading_of(person: TestClient, id: Str) -> (Text, Text) {
  details = copy alert_seen_by(person, id).value.details
  (details.name, details.unit)
}

test "an alert is added once, even if it's sent again after the server is killed" {
  play(() => {
    ann = joined("ann")
    same_call = ann.with_header("idempotency-key", "k1")
    id = add_alert(same_call)
    kill()
    start([])
    expect add_alert(same_call) == id
    expect ann.send(Server.alerts.list()).size == 1
    expect anonymous().send(Server.alerts.list()) fails e and e.kind is :signed_out
  })
}

test "an engineer adds an alert, but not with a name that's taken" with test_tabs {
  play(() => {
    _ = add_alert(joined("bo"), "Disk full")
    tab = joined("ann").open_tab("/")
    tab.click("Add an alert")
    tab.type("Name", "disk FULL ")
    tab.type("Fires at", "1200.5")
    tab.type("Unit", "ms")
    tab.click("Add alert")
    expect tab.is_visible("There's already an alert with that name.")

    tab.type("Name", "Checkout latency")
    tab.click("Add alert")
    expect tab.is_visible("Fires at 1,200.5 ms · Owned by ann")
    tab.visit("/")
    expect tab.texts(css(".row-link")) == ["Checkout latency", "Disk full"]
  })
}

test "a stray space doesn't get a second alert with the same name" {
  play(() => {
    ann = joined("ann")
    _ = add_alert(ann, "CPU load")
    expect add_alert(ann, "CPU  load") fails e
      and e.message == "There's already an alert with that name."
  })
}

test "names that read alike are one name, whether an alert is added, renamed or brought back" {
  set_time_limit(2m)
  play(() => {
    (ann, twin) = (joined("ann"), cafe_load())
    retired = add_alert(ann, twin)
    ann.send(Server.alerts.set_retired(alert_seen_by(ann, retired), true))
    (original, other) = (add_alert(ann, "Café load"), add_alert(ann, "Caféload"))

    refusal = "There's already an alert with that name."
    expect add_alert(ann, twin) fails e and e.message == refusal
    expect describe_alert(ann, other, twin, "%") fails e and e.message == refusal
    expect ann.send(Server.alerts.set_retired(alert_seen_by(ann, retired), false)) fails e
      and e.message.starts_with("Another alert has taken its name.")
    describe_alert(ann, original, twin, "%")
  })
}

test "an owner renames an alert, and hands it over with its open proposal" with test_tabs {
  play(() => {
    us = team_with_history()
    id = us.propose(90)
    tab = us.ann.open_tab("/alerts/{us.cpu}")
    tab.click("Settings")
    tab.type("Name", "disk")
    tab.click("Save")
    expect tab.is_visible("There's already an alert with that name.")
    tab.type("Name", "Processor")
    tab.click("Save")
    expect tab.texts(css("h1")) == ["Processor"]

    tab.click("Settings")
    tab.type("New owner", "bo")
    tab.click("Hand over")
    expect tab.is_visible("Fires at 80% · Owned by bo") and not tab.is_visible("Settings")
    expect us.ann.send(Server.proposals.withdraw(id)) fails e and e.kind is :forbidden
    us.bo.send(Server.proposals.withdraw(id))
  })
}

test "a new unit for an alert with alarms is saved only after a yes" with test_tabs {
  play(() => {
    us = team_with_history()
    tab = us.ann.open_tab("/alerts/{us.cpu}/settings")
    tab.type("Name", "Processor")
    tab.type("Unit", "ms")
    tab.click("Save")
    expect tab.has_text(css("dialog"), "Nothing is converted")
      and tab.has_text(css("dialog"), "80% will read 80 ms")
    tab.click("Cancel")
    expect heading_of(us.bo, us.cpu) == ("CPU", "%") and tab.value("Unit") == "ms"
    expect tab.count(css("dialog, .form-error")) == 0

    tab.click("Save")
    tab.click("Change the unit")
    expect tab.is_visible("Fires at 80 ms · Owned by ann")
    expect heading_of(us.bo, us.cpu) == ("Processor", "ms")
  })
}

test "Escape at the question keeps the unit that was typed, and the next one is asked about too"
    with test_tabs {
  play(() => {
    us = team()
    _ = log_alarm(us.bo, us.cpu, 1, 85, :needless)
    tab = us.ann.open_tab("/alerts/{us.cpu}/settings")
    tab.type("Unit", "ms")
    tab.click("Save")
    tab.press("escape")
    expect tab.count(css("dialog")) == 0 and tab.value("Unit") == "ms"

    tab.type("Unit", "s")
    tab.click("Save")
    expect tab.has_text(css("dialog"), "80% will read 80 s")
    expect heading_of(us.bo, us.cpu) == ("CPU", "%")
    tab.click("Change the unit")
    expect heading_of(us.bo, us.cpu) == ("CPU", "s")
  })
}

test "saving asks exactly if the unit differs and there's an alarm, however new" with test_tabs {
  set_time_limit(2m)
  play(() => {
    ann = joined("ann")
    (cpu, disk) = (add_alert(ann), add_alert(ann, "Disk"))
    tab = ann.open_tab("/alerts/{cpu}/settings")
    (name, unit, has_alarm) = (each("CPU", "Load"), each("%", "ms", ""), each(false, true))
    tab.type("Name", name)
    tab.type("Unit", unit)
    tab.type("What it watches", "The web servers")

    // The alarm is logged while the save is on its way.
    tab.set_network(:late_request(1s))
    tab.click("Save")
    _ = log_alarm(ann, if has_alarm { cpu } else { disk }, 1, 85, :needless)
    wait(5s)
    should_ask = has_alarm and unit != "%"
    expect tab.is_visible("Change the unit") == should_ask
    expect heading_of(ann, cpu) == if should_ask { ("CPU", "%") } else { (name, unit) }
  })
}

test "another engineer can't change an alert" with test_tabs {
  play(() => {
    us = team_with_history()
    refusal = "Only an alert's owner or a lead can change it."
    expect us.bo.open_tab("/alerts/{us.cpu}/settings").is_visible(refusal)
    seen = alert_seen_by(us.bo, us.cpu)
    change = Edit.of(seen.value.details, AlertDetails { ..seen.value.details, name: "Mine" })
    bo_id = us.bo.send(Server.account.teammates())[2].id
    expect us.bo.send(Server.alerts.update(us.cpu, change)) fails e and e.message == refusal
    expect us.bo.send(Server.alerts.hand_over(seen, bo_id)) fails e and e.message == refusal
    expect us.bo.send(Server.alerts.set_retired(seen, true)) fails e and e.message == refusal
  })
}

test "a lead hands on a leaver's alert, but only to someone who can sign in" {
  play(() => {
    ((ann, ann_id), (lee, lee_id)) = (invited("ann"), invited("lee", :lead))
    cpu = add_alert(ann)
    lee.send(Server.people.set_disabled(ann_id, true))
    lee.send(Server.people.invite("cy", "cy@example.com", :engineer))
    expect lee.send(Server.account.teammates()).map(it => it.name) == ["Admin", "lee"]

    seen = alert_seen_by(lee, cpu)
    for owner_id in [copy ann_id, id_of(lee, "cy"), "nobody"] {
      expect lee.send(Server.alerts.hand_over(seen, owner_id)) fails e
        and e.message == "Choose someone who can sign in."
    }

    lee.send(Server.alerts.hand_over(seen, lee_id))
    expect signed_in("admin").send(Server.alerts.set_retired(seen, true)) fails e
      and e.code == "changed_elsewhere"
  })
}

test "a retired alert keeps its alarms, takes nothing new, and can come back" with test_tabs {
  play(() => {
    us = team_with_history()
    id = us.propose(90)
    tab = us.ann.open_tab("/alerts/{us.cpu}/settings")
    tab.click(css("button", text: "Retire it"))
    expect tab.has_text(css("body"), "It has an open proposal")
    us.ann.send(Server.proposals.withdraw(id))
    tab.click(css("button", text: "Retire it"))
    expect tab.is_visible("Retired") and tab.count(css(".plot .mark")) == 8
    expect us.propose(90) fails e and e.message == "CPU has been retired."
    expect log_alarm(us.bo, us.cpu, 26, 85, :real) fails e and e.message == "CPU has been retired."
    expect us.bo.open_tab("/log").texts(css("option")) == ["Choose an alert", "Disk"]

    successor = add_alert(us.ann, "CPU", 70)
    restoring = Server.alerts.set_retired(alert_seen_by(us.ann, us.cpu), false)
    expect us.ann.send(restoring) fails e
      and e.message.starts_with("Another alert has taken its name.")
    us.ann.send(Server.alerts.set_retired(alert_seen_by(us.ann, successor), true))
    us.ann.send(restoring)
    _ = us.propose(90)
  })
}
