import calls { Edit }
import test_tabs { css }
import server/scenarios { wait }
import ../share/cases { Report, answers }
import ./alarms
import ./alerts { AlertDetails }
import ./decisions
import ./helpers/accounts { id_of, signed_in }
import ./helpers/requests {
  add_alert, adoption, alert_seen_by, case_seen_by, describe_alert, log_alarm, page_seen_by, race,
  relabel_alarm,
}
import ./helpers/team { team_with_history }
import ./main { play }
import ./people

with scenarios

test "an owner proposes the threshold that they tried, and then withdraws it" with test_tabs {
  play(() => {
    us = team_with_history()
    tab = us.ann.open_tab("/alerts/{us.cpu}")
    expect tab.is_disabled("Propose")
    tab.type("Threshold to try", "90")
    tab.click("Propose 90%")
    expect tab.is_visible("It would have saved 3 false alarms, and missed 1 real problem.")
    tab.type("Why is this the right threshold?", "Backups run hot.")
    tab.click("Make the proposal")

    expect tab.texts(css("h1, blockquote")) == ["CPU: 80% → 90%", "Backups run hot."]
    expect tab.texts(css(".outcome h2")) == ["3 false alarms saved", "1 real problem missed"]
    expect tab.count(css(".plot .mark")) == 8 and tab.texts(css(".flag")) == ["90%"]

    tab.click("Withdraw")
    tab.click("Withdraw it")
    expect tab.is_visible("ann withdrew this on Mar 1, 2027, 9:00 AM.")
    expect not tab.is_visible("Withdraw")
    _ = us.propose(85)
  })
}

test "only the owner proposes or withdraws, even if the other is a lead or an admin"
    with test_tabs {
  play(() => {
    us = team_with_history()
    others = [copy us.bo, copy us.lee, signed_in("admin")]
    refusal = "Only an alert's owner can make or withdraw a proposal for it."
    for other in others {
      expect other.open_tab("/alerts/{us.cpu}?trying=90").is_visible("Only ann can propose it.")
      expect other.send(Server.proposals.propose(us.cpu, 90, "")) fails e and e.message == refusal
    }

    id = us.propose(90)
    for other in others {
      expect not other.open_tab("/proposals/{id}").is_visible("Withdraw")
      expect other.send(Server.proposals.withdraw(id)) fails e and e.message == refusal
    }
  })
}

test "a proposal has to be higher than the current threshold" {
  play(() => {
    us = team_with_history()
    expect us.propose(each(79.999, 80)) fails e
      and e.message == "A proposal has to be higher than the current threshold, 80%."
    _ = us.propose(80.001)
  })
}

test "an alert has one open proposal at a time" with test_tabs {
  play(() => {
    us = team_with_history()
    _ = us.propose(90)
    expect us.propose(95) fails e and e.message.contains("already has an open proposal")
    tab = us.ann.open_tab("/alerts/{us.cpu}?trying=95")
    expect not tab.is_visible("Propose 95%")
    tab.click("See the open proposal")
    expect tab.is_visible("Waiting for a lead")
  })
}

test "of two proposals and a retirement at once, exactly one goes through" {
  set_time_limit(2m)
  play(() => {
    us = team_with_history()
    replies = race([
      us.ann.new_call(Server.proposals.propose(us.cpu, 85, "")),
      us.ann.new_call(Server.proposals.propose(us.cpu, 90, "")),
      us.lee.new_call(Server.alerts.set_retired(alert_seen_by(us.lee, us.cpu), true)),
    ])

    expect replies.map(reply => reply.status()).sorted() == [200, 400, 400]
    open = us.bo.send(Server.proposals.waiting()).map(it => "{it.proposal.to}")
    winner = replies.find_where(reply => reply.status() == 200) else panic("one goes first")
    expect open.join(",") == ["85", "90", ""][winner]
    expect alert_seen_by(us.bo, us.cpu).value.is_retired == (winner == 2)
  })
}

test "a change of unit that races an adoption never reaches the proposal" {
  set_time_limit(2m)
  play(() => {
    us = team_with_history()
    id = us.propose(90)
    was = copy alert_seen_by(us.ann, us.cpu).value.details
    change = Edit.of(was, AlertDetails { ..was, unit: "s" })
    replies = race([
      us.lee.new_call(adoption(us.lee, id)),
      us.ann.new_call(Server.alerts.update(us.cpu, change, accepts_new_unit: true)),
    ])

    was_changed = replies[1].status() == 200
    expect replies[0].status() == 200 and page_seen_by(us.bo, id).proposal.unit == "%"
    expect was_changed or replies[1].contains("The unit can't change")
    expect alert_seen_by(us.bo, us.cpu).value.details.unit == if was_changed { "s" } else { "%" }
  })
}

test "an open proposal follows the logbook, and a closed one doesn't" {
  play(() => {
    us = team_with_history()
    id = us.propose(90)
    _ = log_alarm(us.bo, us.cpu, 26, 89, :real)
    expect page_seen_by(us.bo, id).replay.missed.size == 2
    us.ann.send(Server.proposals.withdraw(id))
    _ = log_alarm(us.bo, us.cpu, 27, 89, :real)
    expect page_seen_by(us.bo, id).replay.missed.size == 2
  })
}

test "an alert's unit can't change under an open proposal, though its name can" with test_tabs {
  play(() => {
    us = team_with_history()
    id = us.propose(90)
    adopting = adoption(us.lee, id)
    tab = each(copy us.ann, copy us.lee).open_tab("/alerts/{us.cpu}/settings")
    tab.type("Unit", "s")
    tab.click("Save")
    expect tab.texts(css(".field-error"))
      == ["The unit can't change until the open proposal is decided or withdrawn."]

    describe_alert(us.ann, us.cpu, "Processor", "%")
    us.lee.send(adopting)
    expect us.bo.open_tab("/proposals/{id}").texts(css("h1")) == ["Processor: 80% → 90%"]
  })
}

test "a closed proposal reads the same after its alert gets another name and unit" with test_tabs {
  play(() => {
    us = team_with_history()
    describe_alert(us.ann, us.cpu, "Latency", "ms")
    id = us.propose(90)
    match each(Verdict.all) {
      :adopted => us.lee.send(adoption(us.lee, id))
      :rejected => us.lee.send(Server.decisions.reject(id, ""))
      :withdrawn => us.ann.send(Server.proposals.withdraw(id))
    }

    (page, record) = (page_seen_by(us.bo, id), us.bo.send(Server.proposals.closed(none)))
    describe_alert(us.ann, us.cpu, "Backlog", "min")
    expect page_seen_by(us.bo, id) == page and us.bo.send(Server.proposals.closed(none)) == record
    tab = us.bo.open_tab("/proposals/{id}")
    expect tab.texts(css("h1, .missed .peak")) == ["Latency: 80 ms → 90 ms", "88 ms"]

    next = page_seen_by(us.bo, us.propose(95)).proposal
    expect (next.alert, next.unit) == ("Backlog", "min")
  })
}

// A proposal looks its people up by id, and these are the only calls that write a name.
test "the people on a closed proposal can't be renamed or removed" {
  play(() => {
    us = team_with_history()
    id = us.propose(90)
    us.lee.send(adoption(us.lee, id))
    (admin, page, name) = (signed_in("admin"), page_seen_by(us.bo, id), each("ann", "lee"))
    person = id_of(admin, name)
    admin.send(Server.people.set_disabled(person, each(false, true)))
    expect admin.send(Server.people.invite("Mallory", "{name}@example.com", :engineer)) fails _
    expect admin.send(Server.people.withdraw(person)) fails _
    expect page_seen_by(us.bo, id) == page
  })
}

test "a proposal points out the problems that have joined or left its list" with test_tabs {
  play(() => {
    us = team_with_history()
    tab = us.lee.open_tab("/proposals/{us.propose(91)}")
    expect tab.count(css(".drift")) == 0

    relabel_alarm(us.bo, us.leak(), :needless)
    _ = log_alarm(us.bo, us.cpu, 26, 87, :real)
    tab.reload()
    expect tab.texts(css(".joined .peak")) == ["87%"] and tab.texts(css(".left .peak")) == ["88%"]
    expect tab.texts(css(".missed .peak")) == ["87%", "90%"]
    expect tab.texts(css(".saved .badge")) == ["Relabelled"]
  })
}

test "a proposal shows how a missed problem read before it was played down" with test_tabs {
  play(() => {
    us = team_with_history()
    id = us.propose(91)
    was = copy case_seen_by(us.bo, us.leak()).report
    milder = Report { ..was, peak: 80, note: "Nothing much" }
    _ = us.bo.send(Server.alarms.correct(us.leak(), Edit.of(was, milder)))

    tab = us.lee.open_tab("/proposals/{id}")
    expect tab.texts(css(".missed .peak, .missed .note")) == ["90%", "80%", "Nothing much"]
    expect tab.texts(css(".drift .peak, .drift .note")) == ["88%", "A slow leak"]
  })
}

test "whatever is corrected in an alarm, the notice shows exactly if the missed problems differ"
    with test_tabs {
  set_time_limit(2m)
  play(() => {
    us = team_with_history()
    alarm = log_alarm(us.bo, us.cpu, 26, each(85, 95), each(answers))
    id = us.propose(90)
    first = copy page_seen_by(us.lee, id).replay.missed
    was = copy case_seen_by(us.bo, alarm).report
    corrected = each(
      Report { ..was, fired_at: was.fired_at - 1h },
      Report { ..was, peak: 86 },
      Report { ..was, peak: 96 },
      Report { ..was, label: if was.label is :real { :needless } else { :real } },
      Report { ..was, woke_someone: true },
      Report { ..was, note: "An outage" },
    )

    _ = us.bo.send(Server.alarms.correct(alarm, Edit.of(was, corrected)))
    if each(false, true) {
      _ = us.bo.send(Server.alarms.correct(alarm, Edit.of(corrected, was)))
    }

    has_changed = page_seen_by(us.lee, id).replay.missed != first
    expect us.lee.open_tab("/proposals/{id}").count(css(".drift li")) == Int(has_changed)
  })
}

test "the list has the open proposals, oldest first, and the record, newest first" with test_tabs {
  play(() => {
    us = team_with_history()
    tab = us.bo.open_tab("/proposals")
    expect tab.is_visible("Nothing is waiting for a lead.") and tab.count(css("nav .count")) == 0

    memory = add_alert(us.bo, "Memory")
    us.bo.send(Server.proposals.withdraw(us.bo.send(Server.proposals.propose(memory, 99, ""))))
    wait(1s)
    us.lee.send(adoption(us.lee, us.propose(85)))
    _ = us.bo.send(Server.proposals.propose(memory, 95, ""))
    wait(1s)
    _ = us.propose(90)
    tab.reload()
    expect tab.texts(css("nav .count")) == ["2"]
    expect tab.texts(css(".raise")) == ["80% → 95%", "85% → 90%"]
    expect tab.texts(css(".card:last-child .badge"))
      == ["3 false alarms saved", "1 real problem missed"]
    expect tab.texts(css(".card small:not(.muted)"))
      == ["There's no real problem on record to go by.", "2 of these are silent already."]
    expect tab.texts(css("tbody tr > :nth-child(4)")) == ["Adopted", "Withdrawn"]

    tab.visit("/alerts/{us.cpu}")
    expect tab.texts(css("tbody tr > *"))
      == ["Mar 1, 2027", "80% → 85%", "Adopted", "2", "0", "ann", "lee"]
  })
}
