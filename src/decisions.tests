import calls { Edit }
import tasks
import test_tabs { css }
import server/scenarios { Call, becomes_true, wait }
import ../share/cases { Report }
import ../share/readings { Reading }
import ./alarms
import ./helpers/accounts { invited, signed_in }
import ./helpers/requests {
  add_alert, adoption, case_seen_by, correct_alarm, log_alarm, page_seen_by, race, relabel_alarm,
}
import ./helpers/samples { report_of }
import ./helpers/team { Team, team_with_history }
import ./main { play }
import ./people
import ./proposals

with scenarios

// ## Deciding

test "a lead adopts a proposal, once they've accepted what it would have missed" with test_tabs {
  play(() => {
    us = team_with_history()
    tab = us.lee.open_tab("/proposals/{us.propose(90)}")
    tab.type("A note for the record", "The memory alert covers leaks.")
    tab.click("Adopt 90%")
    expect tab.has_text(css("dialog"), "1 real problem on record would have gone unnoticed.")
    tab.click("Cancel")
    expect us.threshold() == 80

    tab.click("Adopt 90%")
    tab.click("Adopt it anyway")
    expect tab.has_text(css(".ending"), "lee adopted this on Mar 1, 2027")
    expect tab.is_visible("The memory alert covers leaks.") and not tab.is_visible("Reject")
    expect us.threshold() == 90
  })
}

test "a rejection leaves the threshold alone, and the owner can try again" with test_tabs {
  play(() => {
    us = team_with_history()
    tab = us.lee.open_tab("/proposals/{us.propose(90)}")
    tab.click("Reject")
    expect tab.is_visible("Rejected") and us.threshold() == 80

    tab.visit("/proposals/{us.propose(88)}")
    tab.click("Adopt 88%")
    expect tab.is_visible("Adopted") and us.threshold() == 88
  })
}

test "an engineer can't decide a proposal, even their own" with test_tabs {
  play(() => {
    us = team_with_history()
    id = us.propose(90)
    for engineer in [copy us.ann, copy us.bo] {
      expect not engineer.open_tab("/proposals/{id}").is_visible("Reject")
      for call in [adoption(engineer, id), Server.decisions.reject(id, "")] {
        expect engineer.send(call) fails e
          and e.message == "Only a lead can adopt or reject a proposal."
      }
    }
  })
}

test "after an adoption, the old threshold isn't scored and the silenced alarms are marked"
    with test_tabs {
  play(() => {
    us = team_with_history()
    us.lee.send(adoption(us.lee, us.propose(90)))
    expect us.propose(85) fails e and e.kind is :invalid
    _ = log_alarm(us.bo, us.cpu, 26, 83, :needless)

    tab = us.ann.open_tab("/alerts/{us.cpu}?trying=91")
    expect tab.texts(css(".outcome h2")) == ["5 false alarms saved", "2 real problems missed"]
    expect tab.has_text(css(".saved hgroup"), "4 are already silent at 90%.")
    expect tab.has_text(css(".missed hgroup"), "1 is already silent at 90%.")
    expect tab.count(css(".cases .badge", text: "Already silent")) == 5
    tab.type("Threshold to try", "85")
    expect tab.count(css(".outcome")) == 0
  })
}

// ## A list that changes

// Each starts from a list of one, and leaves it with `size_after`.
table ListChange | size_after: Int {
  logged         | 2
  relabelled_in  | 2
  relabelled_out | 0
  corrected      | 0
  reworded       | 1
  deleted        | 0
  swapped        | 1
}

fn calls_for(change: ListChange, us: Team, false_alarm: Str) -> List<Call> {
  leak = case_seen_by(us.bo, us.leak())
  relabel_in = Server.alarms.relabel(Seen.of(case_seen_by(us.bo, false_alarm)), :real)
  relabel_out = Server.alarms.relabel(Seen.of(leak), :needless)
  match change {
    :logged => [us.bo.new_call(Server.alarms.log(us.cpu, report_of(26, 89.999, :real)))]
    :relabelled_in => [us.bo.new_call(relabel_in)]
    :relabelled_out => [us.bo.new_call(relabel_out)]
    :corrected | :reworded => {
      report = if change is :corrected {
        Report { ..leak.report, peak: 90 }
      } else {
        Report { ..leak.report, note: "An outage" }
      }

      [us.bo.new_call(Server.alarms.correct(leak.id, Edit.of(leak.report, report)))]
    }
    :deleted => [us.bo.new_call(Server.alarms.delete(Seen.of(leak)))]
    :swapped => [us.bo.new_call(relabel_in), us.bo.new_call(relabel_out)]
  }
}

test "adoption is refused however the list of missed problems has changed" {
  play(() => {
    us = team_with_history()
    false_alarm = log_alarm(us.bo, us.cpu, 27, 82, :needless)
    id = us.propose(90)
    stale = adoption(us.lee, id)
    for call in calls_for(each(ListChange.all), us, false_alarm) {
      expect call.send().status() == 200
    }

    expect us.lee.send(stale) fails e and e.message == list_has_changed
    expect us.threshold() == 80 and page_seen_by(us.lee, id).proposal.ending is none

    us.lee.send(adoption(us.lee, id))
    expect us.threshold() == 90
  })
}

test "alarms that aren't missed problems don't block adoption" {
  play(() => {
    us = team_with_history()
    adopting = adoption(us.lee, us.propose(90))
    _ = log_alarm(us.bo, us.cpu, 26, 85, :needless)
    _ = log_alarm(us.bo, us.cpu, 27, 90, :real)
    _ = log_alarm(us.bo, add_alert(us.bo, "Memory"), 28, 85, :real)
    us.lee.send(adopting)
    expect us.threshold() == 90
  })
}

test "a problem that's logged while the adoption is on its way stops it" with test_tabs {
  play(() => {
    us = team_with_history()
    tab = us.lee.open_tab("/proposals/{us.propose(88)}")
    tab.set_network(:late_request(2s))
    tab.click("Adopt 88%")
    _ = log_alarm(us.bo, us.cpu, 26, 87, :real)
    expect becomes_true(10s, () => tab.has_text(css("body"), "missed problems has changed"))
    expect becomes_true(10s, () => tab.texts(css(".missed .peak")) == ["87%"])
    expect us.threshold() == 80

    wait(5s)
    tab.click("Adopt 88%")
    tab.click("Adopt it anyway")
    expect us.threshold() == 88
  })
}

test "a problem that appears behind the question stops the adoption once" with test_tabs {
  play(() => {
    us = team_with_history()
    tab = us.lee.open_tab("/proposals/{us.propose(90)}")
    tab.click("Adopt 90%")
    _ = log_alarm(us.bo, us.cpu, 26, 87, :real)
    wait(5s)
    tab.click("Adopt it anyway")
    expect tab.has_text(css("body"), "has changed since") and us.threshold() == 80
    expect tab.texts(css(".missed .peak")) == ["87%", "88%"]

    tab.click("Adopt 90%")
    tab.click("Adopt it anyway")
    expect us.threshold() == 90
  })
}

test "every missed problem that's adopted was drawn in full, however many there are"
    with test_tabs {
  play(() => {
    us = team_with_history()
    id = us.propose(90)
    for day in 1..=12 {
      report = report_of(day, Reading(80 + day % 9), :real, note: "Outage {day}")
      _ = us.ann.send(Server.alarms.log(us.cpu, Report {
        ..report,
        fired_at: report.fired_at - 1h,
      }))
    }

    tab = us.lee.open_tab("/proposals/{id}")
    drawn = (tab.texts(css(".missed .peak")), tab.texts(css(".missed .note")))
    tab.click("Adopt 90%")
    expect tab.has_text(css("dialog"), "13 real problems on record")
    tab.click("Adopt it anyway")

    kept = page_seen_by(us.bo, id).replay.missed.map(case => case.report)
    expect us.threshold() == 90 and kept.size == 13
    expect drawn == (kept.map(it => "{it.peak}%"), kept.map(it => it.note))
  })
}

test "a problem that joins the list while the lead reads it stops their next press" with test_tabs {
  play(() => {
    us = team_with_history()
    tab = us.lee.open_tab("/proposals/{us.propose(90)}")
    _ = log_alarm(us.bo, us.cpu, 26, 87, :real)
    wait(5s)
    for threshold_after in [Reading(80), 90] {
      tab.click("Adopt 90%")
      tab.click("Adopt it anyway")
      expect us.threshold() == threshold_after
    }
  })
}

test "a list that changes while the lead reads it stops their next press" with test_tabs {
  play(() => {
    us = team_with_history()
    tab = us.lee.open_tab("/proposals/{us.propose(90)}")
    tab.type("A note for the record", "Agreed.")
    relabel_alarm(us.bo, us.leak(), :needless)
    expect becomes_true(10s, () => tab.count(css(".missed .peak")) == 0)
    tab.click("Adopt 90%")
    expect tab.has_text(css("body"), "has changed since") and us.threshold() == 80
    tab.click("Adopt 90%")
    expect us.threshold() == 90 and tab.has_text(css(".ending"), "Agreed.")
  })
}

test "a problem that leaves the list and comes back unchanged stops their next press too"
    with test_tabs {
  play(() => {
    us = team_with_history()
    tab = us.lee.open_tab("/proposals/{us.propose(90)}")
    leak = us.leak()
    for peak in [Reading(95), 88] {
      correct_alarm(us.bo, leak, it => { it.peak = peak })
      wait(5s)
    }

    for threshold_after in [Reading(80), 90] {
      tab.click("Adopt 90%")
      tab.click("Adopt it anyway")
      expect us.threshold() == threshold_after
    }
  })
}

// ## At the same time

test "of two leads and the owner who close a proposal at once, exactly one succeeds" {
  set_time_limit(2m)
  play(() => {
    us = team_with_history()
    (mo, id) = (invited("mo", :lead).0, us.propose(90))
    replies = race([
      us.lee.new_call(adoption(us.lee, id)),
      mo.new_call(Server.decisions.reject(id, "")),
      us.ann.new_call(Server.proposals.withdraw(id)),
    ])

    winner = replies.find_where(reply => reply.status() == 200) else panic("one goes first")
    expect replies.count(reply => reply.contains("has already")) == 2
    expect page_seen_by(mo, id).proposal.ending?.by == ["lee", "mo", "ann"][winner]
    expect us.threshold() == if winner == 0 { 90 } else { 80 }
  })
}

test "an adoption that races a change to the list is either refused or saved without it" {
  set_time_limit(2m)
  play(() => {
    us = team_with_history()
    false_alarm = log_alarm(us.bo, us.cpu, 27, 82, :needless)
    id = us.propose(90)
    seen = page_seen_by(us.lee, id).replay.missed
    change = each(ListChange.all)
    replies = race([us.lee.new_call(adoption(us.lee, id))] + calls_for(change, us, false_alarm))

    was_adopted = replies[0].status() == 200
    expect was_adopted or replies[0].contains(list_has_changed)
    expect replies[1..].all(reply => reply.status() == 200)
    expect us.threshold() == if was_adopted { 90 } else { 80 }
    missed = page_seen_by(us.lee, id).replay.missed
    expect if was_adopted {
      missed == seen
    } else {
      missed != seen and missed.size == change.size_after
    }
  })
}

test "an adoption whose reply is lost isn't reported as refused" with test_tabs {
  play(() => {
    us = team_with_history()
    tab = us.lee.open_tab("/proposals/{us.propose(88)}")
    tab.set_network(each(:lost_request(1), :lost_reply(1), :repeat(5s)))
    tab.click("Adopt 88%")
    wait(45s)
    expect tab.is_visible("Adopted") and not tab.has_text(css("body"), "has already")
    expect us.threshold() == 88
  })
}

test "a proposal and its threshold change together, even if the server or its disk fails" {
  play(() => {
    us = team_with_history()
    id = us.propose(90)
    (same_call, adopting) = (us.lee.with_header("idempotency-key", "k1"), adoption(us.lee, id))
    _ = simulate(() => same_call.post_call(adopting))
    expect (us.threshold() == 90) == (page_seen_by(us.lee, id).proposal.ending is not none)
    same_call.send(adopting)
    expect us.threshold() == 90
  })
}

test "a lead who has been demoted can't adopt from a page that's still open" {
  play(() => {
    us = team_with_history()
    (mo, mo_id) = invited("mo", :lead)
    adopting = adoption(mo, us.propose(90))
    signed_in("admin").send(Server.people.set_role(mo_id, :engineer))
    expect mo.send(adopting) fails e and e.kind is :forbidden
  })
}
