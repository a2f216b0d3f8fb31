// How unlabelled alarms show in replays and proposals.
import calls { Seen }
import test_tabs { BrowserTab, css }
import server/scenarios { becomes_true, kill, start, wait }
import ../share/readings { Reading }
import ../share/replay { list_has_changed, unlabelled_have_changed }
import ./decisions { Review }
import ./helpers/pager_files { cpu_file, march }
import ./helpers/requests {
  adoption, confirmation, delete_alarm, import_file, labelling, log_alarm, page_seen_by, race,
}
import ./helpers/team { Team, team }
import ./main { play }
import ./proposals

with scenarios, test_tabs

// The team, once Ann has imported the March file.
fn imported() -> Team {
  us = team()
  _ = import_file(us.ann, march)
  us
}

fn score(tab: BrowserTab) -> List<Text> { tab.texts(css(".outcome h2")) }

test "an unlabelled alarm holds down the suggestion, and is listed apart until it's labelled" {
  play(() => {
    us = imported()
    tab = us.ann.open_tab("/")
    expect tab.texts(css("tbody tr > *"))
      == ["CPU", "ann", "80%", "2", "1", "2 to label", "2 at 85%"]
    expect tab.attribute(css(".bar"), "data-tip") == "66% of its labelled alarms"
    tab.click("2 at 85%")
    expect score(tab) == ["2 false alarms saved", "0 real problems missed"]
    expect tab.has_text(
      css(".hint"),
      "unlabelled alarm that fires today peaked at 85%. Stopping there would silence 2 false alarms",
    )

    three_numbers: List<Text> = [
      "2 false alarms saved",
      "1 real problem missed",
      "1 unlabelled alarm silenced",
    ]
    tab.type("Threshold to try", "90")
    expect score(tab) == three_numbers
    tab.click("Propose 90%")
    expect tab.has_text(
      css("dialog"),
      "missed 1 real problem. It would also have silenced 1 unlabelled alarm.",
    )
    tab.click("Make the proposal")
    expect score(tab) == three_numbers
    expect tab.texts(css(".unlabelled .peak, .unlabelled .note")) == ["85%", "Backup, again"]
    expect ["saved", "missed", "unlabelled_silenced", "unlabelled_firing", "mark"].map(
      kind => tab.count(css(".plot .{kind}"))
    ) == [2, 1, 1, 1, 5]
    expect tab.is_visible("Unlabelled, silenced") and tab.is_visible("Unlabelled, still fires")
    expect us.lee.open_tab(tab.address()).count(css(".missed + .unlabelled ~ form")) == 1
    expect us.bo.open_tab(each("/", "/proposals")).texts(css(".card .badge")) == three_numbers

    us.bo.send(labelling(us.alarm_at(85), :needless))
    expect becomes_true(5s, () => score(tab) == ["3 false alarms saved", "1 real problem missed"])
    tab.visit("/alerts/{us.cpu}")
    expect tab.has_text(
      css(".hint"),
      "real problem that fires today peaked at 88%. Stopping there would silence 3 false alarms",
    )
  })
}

test "a notebook with no unlabelled alarm only mentions them in the alerts' count" {
  play(() => {
    us = team()
    _ = log_alarm(us.bo, us.cpu, 9, 85, :real)
    us.ann.send(Server.proposals.withdraw(us.propose(90)))
    (id, home) = (us.propose(90), us.lee.open_tab("/"))
    expect home.texts(css("main")).join("").split_text("nlabelled").list().size == 2
    expect home.texts(css("tr > :nth-child(6)")) == ["Unlabelled", "0"]
    for path in ["/proposals", "/alerts/{us.cpu}?trying=90", "/proposals/{id}"] {
      expect not us.lee.open_tab(path).has_text(css("main"), "nlabelled")
    }
  })
}

test "the last 30 days count an unlabelled alarm as neither false nor real" {
  play(() => {
    us = team()
    _ = import_file(us.ann, march.replace("2026-03", "2027-02"))
    tab = us.bo.open_tab("/")
    expect tab.texts(css(".stats dd:first-of-type")) == ["5", "2", "1", "1"]
    expect tab.is_visible("in the last 30 days, 2 unlabelled")
      and tab.is_visible("67% of those labelled")
  })
}

test "an alert that has only unlabelled alarms has a chart, and nothing to save" {
  play(() => {
    us = team()
    _ = import_file(us.ann, cpu_file(["01T03:00Z,85"]))
    expect us.bo.open_tab("/").texts(css("tbody tr > *"))
      == ["CPU", "ann", "80%", "0", "0", "1 to label", "None"]
    tab = us.bo.open_tab("/proposals/{us.propose(90)}")
    expect score(tab)
      == ["0 false alarms saved", "0 real problems missed", "1 unlabelled alarm silenced"]
    expect tab.count(css(".plot .mark")) == 1
  })
}

// ## Adopting

// Presses Adopt and accepts. Returns the question.
fn adopt(tab: BrowserTab, threshold: Str) -> Text {
  tab.click("Adopt {threshold}")
  question = tab.texts(css("dialog p")).join("")
  tab.click("Adopt it anyway")
  question
}

test "an unlabelled alarm that joins the list stops the adoption once, and the record keeps the list" {
  play(() => {
    us = imported()
    tab = us.lee.open_tab("/proposals/{us.propose(86)}")

    // Lee's screen may or may not have had time to show it.
    _ = import_file(us.bo, cpu_file(["10T03:00Z,83"]))
    wait(each(0s, 5s))
    _ = adopt(tab, "86%")
    expect tab.has_text(css("body"), unlabelled_have_changed) and us.threshold() == 80

    wait(5s)
    expect adopt(tab, "86%").starts_with("2 unlabelled alarms would have been silenced")
    expect us.threshold() == 86 and tab.texts(css(".unlabelled .peak")) == ["83%", "85%"]

    as_closed = tab.texts(css("main"))
    us.bo.send(labelling(us.alarm_at(83), :real))
    if each(false, true) {
      kill()
      start([])
    }

    tab.reload()
    expect tab.texts(css("main")) == as_closed
    tab.visit("/proposals")
    expect tab.texts(css("tbody tr > :nth-child(6)")) == ["2 unlabelled 0"]
    tab.visit("/")
    expect tab.texts(css("tbody tr > :nth-child(5)"))
      == ["1 more now silent 1 unlabelled now silent 1"]

    _ = us.propose(90)
    tab.reload()
    expect tab.is_visible("4 of these are silent already.")
  })
}

test "one that would survive, or that came and went, doesn't stop the adoption" {
  play(() => {
    us = imported()
    tab = us.lee.open_tab("/proposals/{us.propose(86)}")
    peak: Reading = each(86, 83)
    _ = import_file(us.bo, cpu_file(["10T03:00Z,{peak}"]))
    wait(5s)
    if peak == 83 { delete_alarm(us.bo, us.alarm_at(83)) }
    wait(5s)
    expect adopt(tab, "86%").starts_with("1 unlabelled alarm would") and us.threshold() == 86
  })
}

test "the lead is asked about both lists, and may say no" {
  play(() => {
    us = imported()
    tab = us.lee.open_tab("/proposals/{us.propose(90)}")
    tab.click("Adopt 90%")
    expect tab.texts(css("dialog p")) == [
      "1 real problem on record would have gone unnoticed. 1 unlabelled alarm would have been silenced, and may have been real. An adoption can't be undone.",
    ]
    tab.click("Cancel")
    expect us.threshold() == 80
  })
}

test "one that leaves the list as the lead reads it stops their next press" {
  play(() => {
    us = imported()
    tab = us.lee.open_tab("/proposals/{us.propose(86)}")
    us.bo.send(labelling(us.alarm_at(85), :needless))
    wait(5s)
    tab.click("Adopt 86%")
    expect tab.has_text(css("body"), unlabelled_have_changed) and us.threshold() == 80
    tab.click("Adopt 86%")
    expect us.threshold() == 86
  })
}

type Change = joins | labelled_false | labelled_real | deleted | swapped

test "the server refuses an adoption however the unlabelled alarms have changed" {
  play(() => {
    us = imported()
    (id, change) = (us.propose(86), each(Change.all))
    stale = adoption(us.lee, id)
    if change is :joins | :swapped { _ = import_file(us.bo, cpu_file(["10T03:00Z,85.999"])) }

    if change is :deleted | :swapped { delete_alarm(us.ann, us.alarm_at(85)) }
    if change is :labelled_false { us.bo.send(labelling(us.alarm_at(85), :needless)) }
    if change is :labelled_real { us.bo.send(labelling(us.alarm_at(85), :real)) }

    refusal = if change is :labelled_real { list_has_changed } else { unlabelled_have_changed }
    expect us.lee.send(stale) fails e and e.message == refusal
    us.lee.send(adoption(us.lee, id))
  })
}

test "a page that knows nothing of unlabelled alarms can't adopt past one" {
  play(() => {
    us = imported()
    blind = Review { proposal_id: us.propose(86), missed: [] }
    expect us.lee.send(Server.decisions.adopt(Seen.of(blind), "")) fails e
      and e.message == unlabelled_have_changed
  })
}

test "an adoption that races an import is either refused or saved without its alarm" {
  set_time_limit(2m)
  play(() => {
    us = imported()
    id = us.propose(86)
    replies = race([
      us.lee.new_call(adoption(us.lee, id)),
      us.bo.new_call(confirmation(us.bo, cpu_file(["10T03:00Z,83"]))),
    ])

    was_adopted = replies[0].status() == 200
    expect replies[1].status() == 200 and (us.threshold() == 86) == was_adopted
    expect page_seen_by(us.lee, id).replay.unlabelled_silenced.size
      == if was_adopted { 1 } else { 2 }
  })
}
