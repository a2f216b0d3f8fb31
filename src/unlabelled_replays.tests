// How unlabelled alarms show in replays and proposals.
import test_tabs { BrowserTab, css }
import server/scenarios { becomes_true }
import ../share/readings { Reading }
import ./alarms { log_alarm }
import ./imports { Crew, crew, import_file, unlabelled_file }
import ./labelling { labelling }
import ./main { play }
import ./pager_file { march }
import ./proposals

with scenarios, test_tabs

// The crew, once Ann has imported the March file.
fn imported() -> Crew {
  us = crew()
  _ = import_file(us.ann, march)
  us
}

fn propose(us: Crew, threshold: Reading) -> Text {
  us.ann.send(Server.proposals.propose(us.cpu, threshold, ""))
}

fn score(tab: BrowserTab) -> List<Text> { tab.texts(css(".outcome h2")) }

test "an unlabelled alarm holds down the suggestion, and is listed apart until it's labelled" {
  play(() => {
    us = imported()
    tab = us.ann.open_tab("/")
    expect tab.texts(css("tbody tr > *")) == ["CPU", "ann", "80%", "2", "1", "2 at 85%"]
    expect tab.attribute(css(".bar"), "data-tip") == "66% of its labelled alarms"
    tab.click("2 at 85%")
    expect score(tab) == ["2 false alarms saved", "0 real problems missed"]
    expect tab.has_text(
      css(".hint"),
      "unlabelled alarm that fires today peaked at 85%. Stopping there would silence 2 false alarms",
    )

    three_numbers: List<Text> = [
      "2 false alarms saved",
      "1 real problem missed",
      "1 unlabelled alarm silenced",
    ]
    tab.type("Threshold to try", "90")
    expect score(tab) == three_numbers
    tab.click("Propose 90%")
    expect tab.has_text(
      css("dialog"),
      "missed 1 real problem. It would also have silenced 1 unlabelled alarm.",
    )
    tab.click("Make the proposal")
    expect score(tab) == three_numbers
    expect tab.texts(css(".unlabelled .peak, .unlabelled .note")) == ["85%", "Backup, again"]
    expect ["saved", "missed", "unlabelled_silenced", "unlabelled_firing", "mark"].map(
      kind => tab.count(css(".plot .{kind}"))
    ) == [2, 1, 1, 1, 5]
    expect tab.is_visible("Unlabelled, silenced") and tab.is_visible("Unlabelled, still fires")
    expect us.lee.open_tab(tab.address()).count(css(".missed + .unlabelled ~ form")) == 1
    expect us.bo.open_tab(each("/", "/proposals")).texts(css(".card .badge")) == three_numbers

    us.bo.send(labelling(us.alarm_at(85), :needless))
    expect becomes_true(5s, () => score(tab) == ["3 false alarms saved", "1 real problem missed"])
    tab.visit("/alerts/{us.cpu}")
    expect tab.has_text(
      css(".hint"),
      "real problem that fires today peaked at 88%. Stopping there would silence 3 false alarms",
    )
  })
}

test "a notebook with no unlabelled alarm never mentions one" {
  play(() => {
    us = crew()
    _ = log_alarm(us.bo, us.cpu, 9, 85, :real)
    us.ann.send(Server.proposals.withdraw(propose(us, 90)))
    for path in ["/", "/proposals", "/alerts/{us.cpu}?trying=90", "/proposals/{propose(us, 90)}"] {
      expect not us.lee.open_tab(path).has_text(css("main"), "nlabelled")
    }
  })
}

test "the last 30 days count an unlabelled alarm as neither false nor real" {
  play(() => {
    us = crew()
    _ = import_file(us.ann, march.replace("2026-03", "2027-02"))
    tab = us.bo.open_tab("/")
    expect tab.texts(css(".stats dd:first-of-type")) == ["5", "2", "1", "1"]
    expect tab.is_visible("in the last 30 days, 2 unlabelled")
      and tab.is_visible("67% of those labelled")
  })
}

test "an alert that has only unlabelled alarms has a chart, and nothing to save" {
  play(() => {
    us = crew()
    _ = import_file(us.ann, unlabelled_file([("01T03:00", 85)]))
    expect us.bo.open_tab("/").texts(css("tbody tr > *")) == ["CPU", "ann", "80%", "0", "0", "None"]
    tab = us.bo.open_tab("/proposals/{propose(us, 90)}")
    expect score(tab)
      == ["0 false alarms saved", "0 real problems missed", "1 unlabelled alarm silenced"]
    expect tab.count(css(".plot .mark")) == 1
  })
}
