// The problems that a proposal would have missed, had they not been deleted, relabelled or raised.
import calls { Seen }
import test_tabs { BrowserTab, css }
import server/scenarios { kill, start, wait }
import ../share/cases { Answer, Report, answers }
import ../share/readings { Reading }
import ./alarms
import ./helpers/requests {
  add_alert, case_seen_by, correct_alarm, delete_alarm, log_alarm, page_seen_by, race,
  relabel_alarm,
}
import ./helpers/samples { february, report_of }
import ./helpers/team { Team, team }
import ./logbook
import ./main { play }
import ./overview
import ./proposals

with scenarios, test_tabs

// The reading, the note and the present state of each one that's listed.
fn played_down(tab: BrowserTab) -> List<Text> {
  tab.texts(css(".played-down .peak, .played-down .note, .played-down .present"))
}

test "a real problem that's deleted and logged again as a false alarm is still shown" {
  play(() => {
    us = team()
    leak = us.ann.send(Server.alarms.log(us.cpu, report_of(9, 85, :real, note: "Memory leak")))
    delete_alarm(us.ann, leak)
    _ = log_alarm(us.ann, us.cpu, 9, 85, :needless)

    tab = us.lee.open_tab("/proposals/{us.propose(90)}")
    expect tab.texts(css(".outcome h2")) == ["1 false alarm saved", "0 real problems missed"]
    expect played_down(tab)
      == ["85%", "Memory leak", "Now deleted. Last changed Mar 1, 2027, 9:00 AM."]
    expect tab.count(css(".missed ~ .played-down ~ form")) == 1
  })
}

test "a real problem whose reading was raised is shown once, as it first read" {
  play(() => {
    us = team()
    outage = us.ann.send(Server.alarms.log(us.cpu, report_of(9, 85, :real, note: "Outage")))
    correct_alarm(us.ann, outage, it => { (it.peak, it.note) = (87, "Blip") })
    wait(1h)
    correct_alarm(us.ann, outage, it => { it.peak = 95 })

    threshold: Reading = each(85, 90, 96)
    tab = us.ann.open_tab("/proposals/{us.propose(threshold)}")
    expect tab.texts(css(".missed .peak")).size == Int(threshold == 96)
    if threshold == 90 {
      expect tab.has_text(css(".missed"), "1 real problem would still be caught.")
      expect played_down(tab)
        == ["85%", "Outage", "Now a real problem at 95%. Last changed Mar 1, 2027, 10:00 AM."]
    } else {
      expect tab.count(css(".played-down")) == 0
    }
  })
}

test "neither a problem that's missed again nor a deleted false alarm is listed" {
  play(() => {
    us = team()
    problem = log_alarm(us.bo, us.cpu, 9, 85, :real)
    relabel_alarm(us.bo, problem, :needless)
    relabel_alarm(us.bo, problem, :real)
    delete_alarm(us.bo, log_alarm(us.bo, us.cpu, 10, 84, :needless))

    tab = us.ann.open_tab("/proposals/{us.propose(90)}")
    expect tab.texts(css(".outcome h2")) == ["0 false alarms saved", "1 real problem missed"]
    expect tab.count(css(".played-down")) == 0
  })
}

test "a problem that comes and goes doesn't block adoption, and stays on the closed proposal" {
  play(() => {
    us = team()
    missed = log_alarm(us.bo, us.cpu, 9, 88, :real)
    tab = us.lee.open_tab("/proposals/{us.propose(90)}")

    // Lee's screen may or may not have had time to show it as missed.
    fleeting = log_alarm(us.bo, us.cpu, 10, 86, :real)
    wait(each(0s, 5s))
    delete_alarm(us.bo, fleeting)
    wait(each(0s, 5s))
    tab.click("Adopt 90%")
    tab.click("Adopt it anyway")
    expect tab.is_visible("Adopted") and tab.texts(css(".missed .peak")) == ["88%"]
    expect played_down(tab) == ["86%", "Now deleted. Last changed Mar 1, 2027, 9:00 AM."]

    as_closed = tab.texts(css("main"))
    delete_alarm(us.bo, missed)
    if each(false, true) {
      kill()
      start([])
    }

    tab.reload()
    expect tab.texts(css("main")) == as_closed
  })
}

test "deleting an alarm that is or was a real problem first says that proposals will show it" {
  play(() => {
    us = team()
    (first, last) = (each(answers), each(answers))
    id = log_alarm(us.ann, us.cpu, 9, 85, first)
    correct_alarm(us.ann, id, it => { (it.label, it.note) = (last, "On second thoughts") })

    tab = us.ann.open_tab("/alarms/{id}")
    tab.click("Delete")
    was_ever_real = first is :real or last is :real
    expect tab.has_text(css("dialog"), "proposals will still show it") == was_ever_real
    expect tab.has_text(css("dialog"), "as if it had never fired") != was_ever_real
    tab.click("Cancel")
    expect us.ann.send(Server.logbook.one(id)).case.id == id
  })
}

test "it's listed under its logger's name, on its own alert, and an idle save isn't a change" {
  play(() => {
    us = team()
    disk = add_alert(us.ann, "Disk")
    id = log_alarm(us.bo, us.cpu, 9, 85, :real)
    correct_alarm(us.bo, id, it => { (it.label, it.fired_at) = (:needless, february(10)) })
    wait(1h)
    correct_alarm(us.bo, id, _ => {})
    relabel_alarm(us.bo, id, :needless)

    tab = us.ann.open_tab("/proposals/{us.propose(90)}")
    expect tab.texts(css(".played-down .about > *")) == ["Feb 9, 2027, 3:00 AM", "bo"]
    expect played_down(tab)
      == ["85%", "Now a false alarm at 85%. Last changed Mar 1, 2027, 9:00 AM."]
    tab.visit("/proposals/{us.ann.send(Server.proposals.propose(disk, 90, ""))}")
    expect tab.count(css(".played-down")) == 0
  })
}

test "it doesn't hold down the suggested threshold" {
  play(() => {
    us = team()
    _ = (log_alarm(us.ann, us.cpu, 1, 88, :needless), log_alarm(us.ann, us.cpu, 2, 95, :real))
    without_it = us.ann.send(Server.overview.all())
    delete_alarm(us.ann, log_alarm(us.ann, us.cpu, 9, 85, :real))
    expect us.ann.send(Server.overview.all()) == without_it
    expect without_it.standings[0].headroom?.threshold == 95
  })
}

test "a deletion that races a proposal's closing leaves the problem on the record, once" {
  set_time_limit(2m)
  play(() => {
    us = team()
    proposal = us.propose(90)
    case = case_seen_by(us.bo, log_alarm(us.bo, us.cpu, 9, 85, :real))
    replies = race([
      us.bo.new_call(Server.alarms.delete(Seen.of(case))),
      us.ann.new_call(Server.proposals.withdraw(proposal)),
    ])

    page = page_seen_by(us.ann, proposal)
    expect replies.all(reply => reply.status() == 200)
    expect page.replay.missed + page.played_down.map(it => it.case) == [case]
  })
}

// ## Against a model

type Slot = Int where 0 <= it <= 2

// Readings and thresholds come from the same few, so that they often tie.
table Level | percent: Reading {
  lowest    | 82
  low       | 85
  high      | 90
  highest   | 95
}

// `record` logs an alarm in the slot, or corrects the one that's there. `tune` makes a proposal, or
// withdraws the open one.
type Step = record(Slot, Level, Answer) | relabel(Slot) | delete(Slot) | tune(Level)
type Steps = List<Step> where it.size <= 14

// All that an alarm has ever said. `changed` is the minute of its last change.
data Life { id: Text, slot: Slot, versions: List<Report>, changed: Int, is_deleted: Bool = false }

fn Life.present(self) -> Report? {
  if @is_deleted { none } else { @versions.last() }
}

fn is_real_below(report: Report?, threshold: Reading) -> Bool {
  report is some(found) and found.label is :real and found.peak < threshold
}

// An open proposal, with the alarms that were on its list when it was made.
data Tuning { id: Text, threshold: Reading, began_with: List<Text> }

// What `played_down` should read, from the words of the rule.
fn expected_list(lives: [Life], tuning: Tuning) -> List<Text> {
  var lines = List<Text>()
  for life in reverse lives.sorted_by(it => it.slot) {
    first = life.versions.first_where(it => is_real_below(it, tuning.threshold)) else continue
    if is_real_below(life.present(), tuning.threshold) or tuning.began_with.has(life.id) {
      continue
    }

    present = life.present().map(it => "a {it.label.title.lower_ascii()} at {it.peak}%")
    changed = "Mar 1, 2027, 9:{life.changed.zero_pad(2)} AM"
    lines += ["{first.peak}%", first.note, "Now {present else "deleted"}. Last changed {changed}."]
  }

  lines
}

fn expected_counts(lives: [Life], threshold: Reading) -> List<Text> {
  silenced = lives.filter_map(it => it.present()).filter(it => it.peak < threshold)
  missed = silenced.count(it => it.label is :real)
  [
    "{(silenced.size - missed).with_noun("false alarm", "false alarms")} saved",
    "{missed.with_noun("real problem", "real problems")} missed",
  ]
}

// Takes a step that's about an alarm, both on the server and in the model.
fn change_alarm(edit lives: List<Life>, us: Team, step: Step, minute: Int) {
  (:record(slot, _, _) | :relabel(slot) | :delete(slot)) = step else return
  found = lives.find_where(it => it.slot == slot and not it.is_deleted)
  if step is :record(_, level, label) {
    report = report_of(slot + 1, level.percent, label, note: "Written at {minute}")
    if found is some(at) {
      correct_alarm(us.ann, lives[at].id, it => { it = report })
      lives[at].versions.push(report)
    } else {
      id = us.ann.send(Server.alarms.log(us.cpu, report))
      lives.push(Life { id, slot, versions: [report], changed: minute })
    }
  }

  edit life = lives[found else return]
  life.changed = minute
  if step is :relabel(_) {
    was = life.present() else panic("it isn't deleted")
    label: Answer = if was.label is :real { :needless } else { :real }
    relabel_alarm(us.ann, life.id, label)
    life.versions.push(Report { ..was, label })
  } else if step is :delete(_) {
    delete_alarm(us.ann, life.id)
    life.is_deleted = true
  }
}

test "whatever is done to its alarms, a proposal shows each problem that it would have missed" (
  first_levels: (Level, Level),
  steps: Steps,
  last_level: Level,
) {
  set_time_limit(2m)
  play(() => {
    us = team()
    tab = us.ann.open_tab("/")
    var lives = List<Life>(), open: Tuning? = none, closed = Map<Text, List<Text>>()
    beginning: List<Step> = [:record(0, first_levels.0, :real), :record(2, first_levels.1, :real)]
    for minute, step in beginning + steps + [:tune(last_level)] {
      change_alarm(edit lives, us, step, minute)
      if step is :tune(level) {
        if open.take() is some(ending) {
          us.ann.send(Server.proposals.withdraw(ending.id))
          closed[ending.id] = expected_list(lives, ending)
        } else {
          threshold = level.percent
          began_with = lives.filter(it => is_real_below(it.present(), threshold)).map(it => it.id)
          open = Tuning { id: us.propose(threshold), threshold, began_with }
        }
      }

      if open is some(tuning) {
        tab.visit("/proposals/{tuning.id}")
        expect played_down(tab) == expected_list(lives, tuning)
        expect tab.texts(css(".outcome h2")) == expected_counts(lives, tuning.threshold)

        // However it's listed, each is on the screen.
        expect tab.count(css(".missed li, .left li, .played-down li"))
          == lives.count(life => life.versions.any(it => is_real_below(it, tuning.threshold)))
      }

      wait(1m)
    }

    for id, kept in closed {
      tab.visit("/proposals/{id}")
      expect played_down(tab) == kept
    }
  })
}
