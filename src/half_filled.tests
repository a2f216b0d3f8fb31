// Coming back to an alarm that's half filled in.
import test_tabs { BrowserTab, css }
import server/scenarios { wait }
import ../share/cases { Report }
import ./alarms
import ./helpers/samples { report_of, scene_start }
import ./helpers/tabs { fill_in_alarm }
import ./helpers/team { Team, team }
import ./main { play }

with scenarios, test_tabs

// Bo opens the form at 09:00, and fills in all but the time.
fn half_filled(us: Team) -> BrowserTab {
  tab = us.bo.open_tab("/log")
  tab.type("Which alert fired?", "CPU")
  tab.click("It woke someone up")
  fill_in_alarm(tab)
  tab
}

// He leaves for the Logbook or stays, and is back after `meanwhile` and twelve minutes.
fn come_back(tab: BrowserTab, meanwhile: fn()) {
  has_left = each(true, false)
  if has_left { tab.click("Logbook") }
  meanwhile()
  wait(12m)
  if has_left { tab.back() } else { tab.reload() }
}

test "a form that comes back has the time that was shown, so the same alarm isn't logged twice" {
  play(() => {
    us = team()
    tab = half_filled(us)
    come_back(tab, () => {
      _ = us.ann.send(Server.alarms.log(us.cpu, Report {
        ..report_of(1, 85, :real),
        fired_at: scene_start(),
      }))
    })

    expect tab.value("When it fired") == "2027-03-01T09:00"
    tab.click("Log alarm")
    expect tab.texts(css(".field-error")) == ["ann has already logged an alarm at that time."]
    expect us.cases().size == 1
  })
}

test "it's logged for that time, and the next form starts at the present" {
  play(() => {
    us = team()
    tab = half_filled(us)
    come_back(tab, () => {})
    tab.click("Log alarm")
    expect us.cases().map(it => it.report) == [
      Report {
        fired_at: scene_start(),
        peak: 85,
        label: :real,
        woke_someone: true,
        note: "DB down",
      },
    ]

    wait(8m)
    tab.click("Log an alarm")
    expect tab.value("When it fired") == "2027-03-01T09:20"
  })
}

// ## Whatever is entered, and however he comes back

type Entered = nothing | alert | reading | label | tick | note | other_time | time_put_back

fn enter(tab: BrowserTab, entered: Entered) {
  match entered {
    :nothing => {}
    :alert => tab.type("Which alert fired?", "CPU")
    :reading => tab.type("Highest reading", "85")
    :label => tab.click("Yes, a real problem")
    :tick => tab.click("It woke someone up")
    :note => tab.type("What happened", "DB down")
    :other_time => tab.type("When it fired", "2027-03-01T08:30")
    :time_put_back => {
      shown = tab.value("When it fired")
      enter(tab, :note)
      enter(tab, :other_time)
      tab.type("When it fired", shown)
    }
  }
}

type Way = back | reload | reload_then_back | link | address | closed_tab

// Returns the tab that has the form, a minute later.
fn leave_and_return(us: Team, tab: BrowserTab, way: Way) -> BrowserTab {
  wait(1s)  // Chromium's page takes a moment to store what's typed.
  if way is :closed_tab { tab.close() } else if way is not :reload { tab.click("Logbook") }
  wait(1m)
  match way {
    :back => tab.back()
    :reload => tab.reload()
    :reload_then_back => {
      tab.reload()
      tab.back()
    }
    :link => tab.click("Log an alarm")
    :address => tab.visit("/log")
    :closed_tab => return us.bo.open_tab("/log")
  }

  tab
}

// All that the form says but its time.
fn entries(tab: BrowserTab) -> (List<Text>, List<Bool>) {
  (
    ["Which alert fired?", "Highest reading", "What happened"].map(it => tab.value(it)),
    ["Yes, a real problem", "It woke someone up"].map(it => tab.is_checked(it)),
  )
}

test "the form comes back just as he last saw it, or else fresh and at the present" {
  set_time_limit(2m)
  play(() => {
    (us, entered, way) = (team(), each(Entered.all), each(Way.all))
    var tab = us.bo.open_tab("/log")
    blank = entries(tab)
    enter(tab, entered)
    for present in ["2027-03-01T09:01", "2027-03-01T09:02"] {
      seen = (entries(tab), tab.value("When it fired"))
      tab = leave_and_return(us, tab, way)
      found = (entries(tab), tab.value("When it fired"))
      is_back = found.0 != blank or (entered is :other_time and found.1 != present)
      expect found == if is_back { seen } else { (blank, present) }

      // These always bring it back.
      if way is :back | :reload and entered is not :nothing { expect found == seen }
      if way is :closed_tab and entered is :note { expect found == seen }
    }
  })
}

test "two tabs each come back with their own time" {
  play(() => {
    us = team()
    first = half_filled(us)
    wait(5m)
    second = half_filled(us)
    wait(5m)
    for (tab, shown) in [(first, "2027-03-01T09:00"), (second, "2027-03-01T09:05")] {
      tab.reload()
      expect tab.value("When it fired") == shown and tab.value("What happened") == "DB down"
    }
  })
}

test "if the time can't be stored, what was typed is quoted beside a fresh form" {
  play(() => {
    us = team()
    tab = us.bo.open_tab("/log")
    tab.set_storage_full(true)
    enter(tab, :note)
    _ = leave_and_return(us, tab, :back)
    expect tab.value("When it fired") == "2027-03-01T09:01" and tab.value("What happened") == ""
    expect tab.has_text(css("#notices"), "DB down")
  })
}
