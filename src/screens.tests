// What every screen has to cope with.
import calls { Seen }
import test_tabs { css, open_blank_tab, open_tab }
import server/scenarios
import ../share/cases { Report }
import ./alarms
import ./alerts { AlertDetails }
import ./helpers/accounts { joined, sign_in_by_form }
import ./helpers/pager_files { march }
import ./helpers/requests { add_alert, import_file, relabel_alarm }
import ./helpers/samples { report_of }
import ./helpers/tabs { choose_file }
import ./helpers/team { team, team_with_history }
import ./imports
import ./main { play }
import ./proposals

with scenarios, test_tabs

test "a visitor gets the sign-in form in place of each screen" {
  play(() => {
    us = team_with_history()
    proposal = us.propose(90)
    for path in [
      "/",
      "/log",
      "/new-alert",
      "/import",
      "/unlabelled",
      "/alarms",
      "/alarms/{us.leak()}",
      "/alerts/{us.cpu}",
      "/proposals",
      "/proposals/{proposal}",
    ] {
      tab = open_tab(path, browser: "visitor")
      expect tab.is_visible("Sign in") and not tab.has_text(css("body"), "CPU")
    }
  })
}

test "a link to something that isn't there says so" {
  play(() => {
    ann = joined("ann")
    expect ann.open_tab("/alerts/x").is_visible("There's no such alert.")
    expect ann.open_tab("/proposals/x").is_visible("There's no such proposal.")
    expect ann.open_tab("/alarms/x").is_visible("There's no such alarm. It may have been deleted.")
  })
}

test "no link in the top bar loses what's typed: it stays, or it's there again after Back" {
  set_time_limit(2m)
  play(() => {
    us = team_with_history()
    for (path, field) in [
      ("/log", "What happened"),
      ("/log?alert={us.cpu}", "What happened"),
      ("/new-alert", "What it watches"),
      ("/alerts/{us.cpu}/settings", "What it watches"),
      ("/proposals/{us.propose(90)}", "A note for the record"),
      ("/people", "Their name"),
    ] {
      for target in ["/alarms", "/people", "/log", "/account"] {
        (tab, typed) = (us.lee.open_tab(path), "On {path}, before {target}")
        tab.type(field, typed)
        tab.click(css("header.night a[href='{target}']"))
        if target != path.cut('?').0 { tab.back() }
        expect tab.value(field) == typed
        tab.close()
      }
    }
  })
}

test "a time that's typed in one zone is read correctly in another" {
  play(() => {
    ann = joined("ann")
    tokyo = open_blank_tab(browser: "tokyo")
    tokyo.set_time_zone("Asia/Tokyo")
    tokyo.visit("/log?alert={add_alert(ann)}")
    sign_in_by_form(tokyo, "ann", "a-password")
    expect tokyo.value("When it fired") == "2027-03-01T18:00"
    tokyo.type("When it fired", "2027-03-01T03:30")
    tokyo.type("Highest reading", "85")
    tokyo.click("No, a false alarm")
    tokyo.click("Log alarm")
    expect tokyo.is_visible("Mar 1, 2027, 3:30 AM")
    expect ann.open_tab("/alarms").is_visible("Feb 28, 2027, 6:30 PM")
  })
}

test "a reading is never guessed at or rounded" {
  play(() => {
    ann = joined("ann")
    tab = ann.open_tab("/log?alert={add_alert(ann)}")
    tab.type("Highest reading", each("1,200", "89.9999", "90%"))
    tab.click("Yes, a real problem")
    tab.click("Log alarm")
    expect tab.texts(css(".field-error"))
      == ["This must be a plain number, such as 1200.5, with up to three decimal places."]
  })
}

test "the longest names and the largest numbers fit on a phone" {
  set_time_limit(2m)
  play(() => {
    ann = joined("ann")
    details = AlertDetails {
      name: "n".repeat(80),
      unit: "u".repeat(12),
      description: "d".repeat(500),
    }

    alert = ann.send(Server.alerts.add(details, 900_000_000_000))
    report = Report { ..report_of(1, 900_000_000_000.125, :real), note: "w".repeat(500) }
    alarm = ann.send(Server.alarms.log(alert, report))
    file =
      "alert,fired_at,peak,note\n{details.name},2026-03-01T03:00Z,900000000000.125,{report.note}"
    _ = ann.send(
      Server.imports.confirm(Seen.of(ann.send(Server.imports.preview(file))), "f".repeat(255), file)
    )
    proposal = ann.send(Server.proposals.propose(alert, 1_000_000_000_000, "r".repeat(500)))

    tab = ann.open_tab("/")
    tab.resize(390, 800)
    for path in [
      "/",
      "/log",
      "/import",
      "/unlabelled",
      "/alarms",
      "/alarms/{alarm}",
      "/alerts/{alert}",
      "/proposals",
      "/proposals/{proposal}",
    ] {
      tab.visit(path)
      expect (path, tab.overflows_horizontally(css("html"))) == (path, false)
    }

    tab.visit("/import")
    choose_file(tab, "f".repeat(255), file.replace("03-01", "03-02") + "\n{"x".repeat(500)},,,")
    expect tab.is_visible("Import 1 alarm") and not tab.overflows_horizontally(css("html"))

    choose_file(
      tab,
      "labels.csv",
      "alert,fired_at,peak,label\n{details.name},{report.fired_at},{report.peak},false",
    )
    expect tab.is_visible("1 label would change") and not tab.overflows_horizontally(css("html"))

    relabel_alarm(ann, alarm, :needless)
    choose_file(
      tab,
      "real.csv",
      "alert,fired_at,peak,label\n{details.name},{report.fired_at + 1s},0,real",
    )
    expect tab.is_visible("1 real problem is kept out")
      and not tab.overflows_horizontally(css("html"))
  })
}

test "no run of clicks and typing breaks a screen" {
  set_time_limit(2m)
  play(() => {
    us = team_with_history()
    tab = if each(true, false) {
      us.ann.open_tab("/alerts/{us.cpu}")
    } else {
      us.lee.open_tab("/proposals/{us.propose(90)}")
    }

    tab.run_random_steps(60)
  })
}

test "nor does one among unlabelled alarms" {
  set_time_limit(2m)
  play(() => {
    us = team()
    _ = import_file(us.ann, march)
    us.ann.open_tab("/unlabelled").run_random_steps(40)
  })
}
