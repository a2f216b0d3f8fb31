// Trying thresholds on an alert's page.
import test_tabs { css }
import server/scenarios { becomes_true }
import ./helpers/accounts { joined }
import ./helpers/requests { add_alert, adoption, log_alarm, relabel_alarm }
import ./helpers/team { team_with_history }
import ./main { play }

with scenarios, test_tabs

test "a tried threshold shows the false alarms saved beside the real problems missed" {
  play(() => {
    us = team_with_history()
    tab = us.bo.open_tab("/alerts/{us.cpu}")
    expect tab.texts(css(".outcome h2")) == ["0 false alarms saved", "0 real problems missed"]

    tab.type("Threshold to try", "90")
    expect tab.texts(css(".outcome h2")) == ["3 false alarms saved", "1 real problem missed"]
    expect tab.texts(css(".outcome hgroup p")) == [
      "2 woke someone up. 2 false alarms would still fire.",
      "2 real problems would still be caught.",
    ]
    expect tab.texts(css(".saved .peak")) == ["86%", "84%", "81%"]
    expect tab.texts(css(".missed .peak")) == ["88%"]
    expect tab.texts(css(".missed .note")) == ["A slow leak"]

    tab.type("Threshold to try", "90.001")
    expect tab.texts(css(".outcome h2")) == ["4 false alarms saved", "2 real problems missed"]

    tab.type("Threshold to try", "99")
    expect tab.texts(css(".outcome hgroup p")) == [
      "3 woke someone up. 0 false alarms would still fire.",
      "1 real problem would still be caught.",
    ]
  })
}

test "a lower threshold, or one that isn't a number, gets a reason and no score" {
  play(() => {
    us = team_with_history()
    tab = us.bo.open_tab("/alerts/{us.cpu}")
    tab.type("Threshold to try", "79.999")
    expect tab.count(css(".outcome")) == 0
    expect tab.has_text(css("main"), "A threshold below 80% isn't scored.")
    tab.type("Threshold to try", "ninety")
    expect tab.count(css(".outcome")) == 0 and tab.has_text(css("main"), "Enter a number")
  })
}

test "the hint offers the highest threshold that loses nothing, and follows a relabelling" {
  play(() => {
    us = team_with_history()
    tab = us.ann.open_tab("/alerts/{us.cpu}")
    expect tab.has_text(css(".hint"), "peaked at 88%. Stopping there would silence 3 false alarms")
    tab.click("Try 88%")
    expect tab.texts(css(".outcome h2")) == ["3 false alarms saved", "0 real problems missed"]

    relabel_alarm(us.bo, us.leak(), :needless)
    expect becomes_true(
      5s,
      () => tab.has_text(css(".hint"), "at 90%. Stopping there would silence 4 "),
    )
  })
}

test "a long list of savings is folded, and one of missed problems isn't" {
  play(() => {
    ann = joined("ann")
    cpu = add_alert(ann)
    for day in 1..=14 {
      _ = log_alarm(ann, cpu, day, 85, if day <= 7 { :needless } else { :real })
    }

    tab = ann.open_tab("/alerts/{cpu}?trying=90")
    expect tab.count(css(".saved li")) == 5 and tab.count(css(".missed li")) == 7
    expect tab.has_text(css(".hint"), "No false alarm can be silenced without losing it.")
    tab.click("Show all 7")
    expect tab.count(css(".saved li")) == 7
  })
}

test "a replay says when it has no alarms, or no real problems, to go on" {
  play(() => {
    ann = joined("ann")
    cpu = add_alert(ann)
    tab = ann.open_tab("/alerts/{cpu}")
    expect tab.has_text(css("main"), "There's nothing to replay yet.")
    _ = log_alarm(ann, cpu, 1, 85, :needless)
    expect becomes_true(5s, () => tab.count(css(".plot .noisy")) == 1)
    expect tab.has_text(css("main"), "can't say what would be missed")
    expect tab.count(css(".hint")) == 0
  })
}

test "the slider moves the line, and each mark shows where its alarm falls" {
  play(() => {
    us = team_with_history()
    tab = us.bo.open_tab("/alerts/{us.cpu}")
    tab.type("Slide the threshold", "90")
    expect tab.value("Threshold to try") == "90" and tab.texts(css(".flag")) == ["90%"]
    expect tab.texts(css(".tick")) == ["80", "85", "90", "95", "100"]
    expect tab.attribute(css(".band"), "style") == "bottom: 0%; height: 50%;"
    expect tab.count(css(".plot .saved")) == 3 and tab.count(css(".plot .noisy")) == 2
    expect tab.count(css(".plot .caught")) == 2
    expect tab.texts(css(".dates > span")) == ["Feb 1, 2027", "Feb 25, 2027"]

    // The leak peaked at 88 on the 11th, in a chart of 80 to 100 from the 1st to the 25th.
    expect tab.attribute(css(".plot .missed"), "style") == "left: 42%; bottom: 40%;"
    expect tab.attribute(css(".plot .missed"), "data-tip") == "88%, Feb 11, 2027, 3:00 AM"
  })
}

test "after a raise, the band starts at the new threshold, and the closest calls come first" {
  play(() => {
    us = team_with_history()
    us.lee.send(adoption(us.lee, us.propose(85)))
    _ = log_alarm(us.bo, us.cpu, 26, 83, :needless)
    for path in ["/alerts/{us.cpu}?trying=90", "/proposals/{us.propose(90)}"] {
      tab = us.bo.open_tab(path)
      expect tab.attribute(css(".band"), "style") == "bottom: 25%; height: 25%;"
      expect tab.is_visible("Up from 85%")
      expect tab.texts(css(".saved .peak")) == ["86%", "84%", "83%", "81%"]
    }
  })
}
