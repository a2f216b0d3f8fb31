import test_tabs { BrowserTab, css }
import server/scenarios { wait }
import ./alerts
import ./helpers/accounts { joined, signed_in }
import ./helpers/pager_files { march }
import ./helpers/requests { add_alert, adoption, alert_seen_by, import_file, log_alarm }
import ./helpers/team { team, team_with_history }
import ./main { play }

with scenarios, test_tabs

fn row(tab: BrowserTab, number: Int) -> List<Text> {
  tab.texts(css("tbody tr:nth-child({number}) > *"))
}

test "an empty notebook explains itself" {
  play(() => {
    expect joined("ann").open_tab("/").is_visible("Log each alarm")
  })
}

test "the totals cover every alert, for the last 30 days" {
  play(() => {
    us = team_with_history()
    earlier = us.bo.open_tab("/")
    expect earlier.texts(css(".stats dd:first-of-type")) == ["9", "5", "3", "4"]
    earlier.close()

    // On March 4, the alarms of February 1 and 2 have just dropped out.
    wait(72h)
    tab = signed_in("bo").open_tab("/")
    expect tab.texts(css(".stats dd:first-of-type")) == ["7", "4", "2", "3"]
    expect tab.is_visible("57% of them")
  })
}

test "the table has the noisiest alert first, with what it could save" {
  play(() => {
    us = team_with_history()
    _ = log_alarm(us.bo, add_alert(us.lee, "Backlog"), 1, 85, :needless)
    tab = us.bo.open_tab("/")
    expect row(tab, 1) == ["CPU", "ann", "80%", "5", "3", "0", "3 at 88%"]
    expect row(tab, 2) == ["Backlog", "lee", "80%", "1", "0", "0", "No real problem to go by"]
    expect row(tab, 3) == ["Disk", "bo", "80%", "0", "1", "0", "None"]
    expect tab.attribute(css("tr:first-child .bar > span"), "style") == "width: 62%;"
    tab.click("3 at 88%")
    expect tab.value("Threshold to try") == "88"
  })
}

test "after an adoption, the table shows the real problems that it has silenced" {
  play(() => {
    us = team_with_history()
    id = us.propose(89)
    tab = us.lee.open_tab("/")
    expect tab.is_visible("The proposal for CPU")
    us.lee.send(adoption(us.lee, id))
    tab.reload()
    expect row(tab, 1) == ["CPU", "ann", "89%", "2", "1 more now silent 2", "0", "None"]
    expect not tab.is_visible("The proposal for CPU")
  })
}

test "the table counts each alert's unlabelled alarms that fire today, and links to them" {
  play(() => {
    us = team()
    _ = add_alert(us.lee, "Disk")
    _ = import_file(us.ann, march + "\nDisk,2026-03-01T03:00Z,99,,,,")
    tab = us.bo.open_tab("/")
    expect row(tab, 1) == ["CPU", "ann", "80%", "2", "1", "2 to label", "2 at 85%"]
    expect row(tab, 2) == ["Disk", "lee", "80%", "0", "0", "1 to label", "None"]

    // So that this runs in Chromium, where the row's own link could cover this one.
    expect not tab.overflows_horizontally(css("html"))
    tab.click("2 to label")
    expect tab.texts(css("tbody tr > :nth-child(-n+2)")) == ["CPU", "85%", "CPU", "90%"]

    us.lee.send(adoption(us.lee, us.propose(90)))
    tab.visit("/")
    tab.reload()
    expect row(tab, 1)[4..6] == ["1 more now silent 1 unlabelled now silent 0", "1 to label"]
  })
}

test "retired alerts are listed apart" {
  play(() => {
    us = team_with_history()
    us.ann.send(Server.alerts.set_retired(alert_seen_by(us.ann, us.cpu), true))
    tab = us.ann.open_tab("/")
    expect tab.texts(css(".row-link")) == ["Disk"]
    tab.click("Retired")
    expect tab.texts(css(".row-link")) == ["CPU"]
  })
}
