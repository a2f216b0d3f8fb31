// A preview's warning of the real problems that a false alarm keeps out.
import test_tabs { BrowserTab, css }
import server/scenarios
import ./helpers/pager_files { cpu_file }
import ./helpers/requests { log_by_hand, relabel_alarm }
import ./helpers/tabs { choose_file, gain_cells, previewing, skipped_lines }
import ./helpers/team { team }
import ./main { play }

with scenarios, test_tabs

fn kept_out(tab: BrowserTab) -> List<Text> { tab.texts(css(".kept-out tbody tr")) }

test "real problems that are kept out are listed above the other skipped rows, every time" {
  play(() => {
    us = team()
    _ = us.bo.send(log_by_hand("01T03:00", us.cpu))
    _ = us.bo.send(log_by_hand("01T05:00", us.cpu, :real))
    (by_hand, file) = (
      us.cases(),
      cpu_file([
        "01T03:00:27Z,85,real",
        "01T03:10:00Z,88,real",
        "01T03:00:00Z,85,real",
        "01T03:05:00Z,85,false",
        "01T05:00:27Z,85,real",
        "01T03:10:01Z,90,real",
      ]),
    )

    tab = previewing(us.ann, file)
    warned = [2, 3, 4].map(line => "{line} CPU Mar 1, 2026, 3:00 AM bo")
    expect kept_out(tab) == warned and skipped_lines(tab) == ["5", "6"]
    expect tab.texts(css(".preview h3"))
      == ["3 real problems are kept out", "2 other rows are skipped"]
    expect gain_cells(tab) == ["CPU", "1", "0", "0", "0"]

    tab.click("Import 1 alarm")
    expect us.cases() is [first, added, last]
      and [first, last] == by_hand
      and added.report.peak == 90

    choose_file(tab, "again.csv", file)
    expect tab.is_visible("This file has nothing to add.")
    expect kept_out(tab) == warned and skipped_lines(tab) == ["5", "6", "7"]
  })
}

test "the earlier of two false alarms is given, and a real problem nearby ends the warning" {
  play(() => {
    (us, file) = (team(), cpu_file(["01T03:08:00Z,85,real"]))
    later = us.bo.send(log_by_hand("01T03:16", us.cpu))
    _ = us.bo.send(log_by_hand("01T03:00", us.cpu))
    tab = previewing(us.ann, file)
    expect kept_out(tab) == ["2 CPU Mar 1, 2026, 3:00 AM bo"]
    expect tab.texts(css(".preview h3")) == ["1 real problem is kept out"]

    relabel_alarm(us.bo, later, :real)
    choose_file(tab, "again.csv", file)
    expect tab.texts(css(".preview h3")) == ["1 row is skipped"] and skipped_lines(tab) == ["2"]
  })
}
