// A preview's warning of the real problems that a false alarm keeps out.
import test_tabs { BrowserTab, css }
import server/scenarios
import ./helpers/pager_files { cpu_file }
import ./helpers/requests { import_file, log_by_hand, move_alarm, relabel_alarm }
import ./helpers/tabs { choose_file, gain_cells, previewing, skipped_lines }
import ./helpers/team { team }
import ./main { play }

with scenarios, test_tabs

fn kept_out(tab: BrowserTab) -> List<Text> { tab.texts(css(".kept-out tbody tr")) }

test "real problems that are kept out are listed above the other skipped rows, every time" {
  play(() => {
    us = team()
    _ = us.bo.send(log_by_hand("01T03:00", us.cpu))
    _ = us.bo.send(log_by_hand("01T05:00", us.cpu, :real))
    (by_hand, file) = (
      us.cases(),
      cpu_file([
        "01T03:00:27Z,85,real",
        "01T03:10:00Z,88,real",
        "01T03:00:00Z,85,real",
        "01T03:05:00Z,85,false",
        "01T05:00:27Z,85,real",
        "01T03:10:01Z,90,real",
      ]),
    )

    tab = previewing(us.ann, file)
    warned = [2, 3, 4].map(line => "{line} CPU Mar 1, 2026, 3:00 AM bo")
    expect kept_out(tab) == warned and skipped_lines(tab) == ["5", "6"]
    expect tab.texts(css(".preview h3"))
      == ["3 real problems are kept out", "2 other rows are skipped"]
    expect gain_cells(tab) == ["CPU", "1", "0", "0", "0"]

    tab.click("Import 1 alarm")
    expect us.cases() is [first, added, last]
      and [first, last] == by_hand
      and added.report.peak == 90

    choose_file(tab, "again.csv", file)
    expect tab.is_visible("This file has nothing to add.")
    expect kept_out(tab) == warned and skipped_lines(tab) == ["5", "6", "7"]
  })
}

test "the earlier of two false alarms is given, and a real problem nearby ends the warning" {
  play(() => {
    (us, file) = (team(), cpu_file(["01T03:08:00Z,85,real"]))
    later = us.bo.send(log_by_hand("01T03:16", us.cpu))
    _ = us.bo.send(log_by_hand("01T03:00", us.cpu))
    tab = previewing(us.ann, file)
    expect kept_out(tab) == ["2 CPU Mar 1, 2026, 3:00 AM bo"]
    expect tab.texts(css(".preview h3")) == ["1 real problem is kept out"]

    relabel_alarm(us.bo, later, :real)
    choose_file(tab, "again.csv", file)
    expect tab.texts(css(".preview h3")) == ["1 row is skipped"] and skipped_lines(tab) == ["2"]
  })
}

test "someone else's false alarm keeps a row out from where it has been moved to" {
  play(() => {
    us = team()
    _ = import_file(us.bo, cpu_file(["01T03:00Z,85,false"]))
    move_alarm(us.bo, us.alarm_at(85), "01T01:00")
    tab = previewing(us.ann, cpu_file(["01T03:00Z,85,real"]))
    expect kept_out(tab) == ["2 CPU Mar 1, 2026, 1:00 AM bo"]
    expect tab.is_visible("This file has nothing to add.")
  })
}

test "a row that matches a moved alarm isn't kept out by a false alarm near its time" {
  play(() => {
    us = team()
    _ = import_file(us.ann, cpu_file(["01T03:00Z,85,false"]))
    move_alarm(us.ann, us.alarm_at(85), "01T01:00")
    _ = us.bo.send(log_by_hand("01T03:05", us.cpu))
    tab = previewing(us.ann, cpu_file(["01T03:00Z,85,real", "01T03:01Z,85,real"]))
    expect tab.texts(css(".changed tbody tr")) == ["2 CPU False alarm Real problem"]
    expect kept_out(tab) == ["3 CPU Mar 1, 2026, 3:05 AM bo"]

    tab.click("Import 1 label")
    expect us.alarms() == ["01T01:00 85 real by ann, relabelled", "01T03:05 81 needless by bo"]
  })
}

test "a real problem that's kept out is listed even if the file is refused for a mistake" {
  play(() => {
    us = team()
    _ = us.ann.send(log_by_hand("01T03:00", us.cpu))
    file = cpu_file(["01T03:05Z,85,real", "01T05:00Z,high,real", "01T06:00Z,85,real"])
    tab = previewing(us.ann, file)
    expect tab.texts(css(".mistakes tbody tr > :first-child")) == ["3"]
    expect tab.is_visible("Nothing can be imported, since the file has 1 mistake.")
    expect kept_out(tab) == ["2 CPU Mar 1, 2026, 3:00 AM ann"]
  })
}

// The lines from `first` to `last`, as a table gives them.
fn lines(first: Int, last: Int) -> List<Text> {
  List.filled_by(last - first + 1, i => "{first + i}")
}

test "the rows that are kept out and the other skipped rows each have their own pages" {
  play(() => {
    us = team()
    _ = us.bo.send(log_by_hand("01T03:00", us.cpu))
    real = List.filled_by(30, i => "01T03:00:{(i + 1).zero_pad(2)}Z,85,real")
    needless = List.filled_by(30, i => "01T03:01:{(i + 1).zero_pad(2)}Z,85,false")
    tab = previewing(us.ann, cpu_file(real + needless))
    kept_out_lines = css(".kept-out tbody tr > :first-child")
    expect tab.texts(css(".preview h3"))
      == ["30 real problems are kept out", "30 other rows are skipped"]
    expect tab.texts(kept_out_lines) == lines(2, 26) and skipped_lines(tab) == lines(32, 56)

    tab.click(css(".kept-out [aria-label='Next page']"))
    expect tab.texts(kept_out_lines) == lines(27, 31) and skipped_lines(tab) == lines(32, 56)
  })
}
