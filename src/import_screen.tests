// Importing through the screen.
import test_tabs { css }
import server/scenarios { kill, start, wait }
import ./helpers/pager_files {
  as_exported, as_reviewed, before_review, from_excel, march, reviewed,
}
import ./helpers/requests { import_file, labelling, log_by_hand }
import ./helpers/tabs { choose_file, gain_cells, previewing, skipped_lines }
import ./helpers/team { team }
import ./main { play }

with scenarios, test_tabs

test "the March file is previewed, imported, and then adds nothing" {
  play(() => {
    (us, file) = (team(), each(march, from_excel(march)))
    tab = previewing(us.ann, file)
    expect gain_cells(tab) == ["CPU", "5", "2", "0", "0"]
    expect tab.texts(css(".skipped tbody tr > *"))
      == ["7", "No alert in use is named “Swap”.", "8", "Line 2 has the same alert and time."]
    expect us.bo.open_tab("/alarms").is_visible("No alarms have been logged yet.")

    tab.click("Import 5 alarms")
    expect tab.is_visible("Imported 5 alarms.") and tab.count(css(".preview")) == 0
    choose_file(tab, "again.csv", file)
    expect gain_cells(tab).is_empty() and skipped_lines(tab) == ["2", "3", "4", "5", "6", "7", "8"]
    expect tab.is_visible("This file has nothing to add.")
      and tab.count(css(".preview .primary")) == 0

    tab.visit("/alarms?sort=fired_at")
    expect tab.texts(css("tbody tr > :nth-child(6)"))
      == ["ann Imported", "Imported by ann", "ann Imported", "ann Imported", "Imported by ann"]
    expect tab.texts(css("tbody tr:nth-child(2) > *"))
      == ["Mar 2, 2026, 3:00 AM", "CPU", "85%", "Unlabelled", "Backup, again", "Imported by ann"]
    tab.click("Only mine")
    expect tab.texts(css("tbody tr > :nth-child(3)")) == ["82%", "84%", "88%"]
    tab.visit("/alarms?filter=label:unlabelled")
    expect tab.texts(css("tbody tr > :nth-child(3)")) == ["90%", "85%"]
  })
}

test "the screen's own example can be imported" {
  play(() => {
    us = team()
    tab = us.bo.open_tab("/alarms")
    tab.click("Import")
    choose_file(tab, "example.csv", tab.texts(css("pre"))[0].replace(" CPU,", "\nCPU,"))
    expect gain_cells(tab) == ["CPU", "3", "1", "0", "0"] and tab.is_visible("Import 3 alarms")
  })
}

test "the preview gives each mistake by its line, and nothing can be imported" {
  play(() => {
    file = """
      alert,fired_at,peak,label
      CPU,2026-03-01T03:00:00Z,85,
      CPU,2026-03-02T03:00:00,85,
      CPU,2026-03-03T03:00:00Z,79,
      CPU,2026-03-04T03:00:00Z,85,maybe
      CPU,2999-03-05T03:00:00Z,85,
      """
    tab = previewing(team().ann, file)
    expect tab.texts(css(".mistakes tbody tr > :first-child")) == ["3", "4", "5", "6"]
    expect tab.is_visible("Nothing can be imported, since the file has 4 mistakes.")
    expect tab.count(css(".preview .primary")) == 0
  })
}

test "a file that's refused says why, and takes the last one's preview away" {
  set_time_limit(2m)
  play(() => {
    tab = previewing(team().ann, march)
    for (name, bytes, refusal) in [
      (
        "a.csv",
        concat(["alert,fired_at\nCPU,2026-03-01T03:00Z"]),
        "The header has no column named peak.",
      ),
      (
        "b.csv",
        concat([march, [0xe9]]),
        "That file can't be read as UTF-8. In Excel, save it as CSV UTF-8.",
      ),
      (
        "c.csv",
        List.filled(5_000_001, u8('a')),
        "That file is over 5 MB. Split it, and import each part.",
      ),
    ] {
      choose_file(tab, name, bytes)
      expect tab.texts(css(".alert")) == [refusal] and tab.count(css(".preview")) == 0
    }
  })
}

test "if the outcome has changed, nothing is saved, and the preview is shown afresh" {
  play(() => {
    us = team()
    tab = previewing(us.ann, march)
    _ = us.bo.send(log_by_hand("03T03:05", us.cpu))
    wait(each(0s, 5s))
    tab.click("Import 5 alarms")
    expect us.cases().size == 1 and tab.has_text(css(".alert"), "so nothing was imported")
    expect gain_cells(tab) == ["CPU", "4", "2", "0", "0"] and skipped_lines(tab) == ["4", "7", "8"]

    wait(1s)
    tab.click("Import 4 alarms")
    expect us.cases().size == 5 and tab.count(css(".alert")) == 0
  })
}

test "an alarm that leaves the outcome alone doesn't stop an import, and nor does a lost reply" {
  play(() => {
    us = team()
    tab = previewing(us.ann, march)
    _ = us.bo.send(log_by_hand("20T03:05", us.cpu))
    tab.set_network(each(:ok, :lost_reply(1)))
    tab.click("Import 5 alarms")
    wait(45s)
    expect us.cases().size == 6 and tab.count(css(".alert, .preview")) == 0
  })
}

test "an imported alarm keeps its exact time through a correction" {
  play(() => {
    us = team()
    tab = previewing(us.ann, "alert,fired_at,peak,label\nCPU,2026-03-01T03:10:01.234567Z,85,real")
    tab.click("Import 1 alarm")
    was = us.cases()[0]
    tab.resize(390, 800)
    tab.visit("/alarms/{was.id}")

    // So that this runs in Chromium, which is stricter about seconds.
    expect not tab.overflows_horizontally(css("html"))
    tab.click("Correct")
    tab.type("What happened", "A leak")
    tab.click("Save")
    expect us.cases().map(it => (it.report.fired_at, it.report.note))
      == [(was.report.fired_at, "A leak")]
  })
}

// ## Labels for alarms that are there already

test "the reviewed file's labels are previewed apart from its alarm, and go in once" {
  play(() => {
    us = before_review()
    tab = previewing(us.ann, reviewed)
    expect gain_cells(tab) == ["CPU", "1", "0", "2", "1"] and skipped_lines(tab) == ["2", "5"]
    expect tab.texts(css(".changed h3, .changed tbody tr > *"))
      == ["1 label would change", "4", "CPU", "False alarm", "Real problem"]
    expect us.alarms() == as_exported

    tab.click("Import 1 alarm and 3 labels")
    expect tab.is_visible("Imported 1 alarm and 3 labels.") and us.alarms() == as_reviewed
    choose_file(tab, "again.csv", reviewed)
    expect skipped_lines(tab) == ["2", "3", "4", "5", "6", "7"]
    expect tab.count(css(".gains, .changed, .preview .primary")) == 0
  })
}

test "a file that only sets labels goes in, in its importer's name, and is in their list" {
  play(() => {
    (us, lines) = (before_review(), reviewed.lines())
    tab = previewing(us.bo, [lines[0], lines[2], lines[5]].join("\n"))
    expect gain_cells(tab) == ["CPU", "0", "0", "2", "0"] and tab.count(css(".changed")) == 0
    tab.click("Import 2 labels")
    if each(false, true) {
      kill()
      start([])
      tab.reload()
    }

    var expected = copy as_exported
    expected[1] = "02T03:00 85 needless by bo, woke: Backup, again"
    expected[4] = "05T03:00 90 real by bo, woke: Bad deploy"
    expect us.alarms() == expected
    expect tab.texts(css(".own-imports tbody tr > *"))[1..5] == ["pager.csv", "0", "0", "2"]
  })
}

test "a mistake in a matching row keeps every label out" {
  play(() => {
    (us, file) = (before_review(), reviewed.replace("85,false", "85,maybe"))
    tab = previewing(us.ann, file)
    expect tab.texts(css(".mistakes tbody tr > *"))
      == ["3", "The label has to be real, false or empty."]
    expect tab.count(css(".preview .primary")) == 0
    expect import_file(us.ann, file) fails e and e.message.contains("has 1 mistake")
    expect us.alarms() == as_exported
  })
}

test "a label that's given after the preview stops the import once" {
  play(() => {
    us = before_review()
    tab = previewing(us.ann, reviewed)
    us.ann.send(labelling(us.alarm_at(85), :needless))
    before = us.cases()
    tab.click("Import 1 alarm and 3 labels")
    expect us.cases() == before and tab.has_text(css(".alert"), "so nothing was imported")
    expect gain_cells(tab) == ["CPU", "1", "0", "1", "1"] and skipped_lines(tab) == ["2", "3", "5"]

    wait(1s)
    tab.click("Import 1 alarm and 2 labels")
    expect us.alarms()[2..] == as_reviewed[2..] and us.cases()[1] == before[1]
  })
}
