// Importing a file again, once the time of an alarm that it added has been corrected.
import server/scenarios { kill, start }
import ./file_labels { skipped }
import ./helpers/requests { correct_alarm, delete_alarm, import_file, log_by_hand }
import ./helpers/samples { in_march }
import ./helpers/team { Team, team }
import ./imports { file_with }
import ./main { play }

with scenarios

// Ann imports a false alarm at 03:00, and corrects its time to each of `times` in turn.
fn once_moved(times: [Str]) -> Team {
  us = team()
  _ = import_file(us.ann, file_with(["03:00Z,85,false"]))
  for at in times {
    correct_alarm(us.ann, us.alarm_at(85), it => { it.fired_at = in_march("01T{at}") })
  }

  us
}

// The time and label of each alarm, oldest first.
fn timeline(us: Team) -> List<Text> {
  us.cases().map(it => "{"{it.report.fired_at}"[11..16]} {it.report.label.name}")
}

// The new alarms and the changed labels in Ann's preview.
fn gains(us: Team, file: Str) -> List<(Int, Int)> {
  us.ann.send(Server.imports.preview(file)).gains.map(it => (it.alarms, it.changed_labels))
}

test "a row still matches its alarm after corrections and a restart, until that's deleted" {
  play(() => {
    us = once_moved(["02:58", "01:00"])
    kill()
    start([])
    expect import_file(us.ann, file_with(["03:00Z,85,false"])) fails e
      and e.message == "This file has nothing to add."

    reviewed = file_with(["03:00Z,85,real"])
    expect gains(us, reviewed) == [(0, 1)]
    _ = import_file(us.ann, reviewed)
    expect timeline(us) == ["01:00 real"] and us.cases()[0].was_relabelled

    delete_alarm(us.ann, us.alarm_at(85))
    expect gains(us, reviewed) == [(1, 0)]
  })
}

test "only an alarm's first row counts, and an alarm that has the row's very time comes first" {
  play(() => {
    (us, file) = (once_moved(["01:00"]), file_with(["03:00Z,85,real", "01:00Z,85,false"]))
    expect skipped(us, file) == ["3: Line 2 matches the same alarm."]
    _ = import_file(us.ann, file)
    expect timeline(us) == ["01:00 real"] and gains(us, file).is_empty()

    _ = us.ann.send(log_by_hand("01T03:00", us.cpu))
    _ = import_file(us.ann, file)
    expect timeline(us) == ["01:00 needless", "03:00 real"]
  })
}

test "a file that has an alarm's corrected time doesn't add it after another correction" {
  play(() => {
    (us, file) = (once_moved(["02:58", "01:00"]), file_with(["03:00Z,85,real", "01:00Z,85,false"]))
    _ = import_file(us.ann, file)
    correct_alarm(us.ann, us.alarm_at(85), it => { it.fired_at = in_march("01T02:00") })
    expect skipped(us, file) == [
      "2: It has been imported already, and its time has since been corrected.",
      "3: Line 2 matches the same alarm.",
    ]

    // No file ever had this time, so a row that does is another alarm.
    expect gains(us, file_with(["02:58Z,85,false"])) == [(1, 0)]

    delete_alarm(us.ann, us.alarm_at(85))
    expect gains(us, file) == [(2, 0)]
  })
}
