// Importing a file again, once the time of an alarm that it added has been corrected.
import server/scenarios { kill, start }
import ./helpers/pager_files { cpu_file }
import ./helpers/requests { delete_alarm, import_file, log_by_hand, move_alarm, skip_reasons }
import ./helpers/team { Team, team }
import ./imports
import ./main { play }

with scenarios

// Ann imports a false alarm at 03:00, and corrects its time to each of `times` in turn.
fn once_moved(times: [Str]) -> Team {
  us = team()
  _ = import_file(us.ann, cpu_file(["01T03:00Z,85,false"]))
  for at in times { move_alarm(us.ann, us.alarm_at(85), "01T{at}") }

  us
}

// The new alarms and the changed labels in Ann's preview.
fn new_and_changed(us: Team, file: Str) -> List<(Int, Int)> {
  us.ann.send(Server.imports.preview(file)).gains.map(it => (it.alarms, it.changed_labels))
}

test "a row still matches its alarm after corrections and a restart, until that's deleted" {
  play(() => {
    us = once_moved(["02:58", "01:00"])
    kill()
    start([])
    expect import_file(us.ann, cpu_file(["01T03:00Z,85,false"])) fails e
      and e.message == "This file has nothing to add."

    as_real = cpu_file(["01T03:00Z,85,real"])
    expect new_and_changed(us, as_real) == [(0, 1)]
    _ = import_file(us.ann, as_real)
    expect us.alarms() == ["01T01:00 85 real by ann, relabelled"]

    delete_alarm(us.ann, us.alarm_at(85))
    expect new_and_changed(us, as_real) == [(1, 0)]
  })
}

test "only an alarm's first row counts, and an alarm that has the row's very time comes first" {
  play(() => {
    (us, file) = (once_moved(["01:00"]), cpu_file(["01T03:00Z,85,real", "01T01:00Z,85,false"]))
    expect skip_reasons(us.ann, file) == ["3: Line 2 matches the same alarm."]
    _ = import_file(us.ann, file)
    expect us.alarms() == ["01T01:00 85 real by ann, relabelled"]
      and new_and_changed(us, file).is_empty()

    _ = us.ann.send(log_by_hand("01T03:00", us.cpu))
    _ = import_file(us.ann, file)
    expect us.alarms()
      == ["01T01:00 85 needless by ann, relabelled", "01T03:00 81 real by ann, relabelled"]
  })
}

test "a file that has an alarm's corrected time doesn't add it after another correction" {
  play(() => {
    (us, file) =
      (once_moved(["02:58", "01:00"]), cpu_file(["01T03:00Z,85,real", "01T01:00Z,85,false"]))
    _ = import_file(us.ann, file)
    move_alarm(us.ann, us.alarm_at(85), "01T02:00")
    expect skip_reasons(us.ann, file) == [
      "2: It has been imported already, and its time has since been corrected.",
      "3: Line 2 matches the same alarm.",
    ]

    // No file ever had this time, so a row that does is another alarm.
    expect new_and_changed(us, cpu_file(["01T02:58Z,85,false"])) == [(1, 0)]

    delete_alarm(us.ann, us.alarm_at(85))
    expect new_and_changed(us, file) == [(2, 0)]
  })
}

test "an alarm that's moved to another's imported time takes that time's row" {
  play(() => {
    us = team()
    _ = import_file(us.ann, cpu_file(["01T03:00Z,85,false", "01T05:00Z,85,false"]))
    ids = us.cases().map(it => it.id)
    move_alarm(us.ann, ids[0], "01T01:00")
    move_alarm(us.ann, ids[1], "01T03:00")

    file = cpu_file(["01T03:00Z,85,real", "01T05:00Z,85,real"])
    expect skip_reasons(us.ann, file) == ["3: Line 2 matches the same alarm."]
    _ = import_file(us.ann, file)
    expect us.alarms() == ["01T01:00 85 needless by ann", "01T03:00 85 real by ann, relabelled"]
  })
}
