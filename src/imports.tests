import server/scenarios
import ./alerts
import ./helpers/pager_files { cpu_file, march }
import ./helpers/requests {
  add_alert, alert_seen_by, confirmation, correct_alarm, delete_alarm, import_file, log_by_hand,
  race, relabel_alarm,
}
import ./helpers/team { team }
import ./main { play }

with scenarios

test "an import adds what its preview said, in the importer's name, and only once" {
  play(() => {
    us = team()
    confirming = confirmation(us.bo, march)
    expect us.cases().is_empty()

    _ = us.bo.send(confirming)
    expect us.cases().map(it => "{it.report.peak} {it.report.label.name}")
      == ["82 needless", "85 unlabelled", "84 needless", "88 real", "90 unlabelled"]
    expect us.cases().all(it => it.is_imported and it.logged_by == "bo" and not it.was_relabelled)
    expect us.bo.send(confirming) fails e and e.message == outcome_has_changed
    expect import_file(us.ann, march) fails e and e.message == "This file has nothing to add."
  })
}

test "a file with a mistake adds nothing, even if the caller says that it has none" {
  play(() => {
    us = team()
    good = cpu_file(["01T03:00Z,85"])
    bad = cpu_file(["01T03:00Z,85", "02T03:00Z,79"])
    expect import_file(us.ann, bad) fails e and e.message.contains("has 1 mistake")
    forged = Seen.of(us.ann.send(Server.imports.preview(good)))
    expect us.ann.send(Server.imports.confirm(forged, "", bad)) fails e
      and e.code == "changed_elsewhere"
    expect us.cases().is_empty()
  })
}

test "nothing is imported if the alert that was previewed has been replaced by one of its name" {
  play(() => {
    us = team()
    confirming = confirmation(us.bo, march)
    us.ann.send(Server.alerts.set_retired(alert_seen_by(us.ann, us.cpu), true))
    fresh = add_alert(us.ann)
    expect us.bo.send(confirming) fails e and e.message == outcome_has_changed
    expect us.cases().is_empty() and us.ann.send(Server.alerts.one(fresh)).cases.is_empty()
  })
}

test "nobody can correct or relabel an unlabelled alarm, and only its importer can delete it" {
  play(() => {
    us = team()
    _ = import_file(us.bo, march)
    (id, before) = (us.alarm_at(85), us.cases())
    for person in [copy us.ann, copy us.bo, copy us.lee] {
      refusal = "An alarm can't be changed until it has a label."
      expect relabel_alarm(person, id, :real) fails e and e.message == refusal
      expect correct_alarm(person, id, it => { it.label = :real }) fails e and e.message == refusal
      expect correct_alarm(person, id, it => { it.peak = 95 }) fails e and e.message == refusal
    }

    expect delete_alarm(each(copy us.ann, copy us.lee), id) fails e
      and e.message == "Only the person who imported an unlabelled alarm can delete it."
    expect us.cases() == before
    delete_alarm(us.bo, id)
    expect us.cases() == before.filter(it => it.id != id)
  })
}

test "of two imports and an alarm that's logged at once, each does all that it said or nothing" {
  set_time_limit(2m)
  play(() => {
    us = team()
    replies = race([
      us.ann.new_call(confirmation(us.ann, march)),
      us.lee.new_call(confirmation(us.lee, cpu_file(["01T03:00Z,82", "20T03:00Z,83"]))),
      us.bo.new_call(log_by_hand("03T03:05", us.cpu)),
    ])

    went = replies.map(reply => Int(reply.status() == 200))
    expect ["ann", "lee", "bo"].map(name => us.cases().count(it => it.logged_by == name))
      == [5 * went[0], 2 * went[1], went[2]]

    // Ann's clashes with each of the others, which don't clash with each other.
    expect went == [1, 0, 0] or went == [0, 1, 1]
  })
}

test "an import is saved whole or not at all, and once, even if the server or its disk fails" {
  play(() => {
    us = team()
    (same_call, confirming) =
      (us.ann.with_header("idempotency-key", "k1"), confirmation(us.ann, march))
    _ = simulate(() => same_call.post_call(confirming))
    expect us.cases().size is 0 | 5
    _ = same_call.send(confirming)
    expect us.cases().size == 5
  })
}
