import server/access_test { Customer }
import server/scenarios { TestClient, anonymous }
import server/two_worlds
import ./alarms
import ./alerts
import ./helpers/accounts { id_of, invited, joined, signed_in }
import ./helpers/pager_files { march }
import ./helpers/requests { add_alert, alert_seen_by, confirmation, import_file, log_alarm }
import ./imports
import ./main { play }
import ./people
import ./proposals

// This fails if a user can see or change what's another's, or use what's only for staff. It finds
// each export by itself, so whatever the team is meant to share is listed here.
test "each route keeps users apart" with scenarios {
  set_time_limit(5m)
  access_test.run(play, set_up_users, [
    :shared("/_calls/account/join"),
    :shared("/_calls/reset/*"),
    :shared("/_calls/account/teammates"),
    :shared("/_calls/alerts/list"),
    :shared("/_calls/alerts/one"),
    :shared_input("/_calls/alerts/hand_over", "owner_id"),
    :shared("/_calls/alarms/log"),
    :shared("/_calls/alarms/label"),
    :shared("/_calls/imports/preview"),
    :shared("/_calls/imports/confirm"),
    :shared("/_calls/logbook/*"),
    :shared("/_calls/overview/*"),
    :shared("/_calls/proposals/one"),
    :shared("/_calls/proposals/waiting"),
    :shared("/_calls/proposals/waiting_count"),
    :shared("/_calls/proposals/closed"),
  ])
}

// The test above lets a `:shared` route send anything. This one plays a scene twice, changing only
// a secret, and fails if any route then sends an outsider something different.
test "only a lead can tell what a member's email address is" with scenarios {
  set_time_limit(5m)
  two_worlds.run(play, worlds => {
    (admin, (bo, bo_id)) = (signed_in("admin"), invited("bo"))
    try_importing([copy bo, anonymous()], bo, bo_id)
    _ = worlds.secretly_either(
      owner: admin,
      outsiders: [bo, anonymous()],
      () => admin.post_call(Server.people.invite("Ann", "ann@example.com", :engineer)),
      () => admin.post_call(Server.people.invite("Ann", "amy@example.com", :engineer)),
    )
  })
}

// Nor does the first test mind if a `:shared` route lets visitors in. This one tries every route,
// including any that's added later, on a full notebook and on an empty one.
test "a visitor, or someone who has been disabled, can't tell what's in the notebook"
    with scenarios {
  set_time_limit(5m)

  // The outsiders try every word in the scene, and Ann's own password is meant to sign her in.
  two_worlds.run(
    play,
    worlds => {
      (admin, (leaver, leaver_id)) = (signed_in("admin"), invited("leaver", :lead))
      admin.send(Server.people.set_disabled(leaver_id, true))
      try_importing([anonymous(), copy leaver], admin, invited("cy").1)
      _ = worlds.secretly(owner: admin, outsiders: [anonymous(), leaver], () => {
        _ = invited("ann")
        cpu = add_alert(admin)
        _ = log_alarm(admin, cpu, 1, 85, :real)
        admin.send(Server.proposals.withdraw(admin.send(Server.proposals.propose(cpu, 95, ""))))
        admin.post_call(Server.proposals.propose(cpu, 90, ""))
      })
    },
    except: ["POST /_calls/account/sign_in"],
  )
}

// The tests above can't make up a file, or find an unlabelled alarm. So each outsider tries to
// label one that `member` has imported, and to import another with `member`'s preview.
fn try_importing(outsiders: [TestClient], member: TestClient, owner_id: Str) {
  pager = add_alert(member, "Pager")
  _ = import_file(member, "alert,fired_at,peak\nPager,2026-03-01T03:00Z,85")
  unlabelled = member.send(Server.alerts.one(pager)).cases[0].id
  file = "alert,fired_at,peak\nPager,2026-03-02T03:00Z,85"
  confirming = confirmation(member, file)
  for outsider in outsiders {
    _ = outsider.post_call(Server.alarms.label(unlabelled, :real, false, ""))
    _ = (outsider.post_call(Server.imports.preview(file)), outsider.post_call(confirming))

    // Nor can they make up this, once there's an alert that isn't the secret.
    _ = outsider.post_call(Server.alerts.hand_over(alert_seen_by(member, pager), owner_id))
  }
}

// List what a lower role may use after `except`, so that a route that's added later is refused too.
const only_for_admins = """
  /_calls/people/* except /_calls/people/list /_calls/people/invite /_calls/people/withdraw
  /_calls/people/set_disabled
  """

// This is called for each of two users, on one server. If the test can't make an export work, it
// prints a line to add here, and a release waits for that.
fn set_up_users(name: Str) -> Customer {
  (user, signed_out, admin) = (joined(name), joined("old-{name}"), signed_in("admin"))
  expect signed_out.post("/_calls/sign_out", "").status() == 204
  ((clerk, _), (leaver, leaver_id)) =
    (invited("clerk-{name}", :lead), invited("left-{name}", :lead))
  alert = add_alert(user, "alert of {name}")
  _ = import_file(user, march.replace("CPU", "alert of {name}").replace("cpu", "alert of {name}"))
  owner_id = id_of(admin, name)
  user.send(Server.alerts.hand_over(alert_seen_by(user, alert), owner_id))
  Customer {
    people: [user],
    staff: [copy admin, copy clerk],  // They may see every user's data.
    staff_only: ["/_calls/people/*", "/_calls/decisions/*"],
    refused: [(signed_out, "/_calls/account/my_name"), (clerk, only_for_admins)],
    leavers: [(leaver, admin.new_call(Server.people.set_disabled(leaver_id, true)))],
  }
}
