import test_tabs { css, open_tab }
import server/scenarios { TestClient, anonymous, checkpoint, kill, start, wait }
import ./helpers/accounts { id_of, invited, mailed_code, signed_in }
import ./helpers/requests { race }
import ./helpers/samples { cafe_load }
import ./main { play }
import ./people
import ./reset

test "an admin invites someone as a lead, demotes them, and disables them"
    with scenarios, test_tabs {
  play(() => {
    (office, since) = (signed_in("admin").open_tab("/account"), checkpoint())
    office.click("People")
    office.type("Their name", "ann")
    office.type("Their email", "ann@example.com")
    office.type("Their role", "lead")
    office.click("Invite")
    anonymous().send(Server.reset.set_password(mailed_code("ann", since), "a-password"))

    ann = signed_in("ann")
    expect ann.send(Server.people.list()).size == 2
    office.click("Make ann@example.com engineer")
    expect ann.send(Server.people.list()) fails e and e.kind is :forbidden
    office.click("Disable ann@example.com")
    expect ann.send(Server.people.list()) fails e and e.kind is :signed_out
  })
}

test "a lead can't give a role, or change their equals or an admin" with scenarios {
  play(() => {
    ((ann, _), _) = (invited("ann", :lead), invited("bo", :lead))
    inviting = Server.people.invite("cy", "cy@example.com", :lead)
    expect ann.send(inviting) fails e and e.kind is :forbidden
    for person in ann.send(Server.people.list()) {
      expect ann.send(Server.people.set_disabled(person.id, true)) fails e and e.kind is :forbidden
    }
  })
}

test "an admin can disable another, even the first, but not themselves" with scenarios {
  play(() => {
    ((ann, ann_id), first) = (invited("ann", :admin), signed_in("admin"))
    ann.send(Server.people.set_disabled(id_of(ann, "admin"), true))
    expect first.send(Server.people.list()) fails e and e.kind is :signed_out
    expect ann.send(Server.people.set_disabled(ann_id, true)) fails e and e.kind is :forbidden
  })
}

// ## Names

const name_is_taken = "Someone already has that name. Add an initial or a surname."

test "a second Bo is refused at the name, with no mail, even once Bo is disabled"
    with scenarios, test_tabs {
  play(() => {
    ((_, bo_id), (lee, _)) = (invited("bo"), invited("lee", :lead))
    lee.send(Server.people.set_disabled(bo_id, each(false, true)))
    (tab, since) = (lee.open_tab("/people"), checkpoint())
    tab.type("Their name", "Bo ")
    tab.type("Their email", "kay@example.com")
    tab.click("Invite")
    wait(1m)
    expect tab.texts(css(".field-error")) == [name_is_taken] and tab.is_focused("Their name")
    expect since.outgoing_calls("MAIL kay@example.com").is_empty()
      and tab.count(css(".list li")) == 3

    for mails in 1..=2 {
      tab.type("Their name", "Bo K")
      tab.type("Their email", "kay@example.com")
      tab.click("Invite")
      wait(5m)
      expect since.outgoing_calls("MAIL kay@example.com").size == mails
      expect tab.count(css(".field-error, .form-error")) == 0 and tab.count(css(".list li")) == 4
    }
  })
}

fn invite_as(staff: TestClient, name: UserName, mailbox: Str) {
  staff.send(Server.people.invite(name, "{mailbox}@example.com", :engineer))
}

fn names_seen_by(staff: TestClient) -> List<Text> {
  staff.send(Server.people.list()).map(it => it.name).sorted()
}

test "names that read alike are one name, until its invitation is withdrawn" with scenarios {
  set_time_limit(2m)
  play(() => {
    (admin, twin) = (signed_in("admin"), cafe_load())
    invite_as(admin, "Café load", "first")
    invite_as(admin, "Caféload", "other")
    expect invite_as(admin, twin, "new") fails e and e.message == name_is_taken
    expect invite_as(admin, twin, "other") fails e and e.message == name_is_taken
    expect names_seen_by(admin) == ["Admin", "Café load", "Caféload"]

    invite_as(admin, twin, "first")
    admin.send(Server.people.withdraw(id_of(admin, "first")))
    invite_as(admin, "Café load", "new")
    expect names_seen_by(admin) == ["Admin", "Café load", "Caféload"]
  })
}

test "each admin that's added at start-up is Admin, but nobody is invited as one" with scenarios {
  play(() => {
    kill()
    start(["ADMIN_EMAIL=second@example.com"])
    admin = signed_in("second")
    expect names_seen_by(admin) == ["Admin", "Admin"]
    expect invite_as(admin, each("Admin", "admin"), "new") fails e and e.message == name_is_taken
  })
}

test "of two leads who invite a Bo at once, one is told that the name is taken" with scenarios {
  set_time_limit(2m)
  play(() => {
    (admin, (lee, _)) = (signed_in("admin"), invited("lee", :lead))
    replies = race([
      admin.new_call(Server.people.invite("Bo", "one@example.com", :engineer)),
      lee.new_call(Server.people.invite("BO", "two@example.com", :engineer)),
    ])

    (winner, loser) = if replies[0].status() == 200 { ("Bo", 1) } else { ("BO", 0) }
    expect replies[loser].contains(name_is_taken) and names_seen_by(lee) == ["Admin", winner, "lee"]
  })
}
