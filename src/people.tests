import test_tabs { css, open_tab }
import server/scenarios { TestClient, anonymous, checkpoint, wait }
import ./account { mailed_code, signed_in }
import ./main { play }
import ./people
import ./reset
import ./roles { Role }

// Returns someone whom the admin has invited, and their account's id.
pub fn invited(name: Str, role: Role = :engineer) -> (TestClient, Text) {
  (admin, since) = (signed_in("admin"), checkpoint())
  admin.send(Server.people.invite(name, "{name}@example.com", role))
  anonymous().send(Server.reset.set_password(mailed_code(name, since), "a-password"))
  (signed_in(name), id_of(admin, name))
}

pub fn id_of(staff: TestClient, name: Str) -> Text {
  everyone = staff.send(Server.people.list())
  copy (everyone.first_where(it => it.email == "{name}@example.com") else panic("not listed")).id
}

test "an admin invites someone as a lead, demotes them, and disables them"
    with scenarios, test_tabs {
  play(() => {
    (office, since) = (signed_in("admin").open_tab("/account"), checkpoint())
    office.click("People")
    office.type("Their name", "ann")
    office.type("Their email", "ann@example.com")
    office.type("Their role", "lead")
    office.click("Invite")
    anonymous().send(Server.reset.set_password(mailed_code("ann", since), "a-password"))

    ann = signed_in("ann")
    expect ann.send(Server.people.list()).size == 2
    office.click("Make ann@example.com engineer")
    expect ann.send(Server.people.list()) fails e and e.kind is :forbidden
    office.click("Disable ann@example.com")
    expect ann.send(Server.people.list()) fails e and e.kind is :signed_out
  })
}

test "a lead can't give a role, or change their equals or an admin" with scenarios {
  play(() => {
    ((ann, _), _) = (invited("ann", :lead), invited("bo", :lead))
    inviting = Server.people.invite("cy", "cy@example.com", :lead)
    expect ann.send(inviting) fails e and e.kind is :forbidden
    for person in ann.send(Server.people.list()) {
      expect ann.send(Server.people.set_disabled(person.id, true)) fails e and e.kind is :forbidden
    }
  })
}

test "an admin can disable another, even the first, but not themselves" with scenarios {
  play(() => {
    ((ann, ann_id), first) = (invited("ann", :admin), signed_in("admin"))
    ann.send(Server.people.set_disabled(id_of(ann, "admin"), true))
    expect first.send(Server.people.list()) fails e and e.kind is :signed_out
    expect ann.send(Server.people.set_disabled(ann_id, true)) fails e and e.kind is :forbidden
  })
}

// ## Names

const name_is_taken = "Someone already has that name. Add an initial or a surname."

test "a second Bo is refused at the name, with no mail, even once Bo is disabled"
    with scenarios, test_tabs {
  play(() => {
    ((_, bo_id), (lee, _)) = (invited("bo"), invited("lee", :lead))
    lee.send(Server.people.set_disabled(bo_id, each(false, true)))
    (tab, since) = (lee.open_tab("/people"), checkpoint())
    tab.type("Their name", "Bo ")
    tab.type("Their email", "kay@example.com")
    tab.click("Invite")
    wait(1m)
    expect tab.texts(css(".field-error")) == [name_is_taken] and tab.is_focused("Their name")
    expect since.outgoing_calls("MAIL kay@example.com").is_empty()
      and tab.count(css(".list li")) == 3

    for mails in 1..=2 {
      tab.type("Their name", "Bo K")
      tab.type("Their email", "kay@example.com")
      tab.click("Invite")
      wait(5m)
      expect since.outgoing_calls("MAIL kay@example.com").size == mails
      expect tab.count(css(".field-error, .form-error")) == 0 and tab.count(css(".list li")) == 4
    }
  })
}
