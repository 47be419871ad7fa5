import test_tabs { open_tab }
import server/scenarios { TestClient, anonymous, checkpoint }
import ./account { mailed_code, signed_in }
import ./main { play }
import ./people
import ./reset
import ./roles { Role }
import ./classes
import ./screens { column }

// Returns someone whom the admin has invited, and their account's id.
pub fn invited(name: Str, role: Role = :pupil) -> (TestClient, Text) {
  (admin, since) = (signed_in("admin"), checkpoint())
  admin.send(Server.people.invite(name, "{name}@example.com", role))
  anonymous().send(Server.reset.set_password(mailed_code(name, since), "a-password"))
  (signed_in(name), id_of(admin, name))
}

fn id_of(staff: TestClient, name: Str) -> Text {
  everyone = staff.send(Server.people.list())
  copy (everyone.first_where(it => it.login == "{name}@example.com") else panic("not listed")).id
}

test "an admin invites a teacher, demotes them, and disables them" with scenarios, test_tabs {
  play(() => {
    (office, since) = (signed_in("admin").open_tab("/"), checkpoint())
    office.click("People")
    office.click("Invite a teacher")
    office.type("Their name", "ann")
    office.type("Their email", "ann@example.com")
    office.click("Invite")
    expect column(office, 4) == ["active", "invited"]
    anonymous().send(Server.reset.set_password(mailed_code("ann", since), "a-password"))

    ann = signed_in("ann")
    _ = ann.send(Server.classes.create("Room 5"))
    office.click("Manage ann@example.com")
    office.click("Make pupil")
    office.click("Change role")
    expect ann.send(Server.classes.list()).is_empty()
    office.click("Manage ann@example.com")
    office.click("Disable")
    expect ann.send(Server.people.list()) fails e and e.kind is :signed_out
  })
}

test "an invitation that can't be mailed is refused" with scenarios {
  play(() => {
    admin = signed_in("admin")
    email = each("ann", "ann lee@example.com", "ann!@example.com")
    expect admin.send(Server.people.invite("Ann", email, :teacher)) fails e
      and e.message == "Mail can't be sent to that address."
    expect admin.send(Server.people.list()).size == 1
  })
}

test "a withdrawn invitation stops working, but an accepted one can't be withdrawn" with scenarios {
  play(() => {
    ((_, bo_id), admin, since) = (invited("bo", :teacher), signed_in("admin"), checkpoint())
    admin.send(Server.people.invite("ann", "ann@example.com", :teacher))
    code = mailed_code("ann", since)
    admin.send(Server.people.withdraw(id_of(admin, "ann")))
    expect anonymous().send(Server.reset.set_password(code, "a-password")) fails _
    expect admin.send(Server.people.withdraw(bo_id)) fails e and e.code == "in_use"
    expect admin.send(Server.people.list()).map(person => person.name) == ["Admin", "bo"]
  })
}

test "a teacher can't list, invite or disable people" with scenarios {
  play(() => {
    ((ann, _), _) = (invited("ann", :teacher), invited("bo", :teacher))
    inviting = Server.people.invite("cy", "cy@example.com", :teacher)
    expect ann.send(inviting) fails e and e.kind is :forbidden
    expect ann.send(Server.people.list()) fails e and e.kind is :forbidden
    for person in signed_in("admin").send(Server.people.list()) {
      expect ann.send(Server.people.set_disabled(person.id, true)) fails e and e.kind is :forbidden
    }
  })
}

test "an admin can disable another, even the first, but not themselves" with scenarios {
  play(() => {
    ((ann, ann_id), first) = (invited("ann", :admin), signed_in("admin"))
    ann.send(Server.people.set_disabled(id_of(ann, "admin"), true))
    expect first.send(Server.people.list()) fails e and e.kind is :signed_out
    expect ann.send(Server.people.set_disabled(ann_id, true)) fails e and e.kind is :forbidden
  })
}
