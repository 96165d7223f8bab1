import test_tabs
import server/scenarios { TestClient, anonymous, checkpoint }
import ./account { mailed_code, signed_in }
import ./main { play }
import ./people
import ./reset
import ./roles { Role }

// Returns someone whom the admin has invited, and their account's id.
pub fn invited(name: Str, role: Role = :buyer) -> (TestClient, Text) {
  (admin, since) = (signed_in("admin"), checkpoint())
  admin.send(Server.people.invite(name, "{name}@example.com", role))
  anonymous().send(Server.reset.set_password(mailed_code(name, since), "a-password"))
  (signed_in(name), id_of(admin, name))
}

pub fn id_of(staff: TestClient, name: Str) -> Text {
  everyone = staff.send(Server.people.list())
  copy (everyone.first_where(it => it.email == "{name}@example.com") else panic("not listed")).id
}

test "an admin invites someone as staff, demotes them, and disables them"
    with scenarios, test_tabs {
  play(() => {
    (office, since) = (signed_in("admin").open_tab("/account"), checkpoint())
    office.click("Account menu")
    office.click("People")
    office.type("Their name", "ann")
    office.type("Their email", "ann@example.com")
    office.type("Their role", "staff")
    office.click("Invite")
    anonymous().send(Server.reset.set_password(mailed_code("ann", since), "a-password"))

    ann = signed_in("ann")
    expect ann.send(Server.people.list()).size == 2
    office.click("Make ann@example.com buyer")
    expect ann.send(Server.people.list()) fails e and e.kind is :forbidden
    office.click("Disable ann@example.com")
    expect ann.send(Server.people.list()) fails e and e.kind is :signed_out
  })
}

test "staff can't give a role, or change their equals or an admin" with scenarios {
  play(() => {
    ((ann, _), _) = (invited("ann", :staff), invited("bo", :staff))
    inviting = Server.people.invite("cy", "cy@example.com", :staff)
    expect ann.send(inviting) fails e and e.kind is :forbidden
    for person in ann.send(Server.people.list()) {
      expect ann.send(Server.people.set_disabled(person.id, true)) fails e and e.kind is :forbidden
    }
  })
}

test "an admin can disable another, even the first, but not themselves" with scenarios {
  play(() => {
    ((ann, ann_id), first) = (invited("ann", :admin), signed_in("admin"))
    ann.send(Server.people.set_disabled(id_of(ann, "admin"), true))
    expect first.send(Server.people.list()) fails e and e.kind is :signed_out
    expect ann.send(Server.people.set_disabled(ann_id, true)) fails e and e.kind is :forbidden
  })
}

type Act = disable | enable | set_role | withdraw | invite_again

// Rule 8 of NOTES.md, for what one person does to another's account.
table may(caller: Role, act: Act, target: Role) -> Bool {
  :admin   | _                                | _      => true
  :buyer   | _                                | _      => false
  _        | :set_role                        | _      => false
  _        | _                                | :buyer => true
  :manager | :disable or :enable or :withdraw | :staff => true
  _        | _                                | _      => false
}

test "each role can do just what's in its line to the account of each other role" with scenarios {
  (caller_role, target_role) = (each(Role.all), each(Role.all))
  play(() => {
    (admin, (ann, _), (_, bo_id)) =
      (signed_in("admin"), invited("ann", caller_role), invited("bo", target_role))
    admin.send(Server.people.invite("cy", "cy@example.com", target_role))
    cy_id = id_of(admin, "cy")
    for act in [Act.disable, :enable, :set_role, :invite_again, :withdraw] {
      if act is :enable { admin.send(Server.people.set_disabled(bo_id, true)) }
      before = admin.send(Server.people.list())
      reply = match act {
        :disable | :enable => ann.post_call(Server.people.set_disabled(bo_id, act is :disable))
        :set_role => ann.post_call(
          Server.people.set_role(bo_id, if target_role is :buyer { :staff } else { :buyer })
        )
        :invite_again => ann.post_call(Server.people.invite("Cyrus", "cy@example.com", :buyer))
        :withdraw => ann.post_call(Server.people.withdraw(cy_id))
      }

      is_allowed = may(caller_role, act, target_role)
      expect (act, reply.status()) == (act, if is_allowed { 200 } else { 403 })
      expect (admin.send(Server.people.list()) != before) == is_allowed
    }
  })
}
