// An invitation to a role above buyer ends when the admin whom it rests on leaves.
import test_tabs { css }
import server/scenarios { TestClient, anonymous, checkpoint }
import ../account { mailed_code, signed_in }
import ../main { play }
import ../people { id_of, invited }
import ../reset
import ../roles { Role }

with scenarios, test_tabs

// Returns the code in their link.
fn invite(sender: TestClient, name: Str, role: Role) -> Text {
  since = checkpoint()
  sender.send(Server.people.invite(name, "{name}@example.com", role))
  mailed_code(name, since)
}

fn accepts(code: Str) -> Bool {
  reply = anonymous().post_call(Server.reset.set_password(code, "a-password"))
  expect reply.status() is 200 | 403
  reply.status() == 200
}

fn names_listed(staff: TestClient) -> Text {
  staff.send(Server.people.list()).map(person => person.name).join(" ")
}

test "disabling an admin ends the invitations that rest on them, and enabling them doesn't undo it" {
  play(() => {
    (first, (ann, _), (sam, _)) =
      (signed_in("admin"), invited("ann", :admin), invited("sam", :staff))
    (as_admin, as_staff) = (invite(ann, "alias", :admin), invite(ann, "tia", :staff))
    (as_buyer, as_manager) = (invite(ann, "bo", :buyer), invite(sam, "max", :buyer))
    ann.send(Server.people.set_role(id_of(ann, "max"), :manager))
    expect accepts(as_staff)

    office = first.open_tab("/people")
    office.click("Disable ann@example.com")
    office.click("Enable ann@example.com")
    expect not accepts(as_admin) and not accepts(as_manager)
    expect office.texts(css("main li > div")).map(line => Text(line.cut(' ').0))
      == ["Admin", "ann", "sam", "tia", "bo"]
    expect accepts(as_buyer)
    expect signed_in("tia").send(Server.account.viewer())?.role == "Product staff"
  })
}

test "demoting an admin ends their invitations, but not one that another admin has sent again" {
  play(() => {
    (first, (ann, ann_id)) = (signed_in("admin"), invited("ann", :admin))
    (older, other) = (invite(ann, "max", :manager), invite(ann, "meg", :manager))
    newest = invite(first, "max", :manager)
    first.send(Server.people.set_role(ann_id, :manager))
    expect not accepts(other) and names_listed(first) == "Admin ann max"
    expect not accepts(older) and accepts(newest)
    expect signed_in("max").send(Server.account.viewer())?.role == "Manager"
  })
}
