// An invitation to a role above buyer ends when the admin whom it rests on leaves.
import tasks
import test_tabs { css }
import server/scenarios { TestClient, anonymous, checkpoint, kill, start }
import ../account { mailed_code, signed_in }
import ../main { play }
import ../people { id_of, invited }
import ../reset
import ../roles { Role }

with scenarios, test_tabs

// Returns the code in their link.
fn invite(sender: TestClient, name: Str, role: Role) -> Text {
  since = checkpoint()
  sender.send(Server.people.invite(name, "{name}@example.com", role))
  mailed_code(name, since)
}

fn accepts(code: Str) -> Bool {
  reply = anonymous().post_call(Server.reset.set_password(code, "a-password"))
  expect reply.status() == 200 or reply.contains("This link has been used or has expired.")
  reply.status() == 200
}

fn names_listed(staff: TestClient) -> Text {
  staff.send(Server.people.list()).map(person => person.name).join(" ")
}

test "disabling an admin ends the invitations that rest on them, and enabling them doesn't undo it" {
  play(() => {
    (first, (ann, _), (sam, _)) =
      (signed_in("admin"), invited("ann", :admin), invited("sam", :staff))
    (as_admin, as_staff) = (invite(ann, "alias", :admin), invite(ann, "tia", :staff))
    (as_buyer, as_manager) = (invite(ann, "bo", :buyer), invite(sam, "max", :buyer))
    ann.send(Server.people.set_role(id_of(ann, "max"), :manager))
    expect accepts(as_staff)

    office = first.open_tab("/people")
    office.click("Disable ann@example.com")
    office.click(css("dialog button", text: "Disable"))
    office.click("Enable ann@example.com")
    expect not accepts(as_admin) and not accepts(as_manager)
    expect office.texts(css("main li > div")).map(line => Text(line.cut(' ').0))
      == ["Admin", "ann", "sam", "tia", "bo"]
    expect accepts(as_buyer)
    expect signed_in("tia").send(Server.account.viewer())?.role == "Product staff"
  })
}

test "demoting an admin ends their invitations, but not one that another admin has sent again" {
  play(() => {
    (first, (ann, ann_id)) = (signed_in("admin"), invited("ann", :admin))
    (older, other) = (invite(ann, "max", :manager), invite(ann, "meg", :manager))
    newest = invite(first, "max", :manager)
    first.send(Server.people.set_role(ann_id, :manager))
    expect not accepts(other) and names_listed(first) == "Admin ann max"
    expect not accepts(older) and accepts(newest)
    expect signed_in("max").send(Server.account.viewer())?.role == "Manager"
  })
}

test "disabling or demoting an admin asks first, and counts the invitations that would go" {
  (control, verb) =
    each(("Disable ann@example.com", "Disable"), ("Make ann@example.com staff", "Demote"))
  play(() => {
    (first, (ann, _)) = (signed_in("admin"), invited("ann", :admin))
    _ = (invite(ann, "max", :manager), invite(ann, "alias", :admin))

    // None of these rests on her.
    _ = (invite(ann, "bo", :buyer), invite(first, "meg", :manager))
    expect accepts(invite(ann, "tia", :staff))

    (before, office) = (first.send(Server.people.list()), first.open_tab("/people"))
    office.click(control)
    expect office.is_visible("{control}?")
    expect office.is_visible("2 invitations resting on them would be withdrawn.")
    office.click("Cancel")
    expect first.send(Server.people.list()) == before

    office.click(control)
    office.click(css("dialog button", text: verb))
    expect names_listed(first) == "Admin ann bo meg tia"
  })
}

test "an invitation that's sent or accepted just as its admin leaves doesn't outlive them" {
  is_demoted = each(false, true)
  play(() => {
    (first, (ann, ann_id)) = (signed_in("admin"), invited("ann", :admin))
    code = invite(ann, "max", :manager)
    simulate(only: [], () => {
      replies = tasks.map_index(3, i => match i {
        0 if is_demoted => first.post_call(Server.people.set_role(ann_id, :manager))
        0 => first.post_call(Server.people.set_disabled(ann_id, true))
        1 => ann.post_call(Server.people.invite("alias", "alias@example.com", :admin))
        else => anonymous().post_call(Server.reset.set_password(code, "a-password"))
      })

      expect replies[0].status() == 200
      expect names_listed(first)
        == if replies[2].status() == 200 { "Admin ann max" } else { "Admin ann" }
      expect not first.send(Server.people.list()).any(person => person.is_invited)
    })
  })
}

// ## Whole histories

// Ann and Ben start as admins. The first admin is always one, and also acts.
table Who | address: Str {
  ann     | "ann@example.com"
  ben     | "ben@example.com"
  cy      | "cy@example.com"
  di      | "di@example.com"
}

type Deed = invite(Role) | set_role(Role) | disable | enable | withdraw
type Step = act(by: Who?, deed: Deed, on: Who) | accept(Who) | crash
type Steps = List<Step> where it.size <= 24

// `backer` is whoever last invited them or set their role, or none for the first admin.
data Account {
  role: Role,
  is_invited: Bool = false,
  is_disabled: Bool = false,
  backer: Who? = none,
}

fn is_admin(accounts: Map<Who, Account>, who: Who?) -> Bool {
  known = who else return true
  accounts.get(known) is some(it) and it.role is :admin and not it.is_invited and not it.is_disabled
}

// Has an admin do a deed, on the server and in `accounts`. One that makes no sense is left out.
fn act(
  edit accounts: Map<Who, Account>,
  edit links: Map<Who, Text>,
  by: Who?,
  deed: Deed,
  on: Who,
) {
  if by == on or not is_admin(accounts, by) { return }
  admin = signed_in(by?.name else "admin")
  if deed is :invite(role) {
    if accounts.get(on) is some(it) and (it.is_disabled or not it.is_invited) { return }
    links[on] = invite(admin, on.name, role)
    accounts[on] = Account { role, is_invited: true, backer: by }
    return
  }

  account = copy accounts.get(on) else return
  id = id_of(admin, on.name)
  match deed {
    :invite(_) => never
    :set_role(role) => {
      admin.send(Server.people.set_role(id, role))
      accounts[on] = Account { ..account, role, backer: by }
    }
    :disable | :enable => {
      admin.send(Server.people.set_disabled(id, deed is :disable))
      accounts[on] = Account { ..account, is_disabled: deed is :disable }
      if deed is :disable { _ = links.swap_remove(on) }  // That ends their link anyway.
    }
    :withdraw => if account.is_invited {
      admin.send(Server.people.withdraw(id))
      _ = accounts.swap_remove(on)
    }
  }
}

fn follow(steps: [Step]) {
  (first, _, _) = (signed_in("admin"), invited("ann", :admin), invited("ben", :admin))
  var accounts = Map.of([Who.ann, :ben], who => (who, Account { role: :admin }))
  var links = Map<Who, Text>()
  for step in steps {
    match step {
      :act(by, deed, on) => act(edit accounts, edit links, by, deed, on)
      :accept(who) => if links.swap_remove(who) is some(code) {
        expect accepts(code) == accounts.has(who)
        if edit accounts.get(who) is some(account) { account.is_invited = false }
      }
      :crash => {
        kill()
        start([])
      }
    }

    backers = copy accounts
    accounts.retain(
      (_, it) => not it.is_invited or it.role is :buyer or is_admin(backers, it.backer)
    )
    everyone = first.send(Server.people.list())
    for who in Who.all {
      expect everyone
          .first_where(it => it.email == who.address)
          .map(it => (it.role, it.is_invited, it.is_disabled))
        == accounts.get(who).map(it => (it.role, it.is_invited, it.is_disabled))
      resting =
        accounts.count((_, it) => it.is_invited and it.role is not :buyer and it.backer == who)
      expect everyone.all(it => it.email != who.address or it.invitation_count == resting)
    }
  }
}

test "an invitation above buyer stands just as long as the admin whom it rests on" (steps: Steps) {
  set_time_limit(5m)
  play(() => follow(steps))
}

// Generated histories seldom line these up.
test "that holds whatever is done to an invitation, and by whom, before its admin leaves" {
  set_time_limit(5m)
  (role, by) = (each(Role.buyer, :admin), each(Who.ann, :ben))
  deed = each(Deed.invite(:buyer), :invite(:staff), :set_role(:buyer), :set_role(:admin), :disable)
  leaving = each(Deed.disable, :set_role(:manager), :set_role(:admin))
  play(() => follow([
    :act(:ann, :invite(role), :cy),
    :act(by, deed, :cy),
    :act(none, leaving, :ann),
    :act(none, :enable, :ann),
    :act(none, :set_role(:admin), :ann),
    :accept(:cy),
  ]))
}
