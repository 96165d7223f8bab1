// What staff and admins do to other people's accounts. Each can change those of a lower rank, and
// admins can also demote or disable each other. Nobody can change their own, so an admin is always
// left.
//
// Nothing here sets a password or an address, since whoever can do that can sign in as anyone, and
// read what's private to them. People choose their own passwords, by a link that's mailed to them.
import server/backend { After, Staff, Tx }
import server/members
import server/password_reset
import ./account
import ./account { UserName }
import ./account_mail
import ./roles
import ./roles { Role }
import ./state { database, may_sponsor, needs_sponsor, State }

// If the role went to whoever joined first, a stranger could take over a new server. If no admin
// can sign in, a new ADMIN_EMAIL adds another, who can then disable the old ones.
pub fn add_first_admin() {
  members.add_admin_from_env_with(
    "ADMIN_EMAIL",
    "ADMIN_PASSWORD",
    database,
    Role.admin.rank(),
    (draft, admin) => { draft.state.names.insert(admin.id, "Admin") },
  )
}

pub data Person {
  key id: Text,
  name: Text,
  email: Text,
  role: Role,
  is_invited: Bool,
  is_disabled: Bool,
  may_change: Bool,
  // How many invitations would be withdrawn if they were disabled or demoted.
  invitation_count: Int,
}

export query list(staff: Staff) -> List<Person> {
  (everyone, db) = (database.members(), database.state())
  var resting_on = Map<Text, Int>()
  for (id, sponsor_id) in db.sponsors.all().to_list() {
    if needs_sponsor(everyone, id) { resting_on.get_or_insert(sponsor_id, 0) += 1 }
  }

  everyone.list().items.map(member => Person {
    id: member.id,
    name: account.name_of(db, member.id),
    email: member.name,
    role: roles.with_rank(member.role),
    is_invited: member.invited,
    is_disabled: member.disabled,
    may_change: member.role < staff.role
      or (member.role == staff.role and staff.role >= Role.admin.rank() and member.id != staff.id),
    invitation_count: resting_on.get(member.id) else 0,
  })
}

// Adds a member, and mails them a link. Until they've used it, inviting them again sends a new one.
// Checking the mail settings needs a port, which a transaction can't use. So this returns `After`,
// and Invitation's `save` is the transaction.
export mutation invite(_: Staff, name: UserName, email: Text, role: Role) -> After<Invitation, ()> {
  account_mail.check_can_send()
  After(Invitation { name, email, role })
}

data Invitation { name: UserName, email: Text, role: Role }

Invitation is backend.Change {
  fn save(self, staff: Staff, edit db: State, edit tx: Tx) {
    if @role is not :buyer { roles.check_at_least(staff.role, :admin) }
    member = password_reset.invite(edit tx, @email, members.as_staff(staff), database)

    // Someone who is invited again already has a role, and only an admin may change it.
    if member.role != @role.rank() { roles.check_at_least(staff.role, :admin) }
    give_role(staff, edit db, edit tx, member.id, @role)
    db.names.put(member.id, @name)
  }
}

export mutation withdraw(staff: Staff, edit db: State, edit tx: Tx, id: Text) {
  end_invitation(staff, edit db, edit tx, id)
}

export mutation set_role(staff: Staff, edit db: State, edit tx: Tx, id: Text, role: Role) {
  roles.check_at_least(staff.role, :admin)
  give_role(staff, edit db, edit tx, id, role)
  end_invitations_if_gone(staff, edit db, edit tx, id)
}

// For someone who has left. They're signed out and can't sign in, and their rows stay.
export mutation set_disabled(
  staff: Staff,
  edit db: State,
  edit tx: Tx,
  id: Text,
  is_disabled: Bool,
) {
  if is_disabled {
    members.disable(edit tx, id, members.as_staff(staff), database)
    end_invitations_if_gone(staff, edit db, edit tx, id)
  } else {
    members.enable(edit tx, id, members.as_staff(staff), database)
  }
}

fn give_role(staff: Staff, edit db: State, edit tx: Tx, id: Str, role: Role) {
  members.set_role(edit tx, id, role.rank(), members.as_staff(staff), database)
  if needs_sponsor(tx.members, id) { db.sponsors.put(id, staff.id) } else { db.sponsors.remove(id) }
}

// Removes someone who hasn't accepted, which ends their link and frees their address.
fn end_invitation(staff: Staff, edit db: State, edit tx: Tx, id: Str) {
  members.withdraw_invitation(edit tx, id, members.as_staff(staff), database)
  db.names.remove(id)
  db.sponsors.remove(id)
}

// An admin who has been disabled or demoted could otherwise come back under another address.
fn end_invitations_if_gone(staff: Staff, edit db: State, edit tx: Tx, admin_id: Str) {
  if may_sponsor(tx.members, admin_id) { return }
  for (id, sponsor_id) in db.sponsors.all().to_list() {
    if sponsor_id != admin_id { continue }
    if needs_sponsor(tx.members, id) {
      end_invitation(staff, edit db, edit tx, id)
    } else {
      db.sponsors.remove(id)
    }
  }
}
