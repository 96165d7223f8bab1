// Which invitations have to rest on an admin, and whom they may rest on.
part of state

// Whether they've been invited to a role above buyer, and haven't accepted.
pub fn needs_sponsor(everyone: members.Members, id: Str) -> Bool {
  everyone.get(id) is some(member) and member.invited and member.role > Role.buyer.rank()
}

pub fn may_sponsor(everyone: members.Members, id: Str) -> Bool {
  everyone.get(id) is some(member) and not member.disabled and member.role >= Role.admin.rank()
}

fn State.is_sponsored_by_caller(self, tx: saved_state.Tx, id: Str) -> Bool {
  not needs_sponsor(tx.members, id) or @sponsors.get(id) == tx.user_id
}
