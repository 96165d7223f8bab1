// Each account has one role, which is saved as its rank (`user.role`). An export that takes `Staff`
// in place of `User` refuses anyone whose rank is below the staff's.
import calls

pub table Role | label: Str {
  buyer        | "Buyer"
  staff        | "Product staff"
  manager      | "Manager"
  admin        | "Admin"
}

// The gaps are for roles that are added later, since a saved rank can't change its meaning.
pub table Role.rank(self) -> Int {
  :buyer   => 0
  :staff   => 1
  :manager => 3
  :admin   => 5
}

// Every claim about who may do what compares ranks. A new account's rank is 0.
pub proof fn ranks_are_in_order() {
  claim 0 == Role.buyer.rank() < Role.staff.rank() < Role.manager.rank() < Role.admin.rank()
}

pub fn with_rank(rank: Int) -> Role {
  Role.all.filter(role => role.rank() <= rank).max_by(role => role.rank()) else :buyer
}

pub fn check_at_least(rank: Int, least: Role) {
  if rank < least.rank() { fail calls.forbidden("You aren't allowed to do that.") }
}
