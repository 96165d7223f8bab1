// Who may do what with the draft, the editions and buyers' lists. Their queries and mutations ask
// these functions, and don't test the user themselves. Accounts are apart: people.stet tests the
// caller's role, and `account.is_admin` tells the page which of its controls to offer.
import calls
import server/backend { User }
import server/private_rows { Private }
import ../share/rows { Combination }
import ./roles { Role }
import ./rulebook { Rulebook }
import ./state { Edition, plant, Shortlist, State }

pub fn may_draft(user: User) -> Bool { user.role >= Role.staff.rank() }
pub fn may_publish(user: User) -> Bool { user.role >= Role.manager.rank() }

pub fn rulebook(db: State, user: User) -> Rulebook {
  claim succeeds == (user.role >= Role.staff.rank())

  if not may_draft(user) {
    fail calls.forbidden("Only the plant's staff can work on the draft.")
  }

  db.unguarded_draft()
}

pub fn rulebook_to_publish(db: State, user: User) -> Rulebook {
  claim succeeds == (user.role >= Role.manager.rank())

  if not may_publish(user) { fail calls.forbidden("Only a manager can publish.") }
  rulebook(db, user)
}

pub fn check_may_cancel(user: User) {
  claim succeeds == (user.role >= Role.manager.rank())

  if not may_publish(user) {
    fail calls.forbidden("Only a manager can cancel an edition.")
  }
}

pub fn edit_rulebook<T>(
  edit db: State,
  user: User,
  change: fn(edit Rulebook) -> T fails calls.CallError,
) -> T {
  var book = rulebook(db, user)
  outcome = change(edit book)
  db.rulebook.put(plant, Private(plant, book))
  outcome
}

// Buyers don't need the names of the plant's staff.
pub fn publisher_name(db: State, user: User?, edition: Edition) -> Text? {
  if user is some(known) and may_draft(known) { db.names.get(edition.publisher_id) } else { none }
}

// A list can only be opened as its owner.
pub fn shortlist(db: State, user: User) -> Shortlist {
  stored = db.shortlists.get(user.id) else return Shortlist {}
  copy stored.read(private_rows.read_as(user.id)) else panic("a list is saved under its owner's id")
}

// This asks nobody's permission. main.stet lists the functions that may call it.
pub fn shortlist_to_mail(db: State, owner_id: Str) -> Shortlist {
  stored = db.shortlists.get(owner_id) else return Shortlist {}
  copy stored.read(private_rows.read_as(owner_id))
    else panic("a list is saved under its owner's id")
}

pub fn put_shortlist(edit db: State, user: User, take list: Shortlist) {
  db.shortlists.put(user.id, Private(user.id, list))
}

// This is all that staff learn of other people's lists. It has no names or labels, and its order
// doesn't show which zippers were saved together.
pub fn saver_counts(db: State, user: User) -> List<(Combination, Int)> {
  claim succeeds == (user.role >= Role.staff.rank())

  if not may_draft(user) { fail calls.forbidden("Only the plant's staff can see that.") }
  var counts = Map<Combination, Int>()

  // Copies of all the lists at once wouldn't fit in a request's memory.
  for row in db.shortlists.all() {
    stored = row.value()
    list = stored.read(private_rows.read_as(stored.owner)) else never
    for saved in list.zippers { counts.get_or_insert(saved.combination, 0) += 1 }
  }

  counts.map((combination, count) => (combination, count)).sorted_by(it => it.0.order_code())
}
