// What buyers have saved, counted for the plant's staff.
import server/backend { Now, User }
import ./access
import ./causes { Cause }
import ./shortlist { choices_of }
import ./state { State }

// What publishing the draft would do to a zipper.
pub type Outlook = lost | gained | still_unavailable | still_offered

pub data Wanted {
  order_code: Text,
  names: Text,
  savers: Int,
  outlook: Outlook,
  causes: List<Cause>,
}

table outlook(is_offered: Bool, is_approved: Bool) -> Outlook {
  true  | false => :lost
  false | true  => :gained
  false | false => :still_unavailable
  true  | true  => :still_offered
}

export query wanted(user: User, db: State, now: Now) -> List<Wanted> {
  (book, in_force) = (access.rulebook(db, user), db.table_in_force(now))
  (names, number_in_force) = (book.names(), db.number_in_force(now))
  access.saver_counts(db, user).map(((combination, savers)) => {
    against = causes.against(book, names, combination)
    Wanted {
      order_code: combination.order_code(),
      names: choices_of(db, now, number_in_force, combination)
        .map(it => it.details.name)
        .join(", "),
      savers,
      outlook: outlook(in_force.offers(combination), against.is_empty()),
      causes: against,
    }
  })
}
