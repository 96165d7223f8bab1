// What buyers have saved, counted for the plant's staff.
import server/backend { Now, User }
import ../share/catalog { Catalog }
import ../share/choices { Part }
import ../share/rows { Combination }
import ./access
import ./causes { Cause }
import ./state { State }

// What publishing the draft would do to a zipper.
pub type Outlook = lost | gained | still_unavailable | still_offered

pub data Wanted {
  order_code: Text,
  names: Text,
  savers: Int,
  outlook: Outlook,
  causes: List<Cause>,
}

table outlook(is_offered: Bool, is_approved: Bool) -> Outlook {
  true  | false => :lost
  false | true  => :gained
  false | false => :still_unavailable
  true  | true  => :still_offered
}

fn names_in(published: Catalog, combination: Combination) -> Text {
  names = Part.all.map(part => {
    code = combination.code(part)
    published.choice(part, code)?.details.name else Text(code)
  })

  names.join(", ")
}

export query wanted(user: User, db: State, now: Now) -> List<Wanted> {
  (book, published) = (access.rulebook(db, user), db.table_in_force(now))
  names = book.names()
  access.saver_counts(db, user).map(((combination, savers)) => {
    against = causes.against(book, names, combination)
    Wanted {
      order_code: combination.order_code(),
      names: names_in(published, combination),
      savers,
      outlook: outlook(published.offers(combination), against.is_empty()),
      causes: against,
    }
  })
}
