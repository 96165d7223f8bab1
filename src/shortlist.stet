// A buyer's saved zippers. Nothing here reads the draft, so no answer or refusal can give it away.
import calls { Edit }
import server/backend { User }
import ../share/catalog { Catalog }
import ../share/choices { Choice, Part }
import ../share/rows { Combination }
import ./access
import ./state { max_saved, SavedZipper, State }

pub type Label = state.Label

// How a zipper stands in the latest edition, compared with when it was saved.
pub type Standing = available | newly_available | withdrawn | not_offered

pub data Listed {
  combination: Combination,
  choices: List<Choice>,
  label: Label,
  standing: Standing,
}

table standing(was_offered: Bool, is_offered: Bool) -> Standing {
  true  | true  => :available
  false | true  => :newly_available
  true  | false => :withdrawn
  false | false => :not_offered
}

fn listed(saved: SavedZipper, published: Catalog) -> Listed {
  Listed {
    combination: saved.combination,
    choices: saved.choices.map(choice => published.choice(choice.part, choice.code) else choice),
    label: saved.label,
    standing: standing(saved.was_offered, published.offers(saved.combination)),
  }
}

// Gives the newest first.
export query mine(user: User, db: State) -> List<Listed> {
  published = db.published()
  access.shortlist(db, user).zippers.reversed().map(saved => listed(saved, published))
}

// A zipper that isn't offered can be saved too, which tells the plant that someone wants it.
export mutation save(user: User, edit db: State, combination: Combination) {
  var list = access.shortlist(db, user)
  if list.zippers.any(saved => saved.combination == combination) { return }
  if list.zippers.size >= max_saved {
    fail calls.invalid("You can save up to {max_saved} zippers. Remove one first.")
  }

  published = db.published()
  chosen = Part.all.filter_map(part => published.choice(part, combination.code(part)))
  if chosen.size < Part.all.size {
    fail calls.invalid("One of those choices isn't in the latest edition.")
  }

  list.zippers.push(SavedZipper {
    combination,
    choices: chosen,
    was_offered: published.offers(combination),
  })

  access.put_shortlist(edit db, user, list)
}

export mutation relabel(
  user: User,
  edit db: State,
  combination: Combination,
  change: Edit<Label>,
) -> Label {
  var list = access.shortlist(db, user)
  at = list.zippers.find_where(saved => saved.combination == combination)
    else fail calls.not_found("That zipper is no longer on your list.")
  label = change.over(list.zippers[at].label)
  list.zippers[at].label = label
  access.put_shortlist(edit db, user, list)
  label
}

export mutation remove(user: User, edit db: State, combination: Combination) {
  var list = access.shortlist(db, user)
  list.zippers.retain(saved => saved.combination != combination)
  access.put_shortlist(edit db, user, list)
}
