// A buyer's saved zippers. Nothing here reads the draft, so no answer or refusal can give it away.
import calls { Edit }
import server/backend { User }
import ../share/catalog { Catalog }
import ../share/choices { Choice, Part }
import ../share/rows { Combination }
import ./access
import ./state { max_saved, SavedZipper, State }

pub type Label = state.Label

// How a zipper stands in the latest edition, compared with the others since it was saved.
pub type Standing = available | newly_available | withdrawn | not_offered

pub data Listed {
  combination: Combination,
  choices: List<Choice>,
  label: Label,
  standing: Standing,
}

fn standing(combination: Combination, since: [Catalog]) -> Standing {
  offered = since.map(edition => edition.offers(combination))
  if offered.last() == true {
    if offered.first() == true { :available } else { :newly_available }
  } else {
    if offered.has(true) { :withdrawn } else { :not_offered }
  }
}

// A choice that has been dropped is described as it was in the last edition that had it.
fn choices_of(combination: Combination, since: [Catalog]) -> List<Choice> {
  Part.all.filter_map(
    part => since.filter_map(it => it.choice(part, combination.code(part))).last()
  )
}

// Gives the newest first.
export query mine(user: User, db: State) -> List<Listed> {
  zippers = access.shortlist(db, user).zippers
  oldest = zippers.map(saved => saved.edition).min() else return []
  catalogs = db.editions.all().from(oldest).map(row => row.value().catalog)
  zippers.reversed().map(saved => {
    since = catalogs[saved.edition - oldest..]
    Listed {
      combination: saved.combination,
      choices: choices_of(saved.combination, since),
      label: saved.label,
      standing: standing(saved.combination, since),
    }
  })
}

// A zipper that isn't offered can be saved too, which tells the plant that someone wants it.
export mutation save(user: User, edit db: State, combination: Combination) {
  var list = access.shortlist(db, user)
  if list.zippers.any(saved => saved.combination == combination) { return }
  if list.zippers.size >= max_saved {
    fail calls.invalid("You can save up to {max_saved} zippers. Remove one first.")
  }

  published = db.published()
  if Part.all.any(part => published.choice(part, combination.code(part)) is none) {
    fail calls.invalid("One of those choices isn't in the latest edition.")
  }

  list.zippers.push(SavedZipper { combination, edition: db.editions.size() })
  access.put_shortlist(edit db, user, list)
}

export mutation relabel(
  user: User,
  edit db: State,
  combination: Combination,
  change: Edit<Label>,
) -> Label {
  var list = access.shortlist(db, user)
  at = list.zippers.find_where(saved => saved.combination == combination)
    else fail calls.not_found("That zipper is no longer on your list.")
  label = change.over(list.zippers[at].label)
  list.zippers[at].label = label
  access.put_shortlist(edit db, user, list)
  label
}

export mutation remove(user: User, edit db: State, combination: Combination) {
  var list = access.shortlist(db, user)
  list.zippers.retain(saved => saved.combination != combination)
  access.put_shortlist(edit db, user, list)
}
