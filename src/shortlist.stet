// A buyer's saved zippers. Nothing here reads the draft, so no answer or refusal can give it away.
import calls { Edit }
import server/backend { User }
import ../share/catalog { Catalog }
import ../share/choices { Choice, Part }
import ../share/rows { Combination, times_offered }
import ./access
import ./state { max_saved, SavedZipper, State }

pub type Label = state.Label

// How a zipper stands in the latest edition, compared with the others since it was saved.
pub type Standing = available | newly_available | withdrawn | not_offered

pub data Listed {
  combination: Combination,
  choices: List<Choice>,
  label: Label,
  standing: Standing,
}

spec fn was_offered(db: State, number: Int, c: Combination) -> Bool {
  db.editions.row(number) is some(edition) and times_offered(edition.catalog.rows, c) > 0
}

// The rule in NOTES.md, in terms of the saved editions.
spec fn stands(db: State, saved: SavedZipper, shown: Standing) -> Bool {
  is_offered = was_offered(db, db.editions.size(), saved.combination)
  has_been = any number in saved.edition..=db.editions.size() {
    was_offered(db, number, saved.combination)
  }

  match shown {
    :available => is_offered and was_offered(db, saved.edition, saved.combination)
    :newly_available => is_offered and not was_offered(db, saved.edition, saved.combination)
    :withdrawn => not is_offered and has_been
    :not_offered => not has_been
  }
}

fn standing(combination: Combination, since: [Catalog]) -> Standing {
  claim if not since.is_empty() {
    match result {
      :available => since[since.size - 1].offers(combination) and since[0].offers(combination)
      :newly_available =>
        since[since.size - 1].offers(combination) and not since[0].offers(combination)
      :withdrawn => not since[since.size - 1].offers(combination)
        and any edition in since { edition.offers(combination) }
      :not_offered => every edition in since { not edition.offers(combination) }
    }
  }

  offered = since.map(edition => edition.offers(combination))
  if offered.last() == true {
    if offered.first() == true { :available } else { :newly_available }
  } else {
    if offered.has(true) { :withdrawn } else { :not_offered }
  }
}

// A choice that has been dropped is described as it was in the last edition that had it.
fn choices_of(combination: Combination, since: [Catalog]) -> List<Choice> {
  Part.all.filter_map(
    part => since.filter_map(it => it.choice(part, combination.code(part))).last()
  )
}

fn catalogs_from(db: State, oldest: Int) -> List<Catalog> {
  claim result.size == max(db.editions.size() + 1 - oldest, 0)
  claim every at, listing in result { db.editions.row(oldest + at)?.catalog == listing }

  var found = List<Catalog>()
  for number in oldest..db.editions.size() + 1 {
    found.push(db.editions.get(number)?.catalog else panic("no edition is ever removed"))
  }

  found
}

// `catalogs` are the editions' tables, from number `oldest` on.
fn listed(saved: SavedZipper, catalogs: [Catalog], oldest: Int) -> Listed {
  since = catalogs[saved.edition - oldest..]
  Listed {
    combination: saved.combination,
    choices: choices_of(saved.combination, since),
    label: saved.label,
    standing: standing(saved.combination, since),
  }
}

// Gives the newest first.
export query mine(user: User, db: State) -> List<Listed> {
  spec newest_first = access.shortlist(db, user).zippers.reversed()
  claim succeeds and result.size == newest_first.size
  claim if succeeds {
    every at, saved in newest_first {
      result[at].combination == saved.combination
        and result[at].label == saved.label
        and (saved.edition > db.editions.size() or stands(db, saved, result[at].standing))
    }
  }

  zippers = access.shortlist(db, user).zippers
  oldest = zippers.map(saved => saved.edition).min() else return []
  catalogs = catalogs_from(db, oldest)
  zippers.reversed().map(saved => listed(saved, catalogs, oldest))
}

// A zipper that isn't offered can be saved too, which tells the plant that someone wants it.
export mutation save(user: User, edit db: State, combination: Combination) {
  spec had = access.shortlist(old db, user).zippers
  spec is_on_list = any saved in had { saved.combination == combination }
  spec is_described = every part: Part {
    any choice in (old db).published().choices {
      choice.part == part and choice.code == combination.code(part)
    }
  }

  claim succeeds == (is_on_list or (had.size < 100 and is_described))

  // Its standing is counted from the edition that's the latest now.
  claim access.shortlist(db, user).zippers
    == if succeeds and not is_on_list {
      had + [SavedZipper { combination, edition: db.editions.size() }]
    } else {
      had
    }

  var list = access.shortlist(db, user)
  if list.zippers.any(saved => saved.combination == combination) { return }
  if list.zippers.size >= max_saved {
    fail calls.invalid("You can save up to {max_saved} zippers. Remove one first.")
  }

  published = db.published()
  if Part.all.any(part => published.choice(part, combination.code(part)) is none) {
    fail calls.invalid("One of those choices isn't in the latest edition.")
  }

  list.zippers.push(SavedZipper { combination, edition: db.editions.size() })
  access.put_shortlist(edit db, user, list)
}

export mutation relabel(
  user: User,
  edit db: State,
  combination: Combination,
  change: Edit<Label>,
) -> Label {
  var list = access.shortlist(db, user)
  at = list.zippers.find_where(saved => saved.combination == combination)
    else fail calls.not_found("That zipper is no longer on your list.")
  label = change.over(list.zippers[at].label)
  list.zippers[at].label = label
  access.put_shortlist(edit db, user, list)
  label
}

export mutation remove(user: User, edit db: State, combination: Combination) {
  var list = access.shortlist(db, user)
  list.zippers.retain(saved => saved.combination != combination)
  access.put_shortlist(edit db, user, list)
}
