// A buyer's saved zippers. Nothing here reads the draft, so no answer or refusal can give it away.
import calls { Edit }
import server/backend { User }
import ../share/choices { Choice, Code, Part }
import ../share/rows { Combination, times_offered }
import ./access
import ./state { max_saved, SavedZipper, State }

pub type Label = state.Label

// How a zipper stands in the latest edition, compared with the others since it was saved.
pub type Standing = available | newly_available | withdrawn | not_offered

pub data Listed {
  combination: Combination,
  choices: List<Choice>,
  label: Label,
  standing: Standing,
}

spec fn was_offered(db: State, number: Int, c: Combination) -> Bool {
  db.editions.row(number) is some(edition) and times_offered(edition.catalog.rows, c) > 0
}

// The rule in NOTES.md, in terms of the saved editions.
spec fn stands(db: State, saved: SavedZipper, shown: Standing) -> Bool {
  is_offered = was_offered(db, db.editions.size(), saved.combination)
  has_been = any number in saved.edition..=db.editions.size() {
    was_offered(db, number, saved.combination)
  }

  match shown {
    :available => is_offered and was_offered(db, saved.edition, saved.combination)
    :newly_available => is_offered and not was_offered(db, saved.edition, saved.combination)
    :withdrawn => not is_offered and has_been
    :not_offered => not has_been
  }
}

// Every screen asks for the list, so this looks inside an edition without copying it.
fn offered_in(db: State, number: Int, combination: Combination) -> Bool {
  claim result == was_offered(db, number, combination)

  db.editions.read(number, edition => edition.catalog.offers(combination))
    else panic("no edition is ever removed")
}

// Only a zipper that was a wish when it was saved, and still is, needs the editions in between.
fn standing(db: State, saved: SavedZipper) -> Standing {
  claim stands(db, saved, result)

  if offered_in(db, db.editions.size(), saved.combination) {
    return if offered_in(db, saved.edition, saved.combination) {
      :available
    } else {
      :newly_available
    }
  }

  for number in saved.edition..db.editions.size() {
    if offered_in(db, number, saved.combination) { return :withdrawn }
  }

  :not_offered
}

// A choice that has been dropped is described as it was in the last edition that had it.
fn last_described(db: State, part: Part, code: Code) -> Choice {
  for number in reverse 1..=db.editions.size() {
    if db.editions.read(number, edition => edition.catalog.choice(part, code))
        is some(some(choice)) {
      return choice
    }
  }

  panic("a zipper is only saved if an edition has its choices")
}

fn listed(db: State, saved: SavedZipper) -> Listed {
  Listed {
    combination: saved.combination,
    choices: Part.all.map(part => last_described(db, part, saved.combination.code(part))),
    label: saved.label,
    standing: standing(db, saved),
  }
}

// Gives the newest first.
export query mine(user: User, db: State) -> List<Listed> {
  spec newest_first = access.shortlist(db, user).zippers.reversed()
  claim succeeds and result.size == newest_first.size
  claim if succeeds {
    every at, saved in newest_first {
      result[at].combination == saved.combination
        and result[at].label == saved.label
        and stands(db, saved, result[at].standing)
    }
  }

  access.shortlist(db, user).zippers.reversed().map(saved => listed(db, saved))
}

// A zipper that isn't offered can be saved too, which tells the plant that someone wants it.
export mutation save(user: User, edit db: State, combination: Combination) {
  spec had = access.shortlist(old db, user).zippers
  spec is_on_list = any saved in had { saved.combination == combination }
  spec is_described = every part: Part {
    any choice in (old db).published().choices {
      choice.part == part and choice.code == combination.code(part)
    }
  }

  claim succeeds == (is_on_list or (had.size < 100 and is_described))

  // Its standing is counted from the edition that's the latest now.
  claim access.shortlist(db, user).zippers
    == if succeeds and not is_on_list {
      had + [SavedZipper { combination, edition: db.editions.size() }]
    } else {
      had
    }

  var list = access.shortlist(db, user)
  if list.zippers.any(saved => saved.combination == combination) { return }
  if list.zippers.size >= max_saved {
    fail calls.invalid("You can save up to {max_saved} zippers. Remove one first.")
  }

  published = db.published()
  if Part.all.any(part => published.choice(part, combination.code(part)) is none) {
    fail calls.invalid("One of those choices isn't in the latest edition.")
  }

  list.zippers.push(SavedZipper { combination, edition: db.editions.size() })
  access.put_shortlist(edit db, user, list)
}

export mutation relabel(
  user: User,
  edit db: State,
  combination: Combination,
  change: Edit<Label>,
) -> Label {
  // Labeling a zipper mustn't lose the edition that its standing is counted from.
  spec had = access.shortlist(old db, user).zippers
  claim access.shortlist(db, user).zippers.size == had.size
  claim every at, saved in access.shortlist(db, user).zippers {
    saved == had[at]
      or (saved.combination == combination
        and saved == SavedZipper { ..had[at], label: saved.label })
  }

  var list = access.shortlist(db, user)
  at = list.zippers.find_where(saved => saved.combination == combination)
    else fail calls.not_found("That zipper is no longer on your list.")
  label = change.over(list.zippers[at].label)
  list.zippers[at].label = label
  access.put_shortlist(edit db, user, list)
  label
}

export mutation remove(user: User, edit db: State, combination: Combination) {
  claim access.shortlist(db, user).zippers
    == access.shortlist(old db, user).zippers.filter(saved => saved.combination != combination)

  var list = access.shortlist(db, user)
  list.zippers.retain(saved => saved.combination != combination)
  access.put_shortlist(edit db, user, list)
}
