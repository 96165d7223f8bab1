// A buyer's saved zippers. Nothing here reads the draft, so no answer or refusal can give it away.
import calls { Edit }
import server/backend { Now, User }
import ../share/choices { Choice, Code, Part }
import ../share/offer { Notice, terms_for, Upcoming }
import ../share/rows { Combination, times_offered }
import ./access
import ./state { max_saved, SavedZipper, State }

pub type Label = state.Label

// How a zipper stands in the edition in force, compared with those in force since it was saved.
pub type Standing = available | newly_available | withdrawn | not_offered

pub data Listed {
  combination: Combination,
  choices: List<Choice>,
  label: Label,
  standing: Standing,
  notice: Notice?,
}

// An upcoming or cancelled edition has offered nothing.
spec fn was_offered(db: State, now: Moment, number: Int, c: Combination) -> Bool {
  db.has_started(number, now)
    and db.editions.row(number) is some(edition)
    and times_offered(edition.catalog.rows, c) > 0
}

// The rule in NOTES.md, in terms of the saved editions.
spec fn stands(db: State, now: Moment, saved: SavedZipper, shown: Standing) -> Bool {
  is_offered = was_offered(db, now, db.number_in_force(now), saved.combination)
  was_at_first = was_offered(db, now, saved.edition, saved.combination)
  has_been = any number in saved.edition..=db.number_in_force(now) {
    was_offered(db, now, number, saved.combination)
  }

  match shown {
    :available => is_offered and was_at_first
    :newly_available => is_offered and not was_at_first
    :withdrawn => not is_offered and has_been
    :not_offered => not is_offered and not has_been
  }
}

// Every screen asks for the list, so this looks inside an edition without copying it.
fn offered_in(db: State, now: Moment, number: Int, combination: Combination) -> Bool {
  claim result == was_offered(db, now, number, combination)

  is_in_table = db.editions.read(number, edition => edition.catalog.offers(combination))
    else panic("no edition is ever removed")
  is_in_table and db.stage(number, now) is :started
}

// Only a zipper that was a wish when it was saved, and still is, needs the editions in between.
fn standing(db: State, now: Moment, number_in_force: Int, saved: SavedZipper) -> Standing {
  proved require number_in_force == db.number_in_force(now)
  claim stands(db, now, saved, result)

  if offered_in(db, now, number_in_force, saved.combination) {
    return if offered_in(db, now, saved.edition, saved.combination) {
      :available
    } else {
      :newly_available
    }
  }

  for number in saved.edition..number_in_force {
    if offered_in(db, now, number, saved.combination) { return :withdrawn }
  }

  :not_offered
}

// A choice is described as it was in the last edition in force that had it. One that has never been
// in force is described as it was last published.
fn last_described(db: State, now: Moment, number_in_force: Int, part: Part, code: Code) -> Choice {
  for row in db.editions.all_with_key(it => it.code, code).through(number_in_force).reversed() {
    if db.stage(row.key(), now) is not :started { continue }
    if row.read(edition => edition.catalog.choice(part, code)) is some(choice) { return choice }
  }

  for row in db.editions.all_with_key(it => it.code, code).reversed() {
    if row.read(edition => edition.catalog.choice(part, code)) is some(choice) { return choice }
  }

  panic("a zipper is only saved if an edition has its choices")
}

// Staff's view of buyers' lists uses this too, so that both have the same names.
pub fn choices_of(
  db: State,
  now: Moment,
  number_in_force: Int,
  zipper: Combination,
) -> List<Choice> {
  Part.all.map(part => last_described(db, now, number_in_force, part, zipper.code(part)))
}

fn listed(
  db: State,
  now: Moment,
  number_in_force: Int,
  upcoming: Upcoming?,
  saved: SavedZipper,
) -> Listed {
  proved require number_in_force == db.number_in_force(now)

  stands_as = standing(db, now, number_in_force, saved)
  terms = terms_for(saved.combination, stands_as is :available | :newly_available, upcoming)
  Listed {
    combination: saved.combination,
    choices: choices_of(db, now, number_in_force, saved.combination),
    label: saved.label,
    standing: stands_as,
    notice: terms.notice(),
  }
}

// Gives the newest first.
export query mine(user: User, db: State, now: Now) -> List<Listed> {
  spec newest_first = access.shortlist(db, user).zippers.reversed()
  claim succeeds and result.size == newest_first.size
  claim if succeeds {
    every at, saved in newest_first {
      result[at].combination == saved.combination
        and result[at].label == saved.label
        and stands(db, now, saved, result[at].standing)
        and result[at].notice
          == terms_for(
            saved.combination,
            was_offered(db, now, db.number_in_force(now), saved.combination),
            db.upcoming(now),
          ).notice()
    }
  }

  (number_in_force, upcoming) = (db.number_in_force(now), db.upcoming(now))
  access.shortlist(db, user).zippers
    .reversed()
    .map(saved => listed(db, now, number_in_force, upcoming, saved))
}

// A zipper that isn't offered can be saved too, which tells the plant that someone wants it.
export mutation save(user: User, edit db: State, now: Now, combination: Combination) {
  spec had = access.shortlist(old db, user).zippers
  spec is_on_list = any saved in had { saved.combination == combination }
  spec is_described = every part: Part {
    any choice in (old db).table_in_force(now).choices {
      choice.part == part and choice.code == combination.code(part)
    }
  }

  spec is_coming = (old db).upcoming(now) is some(next) and next.catalog.offers(combination)
  claim succeeds == (is_on_list or (had.size < 100 and (is_described or is_coming)))

  // Its standing is counted from the edition that's in force now.
  claim access.shortlist(db, user).zippers
    == if succeeds and not is_on_list {
      had + [SavedZipper { combination, edition: db.number_in_force(now) }]
    } else {
      had
    }

  var list = access.shortlist(db, user)
  if list.zippers.any(saved => saved.combination == combination) { return }
  if list.zippers.size >= max_saved {
    fail calls.invalid("You can save up to {max_saved} zippers. Remove one first.")
  }

  in_force = db.table_in_force(now)
  has_other_choice = Part.all.any(part => in_force.choice(part, combination.code(part)) is none)
  if has_other_choice and db.upcoming(now)?.catalog.offers(combination) != true {
    fail calls.invalid("One of those choices isn't in the edition in force.")
  }

  list.zippers.push(SavedZipper { combination, edition: db.number_in_force(now) })
  access.put_shortlist(edit db, user, list)
}

export mutation relabel(
  user: User,
  edit db: State,
  combination: Combination,
  change: Edit<Label>,
) -> Label {
  // Labeling a zipper mustn't lose the edition that its standing is counted from.
  spec had = access.shortlist(old db, user).zippers
  claim access.shortlist(db, user).zippers.size == had.size
  claim every at, saved in access.shortlist(db, user).zippers {
    saved == had[at]
      or (saved.combination == combination
        and saved == SavedZipper { ..had[at], label: saved.label })
  }

  var list = access.shortlist(db, user)
  at = list.zippers.find_where(saved => saved.combination == combination)
    else fail calls.not_found("That zipper is no longer on your list.")
  label = change.over(list.zippers[at].label)
  list.zippers[at].label = label
  access.put_shortlist(edit db, user, list)
  label
}

export mutation remove(user: User, edit db: State, combination: Combination) {
  claim access.shortlist(db, user).zippers
    == access.shortlist(old db, user).zippers.filter(saved => saved.combination != combination)

  var list = access.shortlist(db, user)
  list.zippers.retain(saved => saved.combination != combination)
  access.put_shortlist(edit db, user, list)
}
