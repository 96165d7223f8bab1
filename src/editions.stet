// What has been published, which anyone may read.
import calls
import time
import server/backend { Now, User }
import ../share/catalog { Catalog, combination_count }
import ../share/offer { Upcoming }
import ./access
import ./changes { Changes }
import ./roles { Role }
import ./state { Edition, State }

pub type Status = upcoming | in_force | replaced | cancelled

pub data PublicEdition {
  number: Int,
  published_at: Moment,
  starts_on: time.Date,
  status: Status,
  number_in_force: Int,
  catalog: Catalog,
  // Only the edition in force has this, so that a page never pairs two that don't belong together.
  upcoming: Upcoming?,
}

// A line in the list of editions.
pub data ListedEdition {
  key number: Int,
  published_at: Moment,
  starts_on: time.Date,
  status: Status,
  may_cancel: Bool,
  publisher: Text?,
  note: Text,
  zipper_count: Int,
  gained: Int,
  lost: Int,
}

// The changes are from the edition `compared_with`, which the first doesn't have.
pub data Record { edition: PublicEdition, note: Text, changes: Changes, compared_with: Int? }

// The rule in NOTES.md, in terms of the saved editions.
spec fn has_status(db: State, now: Moment, number: Int, shown: Status) -> Bool {
  match shown {
    :upcoming => db.is_upcoming(number, now)
    :in_force => db.is_in_force(number, now)
    :replaced => db.has_started(number, now) and not db.is_in_force(number, now)
    :cancelled => db.announcements.row(number)?.stage == :cancelled
  }
}

fn status(db: State, now: Moment, number: Int) -> Status {
  claim if db.is_valid() and db.editions.row(number) is not none {
    has_status(db, now, number, result)
  }

  match db.stage(number, now) {
    :upcoming => :upcoming
    :cancelled => :cancelled
    :started => if number == db.number_in_force(now) { :in_force } else { :replaced }
  }
}

fn start_date(db: State, number: Int, saved: Edition) -> time.Date {
  db.announcements.get(number)?.starts_on else time.date(saved.published_at)
}

fn shown(db: State, now: Moment, number: Int, saved: Edition) -> PublicEdition {
  number_in_force = db.number_in_force(now)
  PublicEdition {
    number,
    published_at: saved.published_at,
    starts_on: start_date(db, number, saved),
    status: status(db, now, number),
    number_in_force,
    catalog: saved.catalog,
    upcoming: if number == number_in_force { db.upcoming(now) } else { none },
  }
}

// The latest edition to have started, which is the one in force.
export query latest(_user: User?, db: State, now: Now) -> PublicEdition? by anyone {
  claim succeeds
  claim if succeeds and db.is_valid() {
    match result {
      some(edition) => db.is_in_force(edition.number, now)
        and db.editions.row(edition.number) is some(saved)
        and edition.catalog == saved.catalog
        and edition.published_at == saved.published_at
        and edition.status is :in_force
        and edition.upcoming == db.upcoming(now)
      none => every number: Int { db.editions.row(number) is none }
    }
  }

  number = db.number_in_force(now)
  shown(db, now, number, try db.editions.get(number))
}

export query history(user: User?, db: State, now: Now) -> List<ListedEdition> by anyone {
  // Only staff are told who published an edition.
  claim if succeeds and any listed in result { listed.publisher is not none } {
    user is some(known) and known.role >= Role.staff.rank()
  }

  db.editions.all().reversed().map(row => {
    saved = row.value()
    ListedEdition {
      number: row.key(),
      published_at: saved.published_at,
      starts_on: start_date(db, row.key(), saved),
      status: status(db, now, row.key()),
      may_cancel: user is some(known)
        and access.may_publish(known)
        and db.stage(row.key(), now) is :upcoming,
      publisher: access.publisher_name(db, user, saved),
      note: saved.note,
      zipper_count: combination_count(saved.catalog.rows),
      gained: combination_count(saved.changes.gained.rows),
      lost: combination_count(saved.changes.lost.rows),
    }
  })
}

export query numbered(_user: User?, db: State, now: Now, number: Int) -> Record by anyone {
  claim succeeds == (db.editions.row(number) is not none)
  claim if succeeds and db.editions.row(number) is some(saved) {
    result.edition.number == number
      and result.edition.catalog == saved.catalog
      and result.changes == saved.changes
  }

  claim if succeeds and db.is_valid() {
    db.is_in_force(result.edition.number_in_force, now)
      and has_status(db, now, number, result.edition.status)
  }

  saved = db.editions.get(number) else fail calls.not_found("There's no edition {number}.")
  Record {
    edition: shown(db, now, number, saved),
    note: saved.note,
    changes: saved.changes,
    compared_with: db.last_started(number - 1, now),
  }
}
