// What has been published, which anyone may read.
import calls
import server/backend { Now, User }
import ../share/catalog { Catalog, combination_count }
import ./access
import ./changes { Changes }
import ./roles { Role }
import ./state { Edition, State }

pub data PublicEdition { number: Int, published_at: Moment, catalog: Catalog }

pub data Summary {
  key number: Int,
  published_at: Moment,
  publisher: Text?,
  note: Text,
  zipper_count: Int,
  gained: Int,
  lost: Int,
}

pub data Record { edition: PublicEdition, note: Text, changes: Changes, latest_number: Int }

fn shown(number: Int, saved: Edition) -> PublicEdition {
  PublicEdition { number, published_at: saved.published_at, catalog: saved.catalog }
}

// The latest edition to have started, which is the one in force.
export query latest(_user: User?, db: State, now: Now) -> PublicEdition? by anyone {
  claim succeeds
  claim if succeeds and db.is_valid() {
    match result {
      some(edition) => db.is_in_force(edition.number, now)
        and db.editions.row(edition.number) is some(saved)
        and edition.catalog == saved.catalog
        and edition.published_at == saved.published_at
      none => every number: Int { db.editions.row(number) is none }
    }
  }

  number = db.number_in_force(now)
  shown(number, try db.editions.get(number))
}

export query history(user: User?, db: State) -> List<Summary> by anyone {
  // Only staff are told who published an edition.
  claim if succeeds and any summary in result { summary.publisher is not none } {
    user is some(known) and known.role >= Role.staff.rank()
  }

  db.editions.all().reversed().map(row => {
    saved = row.value()
    Summary {
      number: row.key(),
      published_at: saved.published_at,
      publisher: access.publisher_name(db, user, saved),
      note: saved.note,
      zipper_count: combination_count(saved.catalog.rows),
      gained: combination_count(saved.changes.gained.rows),
      lost: combination_count(saved.changes.lost.rows),
    }
  })
}

export query numbered(_user: User?, db: State, now: Now, number: Int) -> Record by anyone {
  claim succeeds == (db.editions.row(number) is not none)
  claim if succeeds and db.editions.row(number) is some(saved) {
    result.edition.number == number
      and result.edition.catalog == saved.catalog
      and result.changes == saved.changes
  }

  claim if succeeds and db.is_valid() { db.is_in_force(result.latest_number, now) }

  saved = db.editions.get(number) else fail calls.not_found("There's no edition {number}.")
  Record {
    edition: shown(number, saved),
    note: saved.note,
    changes: saved.changes,
    latest_number: db.number_in_force(now),
  }
}
