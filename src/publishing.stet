// Previewing the draft's table, and publishing it.
import calls { Seen }
import server/backend { Now, Tx, User }
import ../share/catalog { Catalog, combination_count, zippers_of }
import ../share/choices { Choice }
import ../share/rows { Combination, once_if, times_offered }
import ./access
import ./causes { Tally }
import ./changes { Changes }
import ./roles { Role }
import ./state { Edition, State }
import ./typesetting { catalog_of, is_approved }

pub type EditionNote = state.EditionNote

// All that a manager's decision rests on. The number stands for the edition that it would replace.
pub data Proposal { number: Int, catalog: Catalog }

pub data Preview {
  proposal: Proposal,
  changes: Changes,
  loss_causes: List<Tally>,
  // How many of the lost zippers are on someone's list.
  saved_losses: Int,
  drafting: List<Choice>,
  // These are ready, but no approved combination has them.
  stranded: List<Choice>,
  // Why this table can't be published, whoever asks.
  obstacle: Text?,
  is_up_to_date: Bool,
  may_publish: Bool,
}

fn obstacle_to(proposed: Catalog, published: Catalog) -> Text? {
  if proposed.rows.is_empty() {
    "The draft approves no combinations, so there's nothing to publish."
  } else if proposed == published {
    "The published table is up to date with the draft."
  } else {
    none
  }
}

// How often the table that buyers have now offers it.
spec fn times_in_print(db: State, now: Moment, c: Combination) -> Int {
  times_offered(db.table_in_force(now).rows, c)
}

export query preview(user: User, db: State, now: Now) -> Preview {
  claim succeeds == (user.role >= Role.staff.rank())
  claim if succeeds {
    result.proposal
        == Proposal { number: db.editions.size() + 1, catalog: catalog_of(db.unguarded_draft()) }
      and result.changes == changes.between(db.table_in_force(now), result.proposal.catalog)
  }

  // So no zipper is withdrawn, or put on offer, without the manager being shown it.
  claim if succeeds {
    every c: Combination {
      times_offered(result.changes.gained.rows, c)
          == once_if(is_approved(db.unguarded_draft(), c) and times_in_print(db, now, c) == 0)
        and times_offered(result.changes.lost.rows, c)
          == if is_approved(db.unguarded_draft(), c) { 0 } else { times_in_print(db, now, c) }
    }
  }

  book = access.rulebook(db, user)
  (published, proposed) = (db.table_in_force(now), catalog_of(book))
  left_out = book.entries.filter(entry => not proposed.choices.has(entry.choice))
  difference = changes.between(published, proposed)
  Preview {
    loss_causes: causes.tally(book, difference.lost.combinations()),
    saved_losses: access.saver_counts(db, user).count(it => difference.lost.offers(it.0)),
    changes: difference,
    drafting: left_out.filter(entry => not entry.is_ready).map(entry => entry.choice),
    stranded: left_out.filter(entry => entry.is_ready).map(entry => entry.choice),
    obstacle: obstacle_to(proposed, published),
    is_up_to_date: proposed == published,
    may_publish: access.may_publish(user),
    proposal: Proposal { number: db.editions.size() + 1, catalog: proposed },
  }
}

pub data Totals { zippers: Int, rows: Int, gained: Int, lost: Int }

// The preview's main figures, which staff can watch as they work.
export query totals(user: User, db: State, now: Now) -> Totals {
  claim if succeeds {
    spec table = catalog_of(db.unguarded_draft())
    spec expected = changes.between(db.table_in_force(now), table)
    result.zippers == zippers_of(table.rows).size
      and result.rows == table.rows.size
      and result.gained == zippers_of(expected.gained.rows).size
      and result.lost == zippers_of(expected.lost.rows).size
  }

  proposed = catalog_of(access.rulebook(db, user))
  difference = changes.between(db.table_in_force(now), proposed)
  Totals {
    zippers: combination_count(proposed.rows),
    rows: proposed.rows.size,
    gained: combination_count(difference.gained.rows),
    lost: combination_count(difference.lost.rows),
  }
}

// `seen` comes from the browser, so it's only compared. What's saved is made from the draft.
export mutation publish(
  user: User,
  edit db: State,
  edit tx: Tx,
  seen: Seen<Proposal>,
  note: EditionNote,
) -> Int {
  spec next = Proposal {
    number: (old db).editions.size() + 1,
    catalog: catalog_of((old db).unguarded_draft()),
  }

  // It's accepted from a manager whose preview is up to date, if there's something new to offer.
  claim succeeds
    == (user.role >= Role.manager.rank()
      and seen.value == next
      and not next.catalog.rows.is_empty()
      and next.catalog != (old db).table_in_force(old tx.now))

  // Buyers never get a table that the manager didn't see, or one that was compared with another.
  claim if succeeds {
    result == seen.value.number
      and db.editions.row(result) is some(saved)
      and saved.catalog == seen.value.catalog
      and saved.changes == changes.between((old db).table_in_force(old tx.now), seen.value.catalog)
      and saved.note == note
      and saved.publisher_id == user.id
  }

  claim if succeeds and (old db).is_valid() { db.is_newest(result) }
  claim if fails { identical(db, old db) }

  (published, proposed) =
    (db.table_in_force(tx.now), catalog_of(access.rulebook_to_publish(db, user)))
  number = db.editions.size() + 1
  if seen.value.number != number {
    fail calls.invalid(
      "Someone has published since you previewed this. Look over the preview again."
    )
  }

  seen.check_unchanged(
    Proposal { number, catalog: proposed },
    message: "The draft has changed since you previewed it. Look over the preview again.",
  )
  if obstacle_to(proposed, published) is some(why) { fail calls.invalid(why) }

  edition = Edition {
    changes: changes.between(published, proposed),
    catalog: proposed,
    note,
    published_at: tx.now,
    publisher_id: user.id,
  }

  db.editions.insert(number, edition)
  number
}
