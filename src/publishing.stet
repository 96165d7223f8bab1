// Previewing the draft's table, publishing it at once or for a start date, and cancelling that.
import calls { Seen }
import time
import server/backend { Now, Tx, User }
import server/jobs
import ../share/catalog { Catalog, combination_count, zippers_of }
import ../share/choices { Choice }
import ../share/dates { day_text, starts_sooner }
import ../share/offer { Upcoming }
import ../share/rows { Combination, once_if, times_offered }
import ./access
import ./buyer_mail
import ./causes { Tally }
import ./changes { Changes }
import ./roles { Role }
import ./state { Announcement, Announcements, database, Edition, State }
import ./typesetting { catalog_of, is_approved }

pub type EditionNote = state.EditionNote

// Which edition is upcoming, and when it starts.
pub data UpcomingStart { number: Int, starts_on: time.Date }

// All that a manager's decision rests on. `number` changes when an edition is published, `in_force`
// when one starts, and `upcoming` when one is cancelled.
pub data Proposal { number: Int, in_force: Int, upcoming: UpcomingStart?, catalog: Catalog }

fn proposal_of(db: State, now: Moment, take catalog: Catalog) -> Proposal {
  claim result.number == db.editions.size() + 1 and result.catalog == catalog
  claim if db.is_valid() and db.editions.size() > 0 {
    db.is_in_force(result.in_force, now) and every number: Int {
      db.is_upcoming(number, now) == (result.upcoming?.number == number)
    }
  }

  Proposal {
    number: db.editions.size() + 1,
    in_force: db.number_in_force(now),
    upcoming: db.upcoming(now)
      .map(next => UpcomingStart { number: next.number, starts_on: next.starts_on }),
    catalog,
  }
}

pub data Preview {
  proposal: Proposal,
  changes: Changes,
  loss_causes: List<Tally>,
  // How many of the lost zippers are on someone's list.
  saved_losses: Int,
  // How many of the lost zippers have a last order date, which an earlier start would cut short.
  dated_losses: Int,
  drafting: List<Choice>,
  // These are ready, but no approved combination has them.
  stranded: List<Choice>,
  // Why this table can't be published, whoever asks.
  obstacle: Text?,
  is_up_to_date: Bool,
  may_publish: Bool,
}

fn obstacle_to(proposed: Catalog, in_force: Catalog) -> Text? {
  if proposed.rows.is_empty() {
    "The draft approves no combinations, so there's nothing to publish."
  } else if proposed == in_force {
    "The published table is up to date with the draft."
  } else {
    none
  }
}

// How many of the `lost` zippers have a last order date.
fn count_dated_losses(lost: Catalog, upcoming: Upcoming?) -> Int {
  claim (result > 0)
    == (upcoming is some(next) and any c: Combination {
      times_offered(lost.rows, c) > 0 and times_offered(next.catalog.rows, c) == 0
    })

  next = upcoming else return 0
  lost.combinations().count(zipper => not next.catalog.offers(zipper))
}

// How often the table in force offers it.
spec fn times_in_force(db: State, now: Moment, c: Combination) -> Int {
  times_offered(db.table_in_force(now).rows, c)
}

// Whether it has a last order date, and the draft drops it too.
spec fn is_dated_loss(db: State, now: Moment, c: Combination) -> Bool {
  times_in_force(db, now, c) > 0
    and db.upcoming(now) is some(next)
    and times_offered(next.catalog.rows, c) == 0
    and not is_approved(db.unguarded_draft(), c)
}

export query preview(user: User, db: State, now: Now) -> Preview {
  claim succeeds == (user.role >= Role.staff.rank())
  claim if succeeds {
    result.proposal == proposal_of(db, now, catalog_of(db.unguarded_draft()))
      and result.changes == changes.between(db.table_in_force(now), result.proposal.catalog)
  }

  // So no zipper is withdrawn, or put on offer, without the manager being shown it.
  claim if succeeds {
    every c: Combination {
      times_offered(result.changes.gained.rows, c)
          == once_if(is_approved(db.unguarded_draft(), c) and times_in_force(db, now, c) == 0)
        and times_offered(result.changes.lost.rows, c)
          == if is_approved(db.unguarded_draft(), c) { 0 } else { times_in_force(db, now, c) }
    }
  }

  claim if succeeds {
    (result.dated_losses > 0) == any c: Combination { is_dated_loss(db, now, c) }
  }

  book = access.rulebook(db, user)
  (in_force, proposed) = (db.table_in_force(now), catalog_of(book))
  left_out = book.entries.filter(entry => not proposed.choices.has(entry.choice))
  difference = changes.between(in_force, proposed)
  Preview {
    loss_causes: causes.tally(book, difference.lost.combinations()),
    saved_losses: access.saver_counts(db, user).count(it => difference.lost.offers(it.0)),
    dated_losses: count_dated_losses(difference.lost, db.upcoming(now)),
    changes: difference,
    drafting: left_out.filter(entry => not entry.is_ready).map(entry => entry.choice),
    stranded: left_out.filter(entry => entry.is_ready).map(entry => entry.choice),
    obstacle: obstacle_to(proposed, in_force),
    is_up_to_date: proposed == in_force,
    may_publish: access.may_publish(user),
    proposal: proposal_of(db, now, proposed),
  }
}

pub data Totals { zippers: Int, rows: Int, gained: Int, lost: Int }

// The preview's main figures, which staff can watch as they work.
export query totals(user: User, db: State, now: Now) -> Totals {
  claim if succeeds {
    spec table = catalog_of(db.unguarded_draft())
    spec expected = changes.between(db.table_in_force(now), table)
    result.zippers == zippers_of(table.rows).size
      and result.rows == table.rows.size
      and result.gained == zippers_of(expected.gained.rows).size
      and result.lost == zippers_of(expected.lost.rows).size
  }

  proposed = catalog_of(access.rulebook(db, user))
  difference = changes.between(db.table_in_force(now), proposed)
  Totals {
    zippers: combination_count(proposed.rows),
    rows: proposed.rows.size,
    gained: combination_count(difference.gained.rows),
    lost: combination_count(difference.lost.rows),
  }
}

fn check_preview(seen: Seen<Proposal>, proposal: Proposal) {
  if seen.value.number != proposal.number {
    fail calls.invalid(
      "Someone has published since you previewed this. Look over the preview again."
    )
  }

  if seen.value.in_force != proposal.in_force or seen.value.upcoming != proposal.upcoming {
    fail calls.invalid(
      "An edition has started or been cancelled since you previewed this. Look over the preview again."
    )
  }

  seen.check_unchanged(
    proposal,
    message: "The draft has changed since you previewed it. Look over the preview again.",
  )
}

const max_days_ahead = 365

fn check_start(starts_on: time.Date, now: Moment, proposal: Proposal, upcoming: Upcoming?) {
  if proposal.number == 1 {
    fail calls.invalid("The first edition must start at once.", field: "starts_on")
  }

  latest = now + 24h * max_days_ahead
  if not (now < starts_on.start_of_day() <= latest) {
    (first, last) = (day_text(time.date(now + 24h)), day_text(time.date(latest)))
    fail calls.invalid("Choose a start date from {first} to {last} (UTC).", field: "starts_on")
  }

  if upcoming is some(next) and next.starts_on == starts_on and next.catalog == proposal.catalog {
    fail calls.invalid(
      "Edition {next.number} already has this table, for that date.",
      field: "starts_on",
    )
  }
}

fn check_cuts_nothing_short(starts_on: time.Date?, lost: Catalog, upcoming: Upcoming?) {
  next = upcoming else return
  if not starts_sooner(starts_on, next.starts_on) { return }
  count = count_dated_losses(lost, upcoming)
  if count > 0 {
    dates = count.with_noun("last order date", "last order dates")
    fail calls.invalid("That would cut short {dates}, which you have to confirm.")
  }
}

spec fn has_come(starts_on: time.Date?, at: Moment) -> Bool {
  starts_on is none or (starts_on is some(day) and day.start_of_day() <= at)
}

// `seen` comes from the browser, so it's only compared. What's saved is made from the draft. With
// no `starts_on`, the edition starts at once.
export mutation publish(
  user: User,
  edit db: State,
  edit tx: Tx,
  seen: Seen<Proposal>,
  note: EditionNote,
  starts_on: time.Date? = none,
  may_cut_short: Bool = false,
) -> Int {
  spec at = old tx.now
  spec table = catalog_of((old db).unguarded_draft())
  spec announced = (old db).upcoming(at)

  // This doesn't use `max_days_ahead`, so that a slip there can't change the claim too.
  spec in_365_days = at + 24h * 365
  spec is_date_allowed = starts_on is none
    or (starts_on is some(day)
      and (old db).editions.size() > 0
      and at < day.start_of_day() <= in_365_days
      and (announced?.starts_on != day or announced?.catalog != table))
  spec cuts_short = announced is some(next)
    and (starts_on is none
      or (starts_on is some(day) and day.start_of_day() < next.starts_on.start_of_day()))
    and any c: Combination { is_dated_loss(old db, at, c) }

  // It's accepted from a manager whose preview is up to date, if there's something new to offer.
  claim succeeds
    == (user.role >= Role.manager.rank()
      and seen.value == proposal_of(old db, at, table)
      and not table.rows.is_empty()
      and table != (old db).table_in_force(at)
      and is_date_allowed
      and (may_cut_short or not cuts_short))

  // Buyers never get a table that the manager didn't see, or one that was compared with another.
  claim if succeeds {
    result == seen.value.number
      and db.editions.row(result) is some(saved)
      and saved.catalog == seen.value.catalog
      and saved.changes == changes.between((old db).table_in_force(at), seen.value.catalog)
      and saved.note == note
      and saved.publisher_id == user.id
  }

  claim if succeeds and (old db).is_valid() {
    db.is_newest(result) and db.announcements.row(result)?.starts_on == starts_on
  }

  // From its start on, and not before, it's the table in force, whatever else had been announced.
  claim if succeeds and (old db).is_valid() {
    every later: Moment {
      later < at
        or db.table_in_force(later)
          == if has_come(starts_on, later) {
            seen.value.catalog
          } else {
            (old db).table_in_force(at)
          }
    }
  }

  // Unless they've confirmed it, a zipper with a last order date can be ordered for as long as
  // before.
  claim if (old db).is_valid() and not may_cut_short and announced is some(next) {
    every c: Combination {
      every later: Moment {
        if at <= later < next.starts_on.start_of_day()
            and times_in_force(old db, at, c) > 0
            and times_offered(next.catalog.rows, c) == 0 {
          times_in_force(db, later, c) > 0
        }
      }
    }
  }

  claim if fails { identical(db, old db) }
  claim buyer_mail.queue.calls.size <= 1

  proposed = catalog_of(access.rulebook_to_publish(db, user))
  (before, proposal) = (db.offer_at(tx.now), proposal_of(db, tx.now, proposed))
  difference = changes.between(before.in_force, proposed)
  check_preview(seen, proposal)
  if obstacle_to(proposed, before.in_force) is some(why) { fail calls.invalid(why) }
  if starts_on is some(day) { check_start(day, tx.now, proposal, before.upcoming) }
  if not may_cut_short {
    check_cuts_nothing_short(starts_on, difference.lost, before.upcoming)
  }

  edition = Edition {
    changes: difference,
    catalog: proposed,
    note,
    published_at: tx.now,
    publisher_id: user.id,
  }

  db.editions.insert(proposal.number, edition)
  schedule(edit db.announcements, proposal.number, starts_on, tx.now)
  buyer_mail.queue(db, edit tx, before)
  proposal.number
}

// The new edition takes the place of any that was upcoming.
fn schedule(edit announcements: Announcements, number: Int, starts_on: time.Date?, now: Moment) {
  cancel_unless_started(edit announcements, number - 1, now)
  if starts_on is some(day) {
    announcements.insert(number, Announcement { starts_on: day })
  }
}

// An edition never changes, so its number says all that the manager saw.
export mutation cancel(user: User, edit db: State, edit tx: Tx, number: Int) {
  claim if (old db).is_valid() {
    succeeds == (user.role >= Role.manager.rank() and (old db).is_upcoming(number, old tx.now))
  }

  // It never comes into force, and nothing else changes.
  claim if succeeds {
    every at: Moment { not db.has_started(number, at) }
  }

  claim identical(db, State { ..old db, announcements: db.announcements })
  claim db.announcements.differs_only_at(old db.announcements, number)
  claim if fails { identical(db, old db) }
  claim buyer_mail.queue.calls.size <= 1

  access.check_may_cancel(user)
  before = db.offer_at(tx.now)
  if before.upcoming?.number != number {
    fail calls.invalid("Edition {number} isn't upcoming, so it can't be cancelled.")
  }

  cancel_unless_started(edit db.announcements, number, tx.now)
  buyer_mail.queue(db, edit tx, before)
}

fn cancel_unless_started(edit announcements: Announcements, number: Int, now: Moment) {
  _ = announcements.update(number, announced => {
    announced.stage = if announced.stage_at(now) is :started { :started } else { :cancelled }
  })
}

// Nothing waits for this, since every call looks at the clock. Saving a start brings open pages up
// to date, and keeps the edition in force if the clock is then put back.
pub fn save_each_start() {
  jobs.when_due(database, db => db.announcements.times(it => it.start), save_start)
}

fn save_start(edit db: State, edit tx: Tx, number: Int) {
  _ = db.announcements.update(number, announced => { announced.stage = announced.stage_at(tx.now) })
}
