// Proves that the draft makes no difference to what buyers and visitors are told. Nothing calls
// these functions. Each makes the same call twice, with a different draft each time.
import calls { Edit, Seen }
import time
import server/backend { Now, Tx, User }
import server/private_rows { Private }
import ../share/rows { Combination }
import ./access
import ./buyer_mail { News }
import ./editions
import ./publishing { Proposal }
import ./ready { differ_only_in_secrets }
import ./roles { Role }
import ./rulebook { Rulebook }
import ./shortlist
import ./state { EditionNote, Label, plant, Shortlist, State }
import ./typesetting { table_ignores_secrets }

fn swap_draft(edit db: State, take other: Rulebook) {
  db.rulebook.put(plant, Private(plant, other))
}

pub fn latest_ignores_draft(
  edit db: State,
  user: User?,
  now: Now,
  other: Rulebook,
) -> ProofOnly<Bool> fails nothing {
  claim result

  before = outcome(() => editions.latest(user, db, now))
  swap_draft(edit db, other)
  after = outcome(() => editions.latest(user, db, now))
  proof_only(identical(before, after))
}

pub fn history_ignores_draft(
  edit db: State,
  user: User?,
  now: Now,
  other: Rulebook,
) -> ProofOnly<Bool> fails nothing {
  claim result

  before = outcome(() => editions.history(user, db, now))
  swap_draft(edit db, other)
  after = outcome(() => editions.history(user, db, now))
  proof_only(identical(before, after))
}

pub fn numbered_ignores_draft(
  edit db: State,
  user: User?,
  now: Now,
  number: Int,
  other: Rulebook,
) -> ProofOnly<Bool> fails nothing {
  claim result

  before = outcome(() => editions.numbered(user, db, now, number))
  swap_draft(edit db, other)
  after = outcome(() => editions.numbered(user, db, now, number))
  proof_only(identical(before, after))
}

pub fn shortlist_ignores_draft(
  edit db: State,
  user: User,
  now: Now,
  other: Rulebook,
) -> ProofOnly<Bool> fails nothing {
  claim result

  before = outcome(() => shortlist.mine(user, db, now))
  swap_draft(edit db, other)
  after = outcome(() => shortlist.mine(user, db, now))
  proof_only(identical(before, after))
}

// A buyer gets the same answer or refusal, and is left with the same list.
pub fn saving_ignores_draft(
  edit here: State,
  edit there: State,
  user: User,
  now: Now,
  zipper: Combination,
) -> ProofOnly<Bool> fails nothing {
  proved require differ_only_in_draft(here, there)
  claim result

  before = outcome(() => shortlist.save(user, edit here, now, zipper))
  after = outcome(() => shortlist.save(user, edit there, now, zipper))
  proof_only(identical(before, after) and differ_only_in_draft(here, there))
}

pub fn relabeling_ignores_draft(
  edit here: State,
  edit there: State,
  user: User,
  zipper: Combination,
  change: Edit<Label>,
) -> ProofOnly<Bool> fails nothing {
  proved require differ_only_in_draft(here, there)
  claim result

  before = outcome(() => shortlist.relabel(user, edit here, zipper, change))
  after = outcome(() => shortlist.relabel(user, edit there, zipper, change))
  proof_only(identical(before, after) and differ_only_in_draft(here, there))
}

pub fn removing_ignores_draft(
  edit here: State,
  edit there: State,
  user: User,
  zipper: Combination,
) -> ProofOnly<Bool> fails nothing {
  proved require differ_only_in_draft(here, there)
  claim result

  before = outcome(() => shortlist.remove(user, edit here, zipper))
  after = outcome(() => shortlist.remove(user, edit there, zipper))
  proof_only(identical(before, after) and differ_only_in_draft(here, there))
}

// Every way to the draft goes through these two (main.stet), so a buyer who calls one of the
// staff's routes is refused in the same words whatever it holds.
pub fn refusals_ignore_draft(edit db: State, user: User, other: Rulebook) -> ProofOnly<Bool>
    fails nothing {
  claim result

  if user.role >= Role.staff.rank() { return proof_only(true) }
  before = outcome(() => access.rulebook(db, user))
  swap_draft(edit db, other)
  after = outcome(() => access.rulebook(db, user))
  proof_only(before is :refused(_) and identical(before, after))
}

// Whether a manager's publish is accepted, and all that it makes public, is the same whatever is
// still being drafted.
pub fn publishing_ignores_secrets(
  edit here: State,
  edit there: State,
  edit here_tx: Tx,
  edit there_tx: Tx,
  user: User,
  seen: Seen<Proposal>,
  note: EditionNote,
  starts_on: time.Date?,
  may_cut_short: Bool,
) -> ProofOnly<Bool> fails nothing {
  proved require differ_only_in_draft(here, there) and identical(here_tx, there_tx)
  proved require differ_only_in_secrets(here.unguarded_draft(), there.unguarded_draft())
  claim result

  proof table_ignores_secrets(here.unguarded_draft(), there.unguarded_draft())
  spec now = here_tx.now
  prove identical(here.offer_at(now), there.offer_at(now))
  prove here.number_in_force(now) == there.number_in_force(now)
  prove identical(here.upcoming(now), there.upcoming(now))
  prove identical(here.table_in_force(now), there.table_in_force(now))

  // `publish` is too long for the prover to look inside unasked.
  proof {
    unfold outcome
    unfold publishing.publish
  }

  before = outcome(
    () => publishing.publish(user, edit here, edit here_tx, seen, note, starts_on, may_cut_short)
  )
  after = outcome(
    () => publishing.publish(user, edit there, edit there_tx, seen, note, starts_on, may_cut_short)
  )
  prove (before is :replied(_)) == (after is :replied(_))
  prove identical(before, after)
  prove identical(here.editions.contents(), there.editions.contents())
  prove identical(here.announcements.contents(), there.announcements.contents())
  proof_only(identical(before, after) and differ_only_in_draft(here, there))
}

pub fn cancelling_ignores_draft(
  edit here: State,
  edit there: State,
  edit here_tx: Tx,
  edit there_tx: Tx,
  user: User,
  number: Int,
) -> ProofOnly<Bool> fails nothing {
  proved require differ_only_in_draft(here, there) and identical(here_tx, there_tx)
  claim result

  before = outcome(() => publishing.cancel(user, edit here, edit here_tx, number))
  after = outcome(() => publishing.cancel(user, edit there, edit there_tx, number))
  proof_only(identical(before, after) and differ_only_in_draft(here, there))
}

// Someone else's list makes no difference to a mail's words either.
pub fn mail_ignores_secrets(
  edit db: State,
  now: Moment,
  news: News,
  other: Rulebook,
  stranger_id: Text,
  their_list: Shortlist,
) -> ProofOnly<Bool> {
  proved require stranger_id != news.buyer_id
  claim result

  before = buyer_mail.paragraphs(db, now, news)
  swap_draft(edit db, other)
  db.shortlists.put(stranger_id, Private(stranger_id, their_list))
  after = buyer_mail.paragraphs(db, now, news)
  proof_only(before == after)
}

spec fn differ_only_in_draft(a: State, b: State) -> Bool {
  identical(a, State { ..b, rulebook: a.rulebook })
}

// A refusal could give a secret away too, so it's compared like a reply.
type Outcome<T, E> = replied(T) | refused(E)

fn outcome<T, E>(ask: fn() -> T fails E) -> Outcome<T, E> {
  :replied(ask() catch refusal { return :refused(refusal) })
}
