// Proves that the draft makes no difference to what buyers and visitors can read. Nothing calls
// these functions. Each asks a query, swaps the draft for any other, and asks again.
import server/backend { User }
import server/private_rows { Private }
import ./editions
import ./rulebook { Rulebook }
import ./shortlist
import ./state { plant, State }

fn swap_draft(edit db: State, take other: Rulebook) {
  db.rulebook.put(plant, Private(plant, other))
}

pub fn latest_ignores_draft(edit db: State, user: User?, other: Rulebook) -> ProofOnly<Bool>
    fails nothing {
  claim result

  before = outcome(() => editions.latest(user, db))
  swap_draft(edit db, other)
  after = outcome(() => editions.latest(user, db))
  proof_only(identical(before, after))
}

pub fn history_ignores_draft(edit db: State, user: User?, other: Rulebook) -> ProofOnly<Bool>
    fails nothing {
  claim result

  before = outcome(() => editions.history(user, db))
  swap_draft(edit db, other)
  after = outcome(() => editions.history(user, db))
  proof_only(identical(before, after))
}

pub fn numbered_ignores_draft(
  edit db: State,
  user: User?,
  number: Int,
  other: Rulebook,
) -> ProofOnly<Bool> fails nothing {
  claim result

  before = outcome(() => editions.numbered(user, db, number))
  swap_draft(edit db, other)
  after = outcome(() => editions.numbered(user, db, number))
  proof_only(identical(before, after))
}

pub fn shortlist_ignores_draft(edit db: State, user: User, other: Rulebook) -> ProofOnly<Bool>
    fails nothing {
  claim result

  before = outcome(() => shortlist.mine(user, db))
  swap_draft(edit db, other)
  after = outcome(() => shortlist.mine(user, db))
  proof_only(identical(before, after))
}

// A refusal could give a secret away too, so it's compared like a reply.
type Outcome<T, E> = replied(T) | refused(E)

fn outcome<T, E>(ask: fn() -> T fails E) -> Outcome<T, E> {
  :replied(ask() catch refusal { return :refused(refusal) })
}
