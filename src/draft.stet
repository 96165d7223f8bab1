// What product staff do to the draft.
import calls { Edit, Seen }
import server/backend { User }
import ../share/choices { Choice, ChoiceName, Code, Description, Details, Look, Part }
import ./access
import ../share/clashes { Pair, Reason }
import ./roles { Role }
import ./rulebook { Entry, new_choice, Rulebook }
import ./sample
import ./state { State }
import ./typesetting

// Deleting a choice deletes its clashes, so their number is part of that decision.
pub data ListedChoice { entry: Entry, clash_count: Int }

pub data Clash { key pair: Pair, reason: Reason }

pub data Overview { choices: List<ListedChoice>, clashes: List<Clash> }

fn listed(book: Rulebook, entry: Entry) -> ListedChoice {
  ListedChoice { entry, clash_count: book.clashes.count((pair, _) => pair.has(entry.choice.code)) }
}

// What's ready and what clashes decide what's published, so each mutation claims what it does to
// both. A slip in any of them could publish a secret, or offer a zipper that can't be made.
spec fn may_be_published(db: State, part: Part, code: Code) -> Bool {
  typesetting.is_ready(db.unguarded_draft(), part, code)
}

spec fn is_crossed_out(db: State, pair: Pair) -> Bool { db.unguarded_draft().clashes.has(pair) }

spec fn same_are_ready(before: State, after: State) -> Bool {
  every part: Part {
    every code: Code {
      may_be_published(after, part, code) == may_be_published(before, part, code)
    }
  }
}

spec fn same_others_are_ready(before: State, after: State, changed: Code) -> Bool {
  every part: Part {
    every code: Code {
      code == changed or may_be_published(after, part, code) == may_be_published(before, part, code)
    }
  }
}

spec fn same_clash(before: State, after: State) -> Bool {
  every pair: Pair { is_crossed_out(after, pair) == is_crossed_out(before, pair) }
}

// Every mutation claims this, from which State.rules proves its rule about names.
spec fn keeps_names_apart(before: State, after: State) -> Bool {
  after.unguarded_draft().has_no_new_twins(before.unguarded_draft())
}

// Every mutation claims this too, for the rule about published codes, unless its job is to add
// choices. Then it has to check their codes, as add_choice, restore_choice and load_sample do.
spec fn adds_no_choice(before: State, after: State) -> Bool {
  every entry in after.unguarded_draft().entries {
    before.unguarded_draft().has(entry.choice.part, entry.choice.code)
  }
}

export query overview(user: User, db: State) -> Overview {
  book = access.rulebook(db, user)
  Overview {
    choices: book.entries.map(entry => listed(book, entry)),
    clashes: book.clashes.map((pair, reason) => Clash { pair, reason }),
  }
}

// The choices that were once published and can be restored, by part and then by code.
export query deleted_choices(user: User, db: State) -> List<Choice> {
  claim succeeds == (user.role >= Role.staff.rank())

  book = access.rulebook(db, user)
  db.published_codes()
    .filter(code => book.find(code) is none)
    .map(code => db.last_published(code) else never)
    .sorted_by(choice => Int(choice.part))
}

export mutation add_choice(
  user: User,
  edit db: State,
  part: Part,
  look: Look,
  code: Code,
  name: ChoiceName,
  description: Description,
) {
  claim same_are_ready(old db, db) and same_clash(old db, db)
  claim keeps_names_apart(old db, db)
  claim if (old db).last_published(code) is not none { fails }

  published = db.last_published(code)
  access.edit_rulebook(edit db, user, book => {
    if published is some(owner) and book.find(code) is none {
      fail calls.invalid(
        "{code} is still the code for {owner.details.name}, a deleted choice of {owner.part.name}. That can be restored, but no other choice can have its code.",
        field: "code",
      )
    }

    book.add(new_choice(code, part, Details { name, description, look }))
  })
}

export mutation edit_choice(
  user: User,
  edit db: State,
  code: Code,
  change: Edit<Details>,
) -> Details {
  claim same_are_ready(old db, db) and same_clash(old db, db)
  claim adds_no_choice(old db, db) and keeps_names_apart(old db, db)

  access.edit_rulebook(edit db, user, book => {
    details = change.over(book.entry(code).choice.details)
    book.describe(code, details)
    details
  })
}

export mutation set_ready(user: User, edit db: State, code: Code, is_ready: Bool) {
  claim same_others_are_ready(old db, db, code) and same_clash(old db, db)
  claim adds_no_choice(old db, db) and keeps_names_apart(old db, db)
  claim if succeeds {
    is_ready == any part: Part { may_be_published(db, part, code) }
  }

  claim if fails { same_are_ready(old db, db) }

  access.edit_rulebook(edit db, user, book => book.set_ready(code, is_ready))
}

export mutation move_choice(user: User, edit db: State, code: Code, before: Code?) {
  claim same_are_ready(old db, db) and same_clash(old db, db)
  claim adds_no_choice(old db, db) and keeps_names_apart(old db, db)

  access.edit_rulebook(edit db, user, book => book.move(code, before))
}

export mutation delete_choice(user: User, edit db: State, seen: Seen<ListedChoice>) {
  spec deleted = seen.value.entry.choice.code
  claim same_others_are_ready(old db, db, deleted)
  claim adds_no_choice(old db, db) and keeps_names_apart(old db, db)
  claim if succeeds {
    every part: Part { not may_be_published(db, part, deleted) }
  } else {
    same_are_ready(old db, db)
  }

  claim every pair: Pair {
    is_crossed_out(db, pair)
      == (is_crossed_out(old db, pair) and not (succeeds and pair.has(deleted)))
  }

  access.edit_rulebook(edit db, user, book => {
    code = seen.value.entry.choice.code
    seen.check_unchanged(listed(book, book.entry(code)))
    book.delete(code)
  })
}

// Brings back a deleted choice, as it was last published.
export mutation restore_choice(user: User, edit db: State, code: Code) {
  claim same_are_ready(old db, db) and same_clash(old db, db)
  claim keeps_names_apart(old db, db)
  claim if succeeds {
    (old db).last_published(code) is some(choice)
      and db.unguarded_draft().entries
        == (old db).unguarded_draft().entries + [Entry { choice, is_ready: false }]
  } else {
    identical(db, old db)
  }

  published = db.last_published(code)
  access.edit_rulebook(edit db, user, book => {
    choice = published else fail calls.not_found("No edition has a choice with the code {code}.")
    _ = book.add(choice) catch why {
      fail calls.invalid("{choice.details.name} ({code}) can't be restored. {why.message}")
    }
  })
}

// `seen_reason` is the one that was on the screen, so that nobody clears a clash without having
// read a reason that a colleague has just given for it.
export mutation set_clash(
  user: User,
  edit db: State,
  pair: Pair,
  is_clash: Bool,
  seen_reason: Text,
) {
  claim same_are_ready(old db, db)
  claim adds_no_choice(old db, db) and keeps_names_apart(old db, db)
  claim every other: Pair {
    is_crossed_out(db, other)
      == if succeeds and other == pair { is_clash } else { is_crossed_out(old db, other) }
  }

  access.edit_rulebook(edit db, user, book => {
    if is_clash { return book.forbid(pair) }
    if book.clashes.get(pair) is some(reason) and reason != seen_reason {
      fail calls.invalid("Someone has just changed why those two clash. Read that first.")
    }

    book.allow(pair)
  })
}

export mutation explain_clash(
  user: User,
  edit db: State,
  pair: Pair,
  change: Edit<Reason>,
) -> Reason {
  claim same_are_ready(old db, db) and same_clash(old db, db)
  claim adds_no_choice(old db, db) and keeps_names_apart(old db, db)

  access.edit_rulebook(edit db, user, book => {
    reason = change.over(book.reason(pair))
    book.explain(pair, reason)
    reason
  })
}

export mutation load_sample(user: User, edit db: State) {
  claim (old db).unguarded_draft().entries.is_empty() or identical(db, old db)
  claim if succeeds { keeps_names_apart(old db, db) } else { identical(db, old db) }

  range = sample.rulebook()
  taken = range.entries.first_where(entry => db.last_published(entry.choice.code) is not none)
  access.edit_rulebook(edit db, user, book => {
    if not book.entries.is_empty() {
      fail calls.invalid("The draft already has choices, so the sample wasn't loaded.")
    }

    if taken is some(Entry { choice, .. }) {
      fail calls.invalid(
        "The sample's code {choice.code} has been published, so the sample wasn't loaded."
      )
    }

    book = range
  })
}
