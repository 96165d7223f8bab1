// What product staff do to the draft.
import calls { Edit, Seen }
import server/backend { User }
import ../share/choices { ChoiceName, Code, Description, Details, Look, Part }
import ./access
import ../share/clashes { Pair, Reason }
import ./rulebook { Entry, new_choice, Rulebook }
import ./sample
import ./state { State }

// Deleting a choice deletes its clashes, so their number is part of that decision.
pub data ListedChoice { entry: Entry, clash_count: Int }

pub data Clash { key pair: Pair, reason: Reason }

pub data Overview { choices: List<ListedChoice>, clashes: List<Clash> }

fn listed(book: Rulebook, entry: Entry) -> ListedChoice {
  ListedChoice { entry, clash_count: book.clashes.count((pair, _) => pair.has(entry.choice.code)) }
}

export query overview(user: User, db: State) -> Overview {
  book = access.rulebook(db, user)
  Overview {
    choices: book.entries.map(entry => listed(book, entry)),
    clashes: book.clashes.map((pair, reason) => Clash { pair, reason }),
  }
}

export mutation add_choice(
  user: User,
  edit db: State,
  part: Part,
  look: Look,
  code: Code,
  name: ChoiceName,
  description: Description,
) {
  access.edit_rulebook(edit db, user, book => {
    book.add(new_choice(code, part, Details { name, description, look }))
  })
}

export mutation edit_choice(
  user: User,
  edit db: State,
  code: Code,
  change: Edit<Details>,
) -> Details {
  access.edit_rulebook(edit db, user, book => {
    details = change.over(book.entry(code).choice.details)
    book.describe(code, details)
    details
  })
}

export mutation set_ready(user: User, edit db: State, code: Code, is_ready: Bool) {
  access.edit_rulebook(edit db, user, book => book.set_ready(code, is_ready))
}

export mutation move_choice(user: User, edit db: State, code: Code, before: Code?) {
  access.edit_rulebook(edit db, user, book => book.move(code, before))
}

export mutation delete_choice(user: User, edit db: State, seen: Seen<ListedChoice>) {
  access.edit_rulebook(edit db, user, book => {
    code = seen.value.entry.choice.code
    seen.check_unchanged(listed(book, book.entry(code)))
    book.delete(code)
  })
}

// `seen_reason` is the one that was on the screen, so that nobody clears a clash without having
// read a reason that a colleague has just given for it.
export mutation set_clash(
  user: User,
  edit db: State,
  pair: Pair,
  is_clash: Bool,
  seen_reason: Text,
) {
  access.edit_rulebook(edit db, user, book => {
    if is_clash { return book.forbid(pair) }
    if book.clashes.get(pair) is some(reason) and reason != seen_reason {
      fail calls.invalid("Someone has just changed why those two clash. Read that first.")
    }

    book.allow(pair)
  })
}

export mutation explain_clash(
  user: User,
  edit db: State,
  pair: Pair,
  change: Edit<Reason>,
) -> Reason {
  access.edit_rulebook(edit db, user, book => {
    reason = change.over(book.reason(pair))
    book.explain(pair, reason)
    reason
  })
}

export mutation load_sample(user: User, edit db: State) {
  access.edit_rulebook(edit db, user, book => {
    if not book.entries.is_empty() {
      fail calls.invalid("The draft already has choices, so the sample wasn't loaded.")
    }

    book = sample.rulebook()
  })
}
