// Explains to staff why the draft doesn't approve a combination.
import ../share/choices { Code, Part }
import ../share/clashes { Pair }
import ../share/naming { Names }
import ../share/rows { Combination }
import ./rulebook { Entry, Rulebook }

// The codes tell one cause from another, since their words may be the same. `reason` is what staff
// wrote about a clash, if anything.
pub data Cause { codes: List<Code>, what: Text, reason: Text = "" }

pub data Tally { cause: Cause, count: Int }

// This is empty if the combination is approved.
pub fn against(book: Rulebook, names: Names, combination: Combination) -> List<Cause> {
  var found = List<Cause>(), earlier = List<Entry>()
  for part in Part.all {
    code = combination.code(part)
    entry = book.entries.first_where(it => it.choice.code == code and it.choice.part == part) else {
      found.push(Cause { codes: [code], what: "The {part.name} {code} has been deleted" })
      continue
    }

    if not entry.is_ready {
      found.push(Cause { codes: [code], what: "{names.of(code)} is set to Drafting" })
    }

    for Entry { choice: other, .. } in earlier {
      if book.clashes.get(Pair(other.code, code)) is some(reason) {
        found.push(Cause {
          codes: [other.code, code],
          what: "{names.of(other.code)} and {names.of(code)} clash",
          reason,
        })
      }
    }

    earlier.push(entry)
  }

  found
}

// Gives the costliest cause first. A combination that has two causes is counted under both.
pub fn tally(book: Rulebook, combinations: [Combination]) -> List<Tally> {
  names = book.names()
  var counts = Map<Cause, Int>()
  for combination in combinations {
    for cause in against(book, names, combination) { counts.get_or_insert(cause, 0) += 1 }
  }

  counts.map((cause, count) => Tally { cause, count }).sorted_by(it => -it.count)
}
