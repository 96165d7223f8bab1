// Explains to staff why the draft doesn't approve a combination.
import ../share/choices { Part }
import ../share/clashes { Pair }
import ../share/rows { Combination }
import ./rulebook { Entry, Rulebook }

// `reason` is what staff wrote about a clash, if anything.
pub data Cause { what: Text, reason: Text = "" }

pub data Tally { cause: Cause, count: Int }

// This is empty if the combination is approved.
pub fn against(book: Rulebook, combination: Combination) -> List<Cause> {
  var found = List<Cause>(), earlier = List<Entry>()
  for part in Part.all {
    code = combination.code(part)
    entry = book.entries.first_where(it => it.choice.code == code and it.choice.part == part) else {
      found.push(Cause { what: "The {part.name} {code} has been deleted" })
      continue
    }

    name = entry.choice.details.name
    if not entry.is_ready { found.push(Cause { what: "{name} is set to Drafting" }) }
    for Entry { choice: other, .. } in earlier {
      if book.clashes.get(Pair(other.code, code)) is some(reason) {
        found.push(Cause { what: "{other.details.name} and {name} clash", reason })
      }
    }

    earlier.push(entry)
  }

  found
}

// Gives the costliest cause first. A combination that has two causes is counted under both.
pub fn tally(book: Rulebook, combinations: [Combination]) -> List<Tally> {
  var counts = Map<Cause, Int>()
  for combination in combinations {
    for cause in against(book, combination) { counts.get_or_insert(cause, 0) += 1 }
  }

  counts.map((cause, count) => Tally { cause, count }).sorted_by(it => -it.count)
}
