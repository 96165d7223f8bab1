// What to suggest when a combination isn't available, or soon won't be. Only published tables are
// ever passed in.
import ./catalog { Catalog }
import ./choices { Part }
import ./rows { Combination, once_if, times_offered }

pub fn changed_parts(from: Combination, to: Combination) -> List<Part> {
  Part.all.filter(part => from.code(part) != to.code(part))
}

spec fn distance(a: Combination, b: Combination) -> Int {
  once_if(a.teeth != b.teeth)
    + once_if(a.tape != b.tape)
    + once_if(a.slider != b.slider)
    + once_if(a.finish != b.finish)
}

spec fn would_do(
  listing: Catalog,
  later: Catalog?,
  wanted: Combination,
  kept: [Part],
  other: Combination,
) -> Bool {
  times_offered(listing.rows, other) > 0
    and (later is none or (later is some(next) and times_offered(next.rows, other) > 0))
    and every part in kept { other.code(part) == wanted.code(part) }
}

// Returns the combinations on offer that leave the `kept` parts alone and change the fewest others.
// If there's a `later` table, that has to offer them too.
pub fn closest(
  listing: Catalog,
  wanted: Combination,
  kept: [Part],
  later: Catalog? = none,
) -> List<Combination> {
  // Each suggestion can be ordered, and nothing that would do is closer.
  claim every suggested in result {
    would_do(listing, later, wanted, kept, suggested) and every other: Combination {
      if would_do(listing, later, wanted, kept, other) {
        distance(wanted, suggested) <= distance(wanted, other)
      }
    }
  }

  // Whatever would do is suggested too, unless a suggestion is closer.
  claim every other: Combination {
    if would_do(listing, later, wanted, kept, other) {
      result.has(other)
        or any suggested in result { distance(wanted, suggested) < distance(wanted, other) }
    }
  }

  candidates = candidates_for(listing, later, wanted, kept)
  nearest = candidates.min_by(it => change_count(wanted, it)) else return []
  candidates.filter(it => change_count(wanted, it) == change_count(wanted, nearest))
}

fn candidates_for(
  listing: Catalog,
  later: Catalog?,
  wanted: Combination,
  kept: [Part],
) -> List<Combination> {
  claim every other: Combination {
    result.has(other) == would_do(listing, later, wanted, kept, other)
  }

  keeping =
    listing.combinations().filter(it => kept.all(part => it.code(part) == wanted.code(part)))
  next = later else return keeping
  lasting = Set.of(next.combinations())
  keeping.filter(it => lasting.has(it))
}

fn change_count(from: Combination, to: Combination) -> Int {
  claim result == distance(from, to)

  Part.all.count(part => from.code(part) != to.code(part))
}
