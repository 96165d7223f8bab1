// Sums up for buyers what an edition has lost. The preview's causes come from the draft, and say
// why. These come from the published rows alone, so they can't.
import ./catalog { Catalog, zippers_of }
import ./choices { Choice, Part }
import ./picks { Picks }
import ./rows { Combination, times_offered }

// A choice that's no longer offered, or two that are, but never together.
pub type Gone = choice(Choice) | pair(Choice, Choice)

pub fn Gone.choices(self) -> List<Choice> {
  match self {
    :choice(only) => [only]
    :pair(one, other) => [one, other]
  }
}

pub spec fn Gone.is_in(self, c: Combination) -> Bool {
  match self {
    :choice(only) => c.code(only.part) == only.code
    :pair(one, other) => c.code(one.part) == one.code and c.code(other.part) == other.code
  }
}

pub spec fn Gone.is_offered_by(self, listing: Catalog) -> Bool {
  any c: Combination { times_offered(listing.rows, c) > 0 and @is_in(c) }
}

// The rule in NOTES.md. A choice that has gone stands for all of its pairs.
spec fn has_gone(gone: Gone, known: [Choice], offered: Catalog) -> Bool {
  not gone.is_offered_by(offered) and match gone {
    :choice(only) => known.has(only)
    :pair(one, other) => known.has(one)
      and known.has(other)
      and Int(one.part) < Int(other.part)
      and Gone.choice(one).is_offered_by(offered)
      and Gone.choice(other).is_offered_by(offered)
  }
}

fn Gone.picks(self) -> Picks {
  match self {
    :choice(only) => Picks {}.with_code(only.part, only.code)
    :pair(one, other) => Picks {}.with_code(one.part, one.code).with_code(other.part, other.code)
  }
}

// How many of the table's zippers have it.
fn Gone.count_in(self, listing: Catalog) -> Int {
  proved require if self is :pair(one, other) { one.part != other.part }
  claim result == zippers_of(listing.rows).count(c => @is_in(c))
  claim (result > 0) == @is_offered_by(listing)

  @picks().matches_in(listing)
}

pub data Loss { gone: Gone, count: Int }

// `lost` is what the edition lost, with the names that buyers knew, and `offered` is its table.
pub fn summary(lost: Catalog, offered: Catalog) -> List<Loss> {
  claim every gone: Gone {
    (any loss in result { loss.gone == gone })
      == (has_gone(gone, lost.choices, offered) and gone.is_offered_by(lost))
  }

  claim every loss in result {
    loss.count == zippers_of(lost.rows).count(c => loss.gone.is_in(c))
  }

  claim every at in 1..result.size { result[at - 1].count >= result[at].count }

  // A buyer is never told that something has gone if a zipper on offer has it.
  claim every loss in result {
    every c: Combination {
      times_offered(offered.rows, c) == 0 or not loss.gone.is_in(c)
    }
  }

  missing_from(offered, lost.choices)
    .map(gone => Loss { gone, count: gone.count_in(lost) })
    .filter(loss => loss.count > 0)
    .sorted_by(loss => -loss.count)
}

fn missing_from(offered: Catalog, known: [Choice]) -> List<Gone> {
  claim every gone: Gone { result.has(gone) == has_gone(gone, known, offered) }

  kept = known.filter(choice => Gone.choice(choice).count_in(offered) > 0)
  prove every choice: Choice {
    kept.has(choice) == (known.has(choice) and Gone.choice(choice).is_offered_by(offered))
  }

  dropped = known.filter(choice => not kept.has(choice)).map(choice => Gone.choice(choice))
  prove every gone: Gone {
    dropped.has(gone) == (gone is :choice(_) and has_gone(gone, known, offered))
  }

  parted = pairs_among(kept).filter(pair => pair.count_in(offered) == 0)
  prove every gone: Gone {
    parted.has(gone) == (gone is :pair(_, _) and has_gone(gone, known, offered))
  }

  dropped + parted
}

fn pairs_among(listed: [Choice]) -> List<Gone> {
  claim every gone: Gone {
    result.has(gone)
      == (gone is :pair(one, other)
        and listed.has(one)
        and listed.has(other)
        and Int(one.part) < Int(other.part))
  }

  listed.flat_map(one => {
    listed.filter(other => Int(one.part) < Int(other.part)).map(other => Gone.pair(one, other))
  })
}

// No zipper on offer has what this one has for both parts, which may be the same part.
pub spec fn are_never_together(listing: Catalog, c: Combination, a: Part, b: Part) -> Bool {
  every other: Combination {
    times_offered(listing.rows, other) == 0
      or other.code(a) != c.code(a)
      or other.code(b) != c.code(b)
  }
}

pub spec fn describes(listing: Catalog, c: Combination) -> Bool {
  every part: Part {
    any choice in listing.choices { choice.part == part and choice.code == c.code(part) }
  }
}

pub proof fn has_a_line(lost: Catalog, offered: Catalog, c: Combination, a: Part, b: Part) {
  require times_offered(lost.rows, c) > 0 and describes(lost, c)
  require are_never_together(offered, c, a, b)
  claim if summary(lost, offered) returns lines {
    any line in lines { line.gone.is_in(c) }
  }

  one = lost.choice(a, c.code(a)) else never
  other = lost.choice(b, c.code(b)) else never
  spec gone = if not Gone.choice(one).is_offered_by(offered) {
    Gone.choice(one)
  } else if not Gone.choice(other).is_offered_by(offered) {
    Gone.choice(other)
  } else if Int(one.part) < Int(other.part) {
    Gone.pair(one, other)
  } else {
    Gone.pair(other, one)
  }

  prove gone.is_in(c) and gone.is_offered_by(lost)
  prove has_gone(gone, lost.choices, offered)
}
