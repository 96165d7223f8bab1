// What a buyer has picked so far, which may not be a whole combination.
import ./catalog { Catalog, each_is_listed_as_offered, zippers_of }
import ./choices { Code, Part }
import ./rows { Combination, counts_multiply, Row, times_offered }

pub data Picks {
  teeth: Code? = none,
  tape: Code? = none,
  slider: Code? = none,
  finish: Code? = none,
}

pub fn Picks.of(whole: Combination) -> Picks {
  Picks { teeth: whole.teeth, tape: whole.tape, slider: whole.slider, finish: whole.finish }
}

pub fn Picks.code(self, part: Part) -> Code? {
  match part {
    :teeth => @teeth
    :tape => @tape
    :slider => @slider
    :finish => @finish
  }
}

pub fn Picks.with_code(take self, part: Part, take code: Code?) -> Picks {
  claim every other: Part {
    result.code(other) == if other == part { code } else { @code(other) }
  }

  match part {
    :teeth => Picks { ..self, teeth: code }
    :tape => Picks { ..self, tape: code }
    :slider => Picks { ..self, slider: code }
    :finish => Picks { ..self, finish: code }
  }
}

pub fn Picks.combination(self) -> Combination? {
  claim if result is some(whole) { @are_in(whole) }
  claim (result is none) == any part: Part { @code(part) is none }

  Combination { teeth: try @teeth, tape: try @tape, slider: try @slider, finish: try @finish }
}

pub spec fn Picks.are_in(self, c: Combination) -> Bool {
  (@teeth is none or @teeth == c.teeth)
    and (@tape is none or @tape == c.tape)
    and (@slider is none or @slider == c.slider)
    and (@finish is none or @finish == c.finish)
}

// Whether a zipper that has all of these picks can be ordered.
pub spec fn Picks.go_together(self, listing: Catalog) -> Bool {
  any c: Combination { times_offered(listing.rows, c) > 0 and @are_in(c) }
}

// How many of the table's zippers have all of these picks.
pub fn Picks.matches_in(self, listing: Catalog) -> Int {
  claim result == zippers_of(listing.rows).count(c => @are_in(c))
  claim (result > 0) == @go_together(listing)

  prove every c: Combination {
    zippers_of(listing.rows).has(c) == (times_offered(listing.rows, c) > 0)
  } by {
    each_is_listed_as_offered(listing.rows, c)
  }

  listing.rows.sum(row => @matches_in_row(row))
}

fn Picks.matches_in_row(self, row: Row) -> Int {
  claim result == row.every_way().count(c => @are_in(c))

  proof counts_multiply(
    row,
    (part, code) => @code(part) is none or @code(part) == code,
    c => @are_in(c),
  )
  var count = 1
  for part in Part.all {
    count *= row.cell(part).count(code => @code(part) is none or @code(part) == code)
  }

  count
}

pub fn address_of(whole: Combination) -> Href {
  "/?teeth={whole.teeth}&tape={whole.tape}&slider={whole.slider}&finish={whole.finish}"
}
