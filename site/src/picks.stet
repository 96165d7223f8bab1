// What a buyer has picked so far, which may not be a whole combination.
import ../../share/catalog { Catalog }
import ../../share/choices { Code, Part }
import ../../share/rows { Combination, Row }

pub data Picks {
  teeth: Code? = none,
  tape: Code? = none,
  slider: Code? = none,
  finish: Code? = none,
}

pub fn Picks.of(whole: Combination) -> Picks {
  Picks { teeth: whole.teeth, tape: whole.tape, slider: whole.slider, finish: whole.finish }
}

pub fn Picks.code(self, part: Part) -> Code? {
  match part {
    :teeth => @teeth
    :tape => @tape
    :slider => @slider
    :finish => @finish
  }
}

pub fn Picks.with_code(take self, part: Part, take code: Code?) -> Picks {
  match part {
    :teeth => Picks { ..self, teeth: code }
    :tape => Picks { ..self, tape: code }
    :slider => Picks { ..self, slider: code }
    :finish => Picks { ..self, finish: code }
  }
}

pub fn Picks.combination(self) -> Combination? {
  Combination { teeth: try @teeth, tape: try @tape, slider: try @slider, finish: try @finish }
}

// How many of the table's zippers have all of these picks.
pub fn Picks.matches_in(self, listing: Catalog) -> Int {
  listing.rows.sum(row => @matches_in_row(row))
}

fn Picks.matches_in_row(self, row: Row) -> Int {
  var count = 1
  for part in Part.all {
    count *= row.cell(part).count(code => @code(part) is none or @code(part) == code)
  }

  count
}

pub fn address_of(whole: Combination) -> Href {
  "/?teeth={whole.teeth}&tape={whole.tape}&slider={whole.slider}&finish={whole.finish}"
}
