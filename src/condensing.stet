// Turns choices and their clashes into a few rows whose choices all combine.
//
// A row that has a clash in it is split by the choices of one part, and each piece keeps only what
// fits its choice. That part is then free of clashes, so three splits are the most that any piece
// needs. Which part is best to split by varies from piece to piece, so each of them is tried.
import ../share/choices { Code, Part }
import ../share/rows {
  all_tidy, all_within, Combination, none_repeats, once_if, Row, times_offered,
}
import ../share/clashes { all_fit, Clashes, fit }
import ./merging { merged }

pub fn condense(row: Row, clashes: Clashes) -> List<Row> {
  claim is_exact(result, row, clashes) and all_within(result, row)
  claim if row.has_no_repeats() { all_tidy(result) }

  if row.is_empty() { return [] }

  // allow(may-not-terminate): Each split frees one more of the four parts from clashes.
  tables = Part.all
    .filter(part => has_clash(row, part, clashes))
    .map(part => condense_by(row, part, clashes))
  tables.min_by(rows => rows.size) else [row]
}

// The rows offer each of `whole`'s combinations that has no clash exactly once, and nothing else.
spec fn is_exact(rows: [Row], whole: Row, clashes: Clashes) -> Bool {
  every c: Combination {
    times_offered(rows, c) == once_if(whole.offers(c) and all_fit(clashes, c))
  }
}

fn condense_by(row: Row, part: Part, clashes: Clashes) -> List<Row> {
  claim is_exact(result, row, clashes) and all_within(result, row)
  claim if row.has_no_repeats() { all_tidy(result) }

  pieces = merged(split(row, part, clashes))
  var rows = List<Row>()
  for done, piece in pieces {
    invariant every c: Combination {
      times_offered(rows, c)
        == if all_fit(clashes, c) { times_offered(pieces[..done], c) } else { 0 }
    }

    rows.append(condense(piece, clashes))
  }

  merged(rows)
}

// Whether a choice of this part clashes with another choice in the row.
fn has_clash(row: Row, part: Part, clashes: Clashes) -> Bool {
  claim if not result {
    every c: Combination {
      every other: Part {
        if row.offers(c) and other != part { fit(clashes, c.code(part), c.code(other)) }
      }
    }
  }

  row.cell(part).any(code => Part.all.any(other => {
    other != part and row.cell(other).any(partner => not fit(clashes, code, partner))
  }))
}

// Gives each choice of this part a row of its own.
fn split(row: Row, part: Part, clashes: Clashes) -> List<Row> {
  claim all_within(result, row)
  claim if row.has_no_repeats() { none_repeats(result) }
  claim every c: Combination {
    if all_fit(clashes, c) { times_offered(result, c) == once_if(row.offers(c)) }
  }

  codes = row.cell(part)
  var pieces = List<Row>()
  for done, code in codes {
    invariant every c: Combination {
      if all_fit(clashes, c) {
        times_offered(pieces, c) == once_if(row.offers(c) and codes[..done].has(c.code(part)))
      }
    }

    if not codes[..done].has(code) { pieces.push(around(row, part, code, clashes)) }
  }

  pieces
}

// Narrows the row to one choice of this part, and to whatever fits that.
fn around(row: Row, part: Part, code: Code, clashes: Clashes) -> Row {
  require row.cell(part).has(code)
  claim if row.has_no_repeats() { result.has_no_repeats() }
  claim every c: Combination {
    if all_fit(clashes, c) { result.offers(c) == (row.offers(c) and c.code(part) == code) }
  }

  fitting = Row {
    teeth: row.teeth.filter(other => fit(clashes, code, other)),
    tape: row.tape.filter(other => fit(clashes, code, other)),
    slider: row.slider.filter(other => fit(clashes, code, other)),
    finish: row.finish.filter(other => fit(clashes, code, other)),
  }

  fitting.with_cell(part, [code])
}
