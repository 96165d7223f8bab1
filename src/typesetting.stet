// Makes the public table from the private draft.
import ../share/catalog { Catalog }
import ../share/choices { Choice, Code, Part }
import ../share/clashes { is_clash_free, Pair }
import ../share/rows { all_tidy, Combination, once_if, Row, times_offered }
import ./condensing { condense }
import ./ready { differ_only_in_secrets, Ready, secrets_are_left_out }
import ./rulebook { Rulebook }

// A combination is approved if each of its choices is ready, and no two of them clash.
pub spec fn is_approved(book: Rulebook, c: Combination) -> Bool {
  is_clash_free(book.clashes, c) and every part: Part { is_ready(book, part, c.code(part)) }
}

pub spec fn is_ready(book: Rulebook, part: Part, code: Code) -> Bool {
  any entry in book.entries {
    entry.is_ready and entry.choice.part == part and entry.choice.code == code
  }
}

pub fn catalog_of(book: Rulebook) -> Catalog {
  // Every approved combination is in exactly one row, and no other is in any.
  claim every c: Combination {
    times_offered(result.rows, c) == once_if(is_approved(book, c))
  }

  claim all_tidy(result.rows)

  // Nothing that's still being drafted is described, or has its code in a row.
  claim every choice in result.choices {
    any entry in book.entries { entry.is_ready and entry.choice == choice }
  }

  claim every row in result.rows {
    every part: Part {
      every code in row.cell(part) { is_ready(book, part, code) }
    }
  }

  // The page only draws the codes that are described, so none may be missing.
  claim every row in result.rows {
    every part: Part {
      every code in row.cell(part) {
        any choice in result.choices { choice.part == part and choice.code == code }
      }
    }
  }

  ready = Ready.of(book)
  prove every part: Part {
    every code: Code { ready.has(part, code) == is_ready(book, part, code) }
  }

  prove every c: Combination { approves(ready, c) == is_approved(book, c) } by {
    prove if is_approved(book, c) {
      every part: Part {
        every other: Part {
          ready.clashing.has(Pair(c.code(part), c.code(other)))
            == book.clashes.has(Pair(c.code(part), c.code(other)))
        }
      }
    }

    prove if is_approved(book, c) {
      every part: Part {
        every other: Part {
          other == part or not book.clashes.has(Pair(c.code(part), c.code(other)))
        }
      }
    }
  }

  typeset(ready)
}

// Not even the order or the grouping of the rows gives a secret away.
pub proof fn table_ignores_secrets(a: Rulebook, b: Rulebook) {
  require differ_only_in_secrets(a, b)
  claim if catalog_of(a) returns one and catalog_of(b) returns other { one == other }

  secrets_are_left_out(a, b)
}

spec fn approves(ready: Ready, c: Combination) -> Bool {
  every part: Part {
    ready.has(part, c.code(part)) and every other: Part {
      other == part or not ready.clashing.has(Pair(c.code(part), c.code(other)))
    }
  }
}

fn typeset(ready: Ready) -> Catalog {
  claim every c: Combination { times_offered(result.rows, c) == once_if(approves(ready, c)) }
  claim if ready.has_distinct_codes() { all_tidy(result.rows) }
  claim every choice in result.choices { ready.choices.has(choice) }
  claim every row in result.rows {
    every part: Part {
      every code in row.cell(part) {
        any choice in result.choices { choice.part == part and choice.code == code }
      }
    }
  }

  condensed = approved_rows(ready)
  used = ready.choices.filter(choice => is_in_rows(choice, condensed))
  Catalog { rows: in_reading_order(condensed, used), choices: used.sorted_by(it => Int(it.part)) }
}

fn is_in_rows(choice: Choice, table_rows: [Row]) -> Bool {
  table_rows.any(row => row.cell(choice.part).has(choice.code))
}

fn approved_rows(ready: Ready) -> List<Row> {
  claim every c: Combination { times_offered(result, c) == once_if(approves(ready, c)) }
  claim if ready.has_distinct_codes() { all_tidy(result) }
  claim every row in result {
    every part: Part {
      every code in row.cell(part) { ready.has(part, code) }
    }
  }

  everything = Row {
    teeth: ready.codes(:teeth),
    tape: ready.codes(:tape),
    slider: ready.codes(:slider),
    finish: ready.codes(:finish),
  }

  condense(everything, ready.clashes())
}

// Rows go by their teeth, then by their tape and so on, in the order that staff gave the choices.
pub fn in_reading_order(table_rows: [Row], listed: [Choice]) -> List<Row> {
  claim is_permutation(result, table_rows)

  table_rows.sorted_by(row => Part.all.map(part => positions(row.cell(part), listed)))
}

fn positions(cell: [Code], listed: [Choice]) -> List<Int> {
  cell.filter_map(code => listed.find_where(choice => choice.code == code)).sorted()
}
