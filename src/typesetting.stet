// Makes the public table from the private draft.
import ../share/catalog { Catalog }
import ../share/choices { Choice, Code, Part }
import ../share/clashes { is_clash_free }
import ../share/rows { all_tidy, Combination, once_if, Row, times_offered }
import ./condensing { condense }
import ./rulebook { Rulebook }

// A combination is approved if each of its choices is ready, and no two of them clash.
pub spec fn is_approved(book: Rulebook, c: Combination) -> Bool {
  is_clash_free(book.clashes, c) and every part: Part { is_ready(book, part, c.code(part)) }
}

spec fn is_ready(book: Rulebook, part: Part, code: Code) -> Bool {
  any entry in book.entries {
    entry.is_ready and entry.choice.part == part and entry.choice.code == code
  }
}

pub fn catalog_of(book: Rulebook) -> Catalog {
  // Every approved combination is in exactly one row, and no other is in any.
  claim every c: Combination {
    times_offered(result.rows, c) == once_if(is_approved(book, c))
  }

  claim all_tidy(result.rows)

  // Nothing that's still being drafted is described, or has its code in a row.
  claim every choice in result.choices {
    any entry in book.entries { entry.is_ready and entry.choice == choice }
  }

  claim every row in result.rows {
    every part: Part {
      every code in row.cell(part) { is_ready(book, part, code) }
    }
  }

  // The page only draws the codes that are described, so none may be missing.
  claim every row in result.rows {
    every part: Part {
      every code in row.cell(part) {
        any choice in result.choices { choice.part == part and choice.code == code }
      }
    }
  }

  condensed = approved_rows(book)
  used = book.entries
    .filter(entry => entry.is_ready and is_in_rows(entry.choice, condensed))
    .map(entry => entry.choice)
  Catalog { rows: in_reading_order(condensed, used), choices: used.sorted_by(it => Int(it.part)) }
}

fn is_in_rows(choice: Choice, table_rows: [Row]) -> Bool {
  table_rows.any(row => row.cell(choice.part).has(choice.code))
}

fn approved_rows(book: Rulebook) -> List<Row> {
  claim every c: Combination { times_offered(result, c) == once_if(is_approved(book, c)) }
  claim all_tidy(result)
  claim every row in result {
    every part: Part {
      every code in row.cell(part) { is_ready(book, part, code) }
    }
  }

  everything = Row {
    teeth: ready_codes(book, :teeth),
    tape: ready_codes(book, :tape),
    slider: ready_codes(book, :slider),
    finish: ready_codes(book, :finish),
  }

  condense(everything, book.clashes)
}

fn ready_codes(book: Rulebook, part: Part) -> List<Code> {
  claim every code: Code { result.has(code) == is_ready(book, part, code) }
  claim every code: Code { result.count_of(code) <= 1 }

  ready = book.entries.filter(entry => entry.is_ready and entry.choice.part == part)
  prove every code: Code { book.entries.count(entry => entry.choice.code == code) <= 1 }
  prove every code: Code { ready.count(entry => entry.choice.code == code) <= 1 }
  prove every code: Code { ready.map(entry => entry.choice.code).count_of(code) <= 1 }
  ready.map(entry => entry.choice.code).sorted()
}

// Rows go by their teeth, then by their tape and so on, in the order that staff gave the choices.
pub fn in_reading_order(table_rows: [Row], listed: [Choice]) -> List<Row> {
  claim is_permutation(result, table_rows)

  table_rows.sorted_by(row => Part.all.map(part => positions(row.cell(part), listed)))
}

fn positions(cell: [Code], listed: [Choice]) -> List<Int> {
  cell.filter_map(code => listed.find_where(choice => choice.code == code)).sorted()
}
