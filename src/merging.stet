// Shortens a table by joining rows that differ in just one cell.
import ../share/choices { Part }
import ../share/rows {
  all_tidy, all_within, Combination, none_repeats, once_if, Row, times_offered,
}

pub fn merged(rows: [Row]) -> List<Row> {
  claim every c: Combination { times_offered(result, c) == times_offered(rows, c) }
  claim every whole: Row {
    if all_within(rows, whole) { all_within(result, whole) }
  }

  claim if all_tidy(rows) { all_tidy(result) }
  claim if none_repeats(rows) { none_repeats(result) }

  var kept = List<Row>()
  add_all(edit kept, rows)
  kept
}

// Joins each of `more` to the rows that are there, which aren't compared with each other again.
pub fn add_all(edit rows: List<Row>, more: [Row]) {
  claim every c: Combination {
    times_offered(rows, c) == times_offered(old rows, c) + times_offered(more, c)
  }

  claim every whole: Row {
    if all_within(old rows, whole) and all_within(more, whole) { all_within(rows, whole) }
  }

  claim if all_tidy(old rows) and all_tidy(more) { all_tidy(rows) }
  claim if none_repeats(old rows) and none_repeats(more) { none_repeats(rows) }

  for row in more { add(edit rows, row) }
}

// A row that has grown may fit with another, so this goes on until none does.
fn add(edit rows: List<Row>, take row: Row) {
  claim every c: Combination {
    times_offered(rows, c) == times_offered(old rows, c) + once_if(row.offers(c))
  }

  claim every whole: Row {
    if all_within(old rows, whole) and row.is_within(whole) { all_within(rows, whole) }
  }

  claim if all_tidy(old rows) and row.is_tidy() { all_tidy(rows) }
  claim if none_repeats(old rows) and row.has_no_repeats() { none_repeats(rows) }

  for at in 0..rows.size {
    if joined(rows[at], row) is some(larger) {
      _ = rows.remove(at)

      // allow(may-not-terminate): Each call has one row fewer.
      return add(edit rows, larger)
    }
  }

  rows.push(row)
}

// Returns one row that can stand for both, if there is one.
fn joined(a: Row, b: Row) -> Row? {
  claim if result is some(both) {
    every c: Combination {
      once_if(both.offers(c)) == once_if(a.offers(c)) + once_if(b.offers(c))
    }
  }

  claim if result is some(both) and a.has_no_repeats() and b.has_no_repeats() {
    both.has_no_repeats()
  }

  claim if result is some(both) and not a.is_empty() { not both.is_empty() }

  part = try only_difference(a, b)
  if a.cell(part).any(code => b.cell(part).has(code)) { return none }

  // Sorted cells are equal whenever they have the same choices.
  a.with_cell(part, (a.cell(part) + b.cell(part)).sorted())
}

fn only_difference(a: Row, b: Row) -> Part? {
  match (a.teeth == b.teeth, a.tape == b.tape, a.slider == b.slider, a.finish == b.finish) {
    (false, true, true, true) => :teeth
    (true, false, true, true) => :tape
    (true, true, false, true) => :slider
    (true, true, true, false) => :finish
    else => none
  }
}
