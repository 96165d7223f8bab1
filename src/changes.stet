// What's gained and lost from one table to the next.
import ../share/catalog { Catalog }
import ../share/choices { Choice, Code, Part }
import ../share/rows { all_tidy, Combination, once_if, Row, times_offered }
import ./merging { add_all, merged }
import ./typesetting { in_reading_order }

pub data Rewording { before: Choice, after: Choice }

// `gained` and `lost` are tables themselves, each with the names from the edition that it's part
// of.
pub data Changes {
  gained: Catalog,
  lost: Catalog,
  added: List<Choice>,
  dropped: List<Choice>,
  reworded: List<Rewording>,
}

pub fn between(before: Catalog, after: Catalog) -> Changes {
  claim is_difference(result.gained.rows, after.rows, before.rows)
  claim is_difference(result.lost.rows, before.rows, after.rows)
  claim if all_tidy(after.rows) { all_tidy(result.gained.rows) }
  claim if all_tidy(before.rows) { all_tidy(result.lost.rows) }

  // It describes no choice that isn't in one of the two tables.
  claim result.gained.choices == after.choices and result.lost.choices == before.choices
  claim every choice in result.added { after.choices.has(choice) }
  claim every choice in result.dropped { before.choices.has(choice) }
  claim every it in result.reworded {
    before.choices.has(it.before) and after.choices.has(it.after)
  }

  Changes {
    gained: only_in(after, before),
    lost: only_in(before, after),
    added: after.choices.filter(choice => before.choice(choice.part, choice.code) is none),
    dropped: before.choices.filter(choice => after.choice(choice.part, choice.code) is none),
    reworded: after.choices.filter_map(choice => {
      earlier = try before.choice(choice.part, choice.code)
      if earlier == choice { none } else { Rewording { before: earlier, after: choice } }
    }),
  }
}

// `rest` offers what's in `whole` and not in `removed`, as often as `whole` does, and nothing else.
spec fn is_difference(rest: [Row], whole: [Row], removed: [Row]) -> Bool {
  every c: Combination {
    times_offered(rest, c)
      == if times_offered(removed, c) > 0 { 0 } else { times_offered(whole, c) }
  }
}

fn only_in(whole: Catalog, other: Catalog) -> Catalog {
  claim is_difference(result.rows, whole.rows, other.rows)
  claim if all_tidy(whole.rows) { all_tidy(result.rows) }

  var rest = List<Row>()
  for done, row in whole.rows {
    invariant is_difference(rest, whole.rows[..done], other.rows)

    rest.append(without_all(row, other.rows))
  }

  Catalog { choices: whole.choices, rows: in_reading_order(merged(rest), whole.choices) }
}

fn without_all(row: Row, others: [Row]) -> List<Row> {
  claim every c: Combination {
    times_offered(result, c) == once_if(row.offers(c) and times_offered(others, c) == 0)
  }

  claim if row.is_tidy() { all_tidy(result) }

  var pieces: List<Row> = [row]
  for other in others {
    if overlap(row, other) { pieces = each_without(pieces, other) }
  }

  pieces
}

fn each_without(pieces: [Row], other: Row) -> List<Row> {
  claim every c: Combination {
    times_offered(result, c) == if other.offers(c) { 0 } else { times_offered(pieces, c) }
  }

  claim if all_tidy(pieces) { all_tidy(result) }

  var rest = List<Row>(), offcuts = List<Row>()
  for piece in pieces {
    if overlap(piece, other) { offcuts.append(without(piece, other)) } else { rest.push(piece) }
  }

  add_all(edit rest, offcuts)
  rest
}

// Cuts off what lies outside `other` in one part after another, until only the overlap is left.
fn without(row: Row, other: Row) -> List<Row> {
  claim every c: Combination {
    times_offered(result, c) == once_if(row.offers(c) and not other.offers(c))
  }

  claim if row.is_tidy() and overlap(row, other) { all_tidy(result) }

  var pieces = List<Row>(), core = copy row
  cut_off(edit pieces, edit core, :teeth, other.teeth)
  cut_off(edit pieces, edit core, :tape, other.tape)
  cut_off(edit pieces, edit core, :slider, other.slider)
  cut_off(edit pieces, edit core, :finish, other.finish)
  pieces
}

fn cut_off(edit pieces: List<Row>, edit core: Row, part: Part, kept: [Code]) {
  claim every c: Combination {
    core.offers(c) == ((old core).offers(c) and kept.has(c.code(part)))
      and times_offered(pieces, c)
        == times_offered(old pieces, c) + once_if((old core).offers(c) and not core.offers(c))
  }

  claim if (old core).is_tidy()
      and all_tidy(old pieces)
      and (old core).cell(part).any(code => kept.has(code)) {
    core.is_tidy() and all_tidy(pieces)
  }

  claim every other: Part { other == part or core.cell(other) == (old core).cell(other) }

  outside = core.cell(part).filter(code => not kept.has(code))
  if not outside.is_empty() { pieces.push(core.with_cell(part, outside)) }
  core = core.with_cell(part, core.cell(part).filter(code => kept.has(code)))
}

fn overlap(a: Row, b: Row) -> Bool {
  claim every c: Combination {
    if a.offers(c) and b.offers(c) { result }
  }

  Part.all.all(part => a.cell(part).any(code => b.cell(part).has(code)))
}
