// Lemmas about rows, mostly that multiplying the cells' sizes counts a row's combinations.
part of rows

proof fn count_in_pieces(
  cell: [Code],
  keep: fn(Code) -> Bool,
  piece: fn(Code) -> List<Combination>,
  is_wanted: fn(Combination) -> Bool,
  in_each: Int,
) {
  require every code in cell {
    piece(code).count(is_wanted) == if keep(code) { in_each } else { 0 }
  }

  claim cell.flat_map(piece).count(is_wanted) == cell.count(keep) * in_each

  if cell.size > 0 {
    count_in_pieces(cell[..cell.size - 1], keep, piece, is_wanted, in_each)
  }
}

pub spec fn Row.count_kept(self, part: Part, keep: fn(Part, Code) -> Bool) -> Int {
  @cell(part).count(code => keep(part, code))
}

// If a combination is wanted just when each of its codes is kept, the cells' counts multiply.
pub proof fn counts_multiply(
  row: Row,
  keep: fn(Part, Code) -> Bool,
  is_wanted: fn(Combination) -> Bool,
) {
  require every c: Combination {
    is_wanted(c)
      == (keep(:teeth, c.teeth)
        and keep(:tape, c.tape)
        and keep(:slider, c.slider)
        and keep(:finish, c.finish))
  }

  claim row.every_way().count(is_wanted)
    == row.count_kept(:teeth, keep) * (
      row.count_kept(:tape, keep) * (row.count_kept(:slider, keep) * row.count_kept(:finish, keep))
    )

  spec finishes = row.count_kept(:finish, keep)
  spec per_tape = row.count_kept(:slider, keep) * finishes
  spec per_teeth = row.count_kept(:tape, keep) * per_tape
  prove every teeth in row.teeth {
    with_one(row, teeth).count(is_wanted) == if keep(:teeth, teeth) { per_teeth } else { 0 }
  } by {
    prove every tape in row.tape {
      with_two(row, teeth, tape).count(is_wanted)
        == if keep(:teeth, teeth) and keep(:tape, tape) { per_tape } else { 0 }
    } by {
      count_in_pieces(
        row.slider,
        code => keep(:slider, code),
        slider => with_three(row, teeth, tape, slider),
        is_wanted,
        if keep(:teeth, teeth) and keep(:tape, tape) { finishes } else { 0 },
      )
    }

    count_in_pieces(
      row.tape,
      code => keep(:tape, code),
      tape => with_two(row, teeth, tape),
      is_wanted,
      if keep(:teeth, teeth) { per_tape } else { 0 },
    )
  }

  count_in_pieces(
    row.teeth,
    code => keep(:teeth, code),
    teeth => with_one(row, teeth),
    is_wanted,
    per_teeth,
  )
}

pub proof fn every_way_has_the_offered(row: Row, c: Combination) {
  claim row.every_way().has(c) == row.offers(c)
  claim if row.has_no_repeats() { row.every_way().count_of(c) == once_if(row.offers(c)) }

  counts_multiply(row, (part, code) => code == c.code(part), other => other == c)
  prove row.every_way().count_of(c)
    == row.teeth.count_of(c.teeth) * (
      row.tape.count_of(c.tape) * (row.slider.count_of(c.slider) * row.finish.count_of(c.finish))
    )

  // The product is positive just when each of its factors is.
  count_of_positive(row.every_way(), c)
  count_of_positive(row.teeth, c.teeth)
  count_of_positive(row.tape, c.tape)
  count_of_positive(row.slider, c.slider)
  count_of_positive(row.finish, c.finish)
}

// The code and its claims share these helpers, so a slip in one would change both.
pub proof fn helpers_mean_what_they_say(row: Row, c: Combination) {
  claim (c.code(:teeth), c.code(:tape), c.code(:slider), c.code(:finish))
    == (c.teeth, c.tape, c.slider, c.finish)
  claim row.cell(:teeth) == row.teeth
    and row.cell(:tape) == row.tape
    and row.cell(:slider) == row.slider
    and row.cell(:finish) == row.finish
  claim row.offers(c) == every part: Part { row.cell(part).has(c.code(part)) }
  claim row.is_empty() == any part: Part { row.cell(part).size == 0 }
}
