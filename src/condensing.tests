import random
import ../share/clashes
import ./testing/values { cell_of, clashes_of, cross_pairs, random_rules, row_of }

const small = row_of("A B", "C D", "E F", "G H")

expect condense(small, clashes_of([])) == [small]
expect condense(row_of("A B", "C D", "", "G H"), clashes_of([])).is_empty()
expect condense(small, clashes_of([("A", "C"), ("B", "C"), ("A", "D"), ("B", "D")])).is_empty()

test "one clash takes two rows" {
  expect condense(small, clashes_of([("C", "A")]))
    == [row_of("A", "D", "E F", "G H"), row_of("B", "C D", "E F", "G H")]
}

test "a choice that fits nothing is left out" {
  expect condense(small, clashes_of([("A", "G"), ("A", "H")])) == [row_of("B", "C D", "E F", "G H")]
}

test "the part that gives the fewest rows is the one that's split" {
  // There are four kinds of teeth here, by what they fit, and only three kinds of tape.
  whole = row_of("A B C D", "X Y Z", "S", "F")
  expect condense(whole, clashes_of([("A", "X"), ("B", "Y"), ("C", "Z")])).size == 3
}

type Share = Int where 0 <= it <= 60

test "the rows list what trying every combination finds" (percent: Share, seed: u64) {
  (whole, clashes) = random_rules(3, percent, seed)
  expected = whole.combinations().filter(c => {
    codes = Part.all.map(part => c.code(part))
    not clashes.any((pair, _) => codes.has(pair.first) and codes.has(pair.second))
  })

  rows = condense(whole, clashes)
  listed = rows.flat_map(row => row.combinations()).map(c => c.order_code())
  expect listed.sorted() == expected.map(c => c.order_code()).sorted()
  expect rows.sum(row => row.combination_count()) == expected.size
  expect not rows.any(row => row.is_empty())
}

// ## How long a table is

// 1,440 combinations.
const middling =
  row_of("E1 E2 E3 E4 E5 E6", "T1 T2 T3 T4 T5 T6 T7 T8", "S1 S2 S3 S4 S5 S6", "F1 F2 F3 F4 F5")

fn twenty_clashes(seed: u64) -> Clashes {
  var rng = random.new(seed), pairs = cross_pairs(middling)
  rng.shuffle(edit pairs)
  clashes_of(pairs[..20])
}

// No two of E1-T1-S1-F1, E3-T1-S5-F1, E3-T6-S5-F3 and E5-T6-S1-F3 could share a row, so four is
// the fewest possible.
test "twenty clashes between families of choices take four rows" {
  families = [("E1 E2", "T6 T7 T8"), ("E3 E4", "S1 S2 S3 S4"), ("T6 T7 T8", "F1 F2")]
  pairs = families.flat_map(((these, those)) => {
    cell_of(these).flat_map(one => cell_of(those).map(other => (one, other)))
  })

  expect pairs.size == 20
  expect condense(middling, clashes_of(pairs)).size == 4
}

// These are the lengths that the search reaches today. Lower them if it gets better.
test "twenty unrelated clashes take 28 rows on average, and at most 50" {
  lengths = List.filled_by(50, seed => Int(condense(middling, twenty_clashes(u64(seed))).size))
  expect lengths.all(length => length <= 50)
  expect lengths.sum() <= 1384
}

test "no two rows of a table could be printed as one" (seed: u64) {
  rows = condense(middling, twenty_clashes(seed))
  for at, row in rows {
    for other in rows[..at] {
      expect Part.all.count(part => row.cell(part).sorted() != other.cell(part).sorted()) >= 2
    }
  }
}
