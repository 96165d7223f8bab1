import random
import ../share/clashes { Pair }

// Builds a row from four cells such as "A B".
pub fn row_of(teeth: Str, tape: Str, slider: Str, finish: Str) -> Row {
  Row {
    teeth: codes_in(teeth),
    tape: codes_in(tape),
    slider: codes_in(slider),
    finish: codes_in(finish),
  }
}

fn codes_in(cell: Str) -> List<Code> { cell.split(' ').list().filter_map(word => Code.of(word)) }

fn clashes_of(pairs: [(Code, Code)]) -> Clashes { Map.of(pairs, ((a, b)) => (Pair(a, b), "")) }

// A row with `size` choices in each cell, in which about `percent` of the pairs clash.
pub fn random_rules(size: Int, percent: Int, seed: u64) -> (Row, Clashes) {
  cells =
    ["E", "T", "S", "F"].map(letter => List.filled_by(size, i => "{letter}{i + 10}").join(" "))
  whole = row_of(cells[0], cells[1], cells[2], cells[3])
  var rng = random.new(seed), pairs = List<(Code, Code)>()
  for part in Part.all {
    for other in Part.all.filter(it => Int(it) > Int(part)) {
      for a in whole.cell(part) {
        for b in whole.cell(other) {
          if rng.below(100) < percent { pairs.push((a, b)) }
        }
      }
    }
  }

  (whole, clashes_of(pairs))
}

const small = row_of("A B", "C D", "E F", "G H")

expect condense(small, clashes_of([])) == [small]
expect condense(row_of("A B", "C D", "", "G H"), clashes_of([])).is_empty()
expect condense(small, clashes_of([("A", "C"), ("B", "C"), ("A", "D"), ("B", "D")])).is_empty()

test "one clash takes two rows" {
  expect condense(small, clashes_of([("C", "A")]))
    == [row_of("A", "D", "E F", "G H"), row_of("B", "C D", "E F", "G H")]
}

test "a choice that fits nothing is left out" {
  expect condense(small, clashes_of([("A", "G"), ("A", "H")])) == [row_of("B", "C D", "E F", "G H")]
}

test "the part that gives the fewest rows is the one that's split" {
  // There are four kinds of teeth here, by what they fit, and only three kinds of tape.
  whole = row_of("A B C D", "X Y Z", "S", "F")
  expect condense(whole, clashes_of([("A", "X"), ("B", "Y"), ("C", "Z")])).size == 3
}

type Share = Int where 0 <= it <= 60

test "the rows list what trying every combination finds" (percent: Share, seed: u64) {
  (whole, clashes) = random_rules(3, percent, seed)
  expected = whole.combinations().filter(c => {
    codes = Part.all.map(part => c.code(part))
    not clashes.any((pair, _) => codes.has(pair.first) and codes.has(pair.second))
  })

  rows = condense(whole, clashes)
  listed = rows.flat_map(row => row.combinations()).map(c => c.order_code())
  expect listed.sorted() == expected.map(c => c.order_code()).sorted()
  expect rows.sum(row => row.combination_count()) == expected.size
  expect not rows.any(row => row.is_empty())
}
