// Plain values for tests, which need no server.
import random
import time
import ../../share/catalog { Catalog }
import ../../share/choices { Choice, Code, Details, Look, Part }
import ../../share/clashes { Clashes, Pair }
import ../../share/rows { Combination, Row }
import ../rulebook { Entry, Rulebook }

pub fn zipper(order_code: Str) -> Combination { Combination.parse(order_code) else never }

pub fn date(text: Str) -> time.Date { time.Date.parse(text) else never }

pub fn look_for(part: Part) -> Look { Look.all.first_where(it => it.part == part) else never }

// Every kind of white space, written out from Unicode's list.
pub const spaces =
  "\t\n\u{b}\u{c}\r \u{85}\u{a0}\u{1680}\u{2000}\u{2001}\u{2002}\u{2003}\u{2004}\u{2005}"
    + "\u{2006}\u{2007}\u{2008}\u{2009}\u{200a}\u{2028}\u{2029}\u{202f}\u{205f}\u{3000}"

// Lists each zipper as often as the table offers it, in the order of their order codes.
pub fn order_codes(listing: Catalog) -> List<Text> {
  listing.combinations().map(c => c.order_code()).sorted()
}

// ## Rows and drafts

pub fn cell_of(codes: Str) -> List<Code> {
  codes.split(' ').list().filter_map(word => Code.of(word))
}

// Builds a row from four cells such as "A B".
pub fn row_of(teeth: Str, tape: Str, slider: Str, finish: Str) -> Row {
  Row {
    teeth: cell_of(teeth),
    tape: cell_of(tape),
    slider: cell_of(slider),
    finish: cell_of(finish),
  }
}

pub fn clashes_of(pairs: [(Code, Code)]) -> Clashes { Map.of(pairs, ((a, b)) => (Pair(a, b), "")) }

// Every pair of choices from different parts.
pub fn cross_pairs(whole: Row) -> List<(Code, Code)> {
  var pairs = List<(Code, Code)>()
  for part in Part.all {
    for other in Part.all.filter(it => Int(it) > Int(part)) {
      for a in whole.cell(part) {
        for b in whole.cell(other) { pairs.push((a, b)) }
      }
    }
  }

  pairs
}

// A row with `size` choices in each cell, in which about `percent` of the pairs clash.
pub fn random_rules(size: Int, percent: Int, seed: u64) -> (Row, Clashes) {
  cells =
    ["E", "T", "S", "F"].map(letter => List.filled_by(size, i => "{letter}{i + 10}").join(" "))
  whole = row_of(cells[0], cells[1], cells[2], cells[3])
  var rng = random.new(seed), pairs = List<(Code, Code)>()
  for pair in cross_pairs(whole) {
    if rng.below(100) < percent { pairs.push(pair) }
  }

  (whole, clashes_of(pairs))
}

// A draft in which each of the row's codes is a ready choice.
pub fn book_of(whole: Row, take clashes: Clashes) -> Rulebook {
  entries = Part.all.flat_map(part => whole.cell(part).map(code => {
    details = Details { name: code, look: look_for(part) }
    Entry { choice: Choice { code, part, details }, is_ready: true }
  }))

  Rulebook { entries, clashes }
}
