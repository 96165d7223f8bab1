import ../share/choices { Details }
import ../share/clashes { Pair }
import ./condensing { condense }
import ./sample
import ./testing/values { order_codes, random_rules, row_of }
import ./typesetting { catalog_of }

test "a new clash loses one row, and clearing one gains one" {
  var book = sample.rulebook()
  before = catalog_of(book)
  book.forbid(Pair("M5", "TD"))
  book.allow(Pair("V5", "CT"))
  changes = between(before, catalog_of(book))
  expect changes.lost.rows == [row_of("M5", "BK CT NV RD", "TD", "AB GM NI")]
  expect changes.gained.rows == [row_of("V5", "CT", "AL RG TW", "AB EN GM NI")]
  expect changes.added.is_empty() and changes.dropped.is_empty() and changes.reworded.is_empty()
}

test "choices are reported as added, dropped or reworded" {
  var book = sample.rulebook()
  before = catalog_of(book)
  book.set_ready("HV", true)
  book.delete("GM")
  book.describe("NI", Details { name: "Bright nickel", look: :silver })
  changes = between(before, catalog_of(book))
  expect changes.added.map(choice => choice.details.name) == ["High-visibility"]
  expect changes.dropped.map(choice => choice.details.name) == ["Gunmetal"]
  expect changes.reworded.map(it => "{it.before.details.name} > {it.after.details.name}")
    == ["Nickel > Bright nickel"]
}

fn random_catalog(seed: u64) -> Catalog {
  (whole, clashes) = random_rules(3, 20, seed)
  Catalog { rows: condense(whole, clashes) }
}

test "the gains and losses are what comparing two full lists finds" (first: u64, second: u64) {
  (before, after) = (random_catalog(first), random_catalog(second))
  (earlier, later) = (order_codes(before), order_codes(after))
  changes = between(before, after)
  expect order_codes(changes.gained) == later.filter(code => not earlier.has(code))
  expect order_codes(changes.lost) == earlier.filter(code => not later.has(code))
  expect not (changes.gained.rows + changes.lost.rows).any(row => row.is_empty())
}
