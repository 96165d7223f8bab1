import random
import ../share/choices { ChoiceName }
import ./sample
import ./testing/values { book_of, random_rules, row_of }
import ./typesetting { catalog_of }

test "each thing that's against a combination is named" {
  var book = sample.rulebook()
  book.delete("GM")
  expect against(book, book.names(), Combination.parse("M5-HV-AL-GM") else never) == [
    Cause { codes: ["HV"], what: "High-visibility is set to Drafting" },
    Cause {
      codes: ["M5", "HV"],
      what: "Metal #5 and High-visibility clash",
      reason: "The stripe peels at the crimp.",
    },
    Cause { codes: ["GM"], what: "The finish GM has been deleted" },
  ]
}

test "a combination has a cause against it just when the table leaves it out" {
  book = sample.rulebook()
  everything = row_of("C5 V5 M5 H3", "BK CT WP HV", "AL TD TW", "NI AB EN BK")
  listing = catalog_of(book)
  for combination in everything.combinations() {
    expect against(book, book.names(), combination).is_empty() == listing.offers(combination)
  }
}

// Each part draws its names from "X", "X and X" and so on, so that many clashes read alike.
fn with_confusing_names(take book: Rulebook, seed: u64) -> Rulebook {
  var rng = random.new(seed), renamed = book
  var names = List.filled_by(7, n => ChoiceName.of("X" + " and X".repeat(n)) else never)
  for part in Part.all {
    rng.shuffle(edit names)
    for at, entry in copy renamed.entries.filter(it => it.choice.part == part) {
      position = renamed.find(entry.choice.code) else never
      renamed.entries[position].choice.details.name = names[at]
      renamed.entries[position].is_ready = rng.below(4) > 0
    }
  }

  renamed
}

test "each clash and unready choice has a count of its own, whatever the names are" (seed: u64) {
  (whole, clashes) = random_rules(2, 50, seed)
  book = with_confusing_names(book_of(whole, clashes), seed)
  zippers = whole.combinations().map(c => Part.all.map(part => c.code(part)))
  by_clash =
    clashes.map((pair, _) => zippers.count(it => it.has(pair.first) and it.has(pair.second)))
  by_choice = book.entries
    .filter(entry => not entry.is_ready)
    .map(entry => zippers.count(it => it.has(entry.choice.code)))
  expect tally(book, whole.combinations()).map(it => it.count)
    == (by_clash + by_choice).sorted().reversed()
}
