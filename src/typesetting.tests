import random
import ./sample
import ./testing/values { book_of, random_rules, row_of }

test "the sample's table is short, and in the order of its choices" {
  expect catalog_of(sample.rulebook()).rows == [
    row_of("C5", "BK CT NV RD", "AL RG TD TW", "AB EN GM NI"),
    row_of("C5", "WP", "AL RG TD TW", "EN GM NI"),
    row_of("V5", "BK NV RD", "AL RG TW", "AB EN GM NI"),
    row_of("V5", "WP", "AL RG TW", "EN GM NI"),
    row_of("M5", "BK CT NV RD", "AL RG TD TW", "AB GM NI"),
    row_of("H3", "BK NV RD", "TD", "AB EN GM NI"),
  ]
}

test "a choice is only listed if it's ready and can be ordered" {
  var book = sample.rulebook()

  // Concealed teeth take no other slider.
  book.set_ready("TD", false)
  listed = catalog_of(book).choices.map(choice => choice.code)
  expect listed.join(" ") == "C5 V5 M5 BK NV RD CT WP AL RG TW NI AB GM EN"
}

test "a draft with nothing ready for one part offers nothing" {
  var book = sample.rulebook()
  book.entries.retain(entry => entry.choice.part != :finish)
  expect catalog_of(book) == Catalog {}
  expect catalog_of(Rulebook {}) == Catalog {}
}

test "a table is the same once the secrets have been scrubbed from its draft" (seed: u64) {
  (whole, clashes) = random_rules(4, 20, seed)
  var book = book_of(whole, clashes), scrubbed = copy book, rng = random.new(seed)
  for pair, _ in clashes { book.explain(pair, "It jams.") }
  for entry in book_of(whole, clashes).entries {
    if rng.below(4) > 0 { continue }
    book.set_ready(entry.choice.code, false)
    scrubbed.delete(entry.choice.code)
  }

  expect catalog_of(book) == catalog_of(scrubbed)
}
