import ./sample
import ./typesetting { catalog_of }
import ./condensing

test "each thing that's against a combination is named" {
  var book = sample.rulebook()
  book.delete("GM")
  expect against(book, Combination.parse("M5-HV-AL-GM") else never) == [
    Cause { what: "High-visibility is set to Drafting" },
    Cause { what: "Metal #5 and High-visibility clash", reason: "The stripe peels at the crimp." },
    Cause { what: "The finish GM has been deleted" },
  ]
}

test "a combination has a cause against it just when the table leaves it out" {
  book = sample.rulebook()
  everything = condensing.row_of("C5 V5 M5 H3", "BK CT WP HV", "AL TD TW", "NI AB EN BK")
  listing = catalog_of(book)
  for combination in everything.combinations() {
    expect against(book, combination).is_empty() == listing.offers(combination)
  }
}
