import calls
import random
import ../src/changes
import ../src/rulebook { Rulebook }
import ../src/sample
import ../src/testing/plain_losses { codes_in_line, plain_summary, split_order_code }
import ../src/testing/values { book_of, order_codes, random_rules }
import ../src/typesetting { catalog_of }
import ./choices { Details }
import ./clashes { Pair }

fn lines_after(change: fn(edit Rulebook) fails calls.CallError) -> List<(Text, Int)> {
  var book = sample.rulebook()
  change(edit book)
  offered = catalog_of(book)
  lost = changes.between(catalog_of(sample.rulebook()), offered).lost
  summary(lost, offered).map(loss => {
    (loss.gone.choices().map(choice => choice.details.name).join(" with "), loss.count)
  })
}

test "a choice that has gone has one line, and its pairs have none" {
  lines = lines_after(book => {
    book.delete("WP")
    book.forbid(Pair("RD", "GM"))
  })

  expect lines == [("Waterproof", 21), ("Red polyester with Gunmetal", 12)]
}

test "a choice that's back in drafting reads as a deleted one, whatever is done to it since" {
  lines = lines_after(book => {
    book.set_ready("WP", false)
    book.describe("WP", Details { name: "Secret film", look: :teal })
    book.forbid(Pair("WP", "GM"))
  })

  expect lines == [("Waterproof", 21)]
}

// Concealed teeth take no slider but the teardrop.
test "what goes only because something else did has its line too" {
  expect lines_after(book => book.delete("TD")) == [("Teardrop", 43), ("Concealed #3", 12)]
  expect lines_after(book => book.forbid(Pair("RD", "TD")))
    == [("Red polyester with Teardrop", 11), ("Concealed #3 with Red polyester", 4)]
}

test "a clash that loses nothing has no line" {
  lines = lines_after(book => {
    book.set_ready("HV", true)
    book.forbid(Pair("HV", "GM"))
  })

  expect lines.is_empty()
}

// An earlier release let a deleted tape's code go to a finish.
test "a code that has moved to another part has gone from its own" {
  lines = lines_after(book => {
    book.delete("WP")
    book.add(rulebook.new_choice("WP", :finish, Details { name: "White paint", look: :silver }))
    book.set_ready("WP", true)
  })

  expect lines == [("Waterproof", 21)]
}

fn random_catalog(seed: u64) -> Catalog {
  (whole, clashes) = random_rules(3, 15, seed)
  var book = book_of(whole, clashes), rng = random.new(seed)
  for edit entry in book.entries { entry.is_ready = rng.below(8) > 0 }
  catalog_of(book)
}

test "a summary is what looking through two lists of zippers finds" (first: u64, second: u64) {
  (before, after) = (random_catalog(first), random_catalog(second))
  lost = changes.between(before, after).lost
  lines = summary(lost, after).map(loss => (codes_in_line(loss.gone), loss.count))
  expect lines.sorted() == plain_summary(order_codes(before), order_codes(after)).sorted()
  expect lines.map(it => it.1) == lines.map(it => it.1).sorted().reversed()
  for zipper in order_codes(lost).map(it => split_order_code(it)) {
    expect lines.any(((codes, _)) => codes.all(code => zipper.has(code)))
  }
}
