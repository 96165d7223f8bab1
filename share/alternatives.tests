import ./rows { Row }

const listing = Catalog {
  rows: [
    Row { teeth: ["C"], tape: ["P", "W"], slider: ["A", "R"], finish: ["N"] },
    Row { teeth: ["M"], tape: ["P"], slider: ["A"], finish: ["B", "N"] },
  ],
}

fn suggested(order_code: Str, kept: [Part] = []) -> List<Text> {
  closest(listing, Combination.parse(order_code) else never, kept).map(it => it.order_code())
}

expect suggested("M-W-A-N") == ["C-W-A-N", "M-P-A-N"]
expect suggested("M-W-R-B") == ["C-W-R-N", "M-P-A-B"]
expect suggested("C-P-A-N") == ["C-P-A-N"]

// A part that has to stay can make the closest ones further away, or rule them all out.
expect suggested("M-W-R-N") == ["C-W-R-N"]
expect suggested("M-W-R-N", [:teeth]) == ["M-P-A-N"]
expect suggested("M-W-R-N", [:teeth, :tape]).is_empty()

// A code that the table doesn't have is just a part to change.
expect suggested("C-GONE-R-N") == ["C-P-R-N", "C-W-R-N"]
expect closest(Catalog {}, Combination.parse("C-P-A-N") else never, []).is_empty()

// What a later table drops is passed over, even for something further away, and what it adds is
// too.
test "a lasting suggestion is in both tables" {
  later = Catalog { rows: [Row { teeth: ["M"], tape: ["P", "W"], slider: ["A"], finish: ["N"] }] }
  found = closest(listing, Combination.parse("C-W-A-N") else never, [], later: later)
  expect found.map(it => it.order_code()) == ["M-P-A-N"]
}
