import ../../share/choices { Code, Details, Look, Part }
import ../../share/rows { Combination, Row }

const whole = Row { teeth: ["C", "M"], tape: ["P", "W"], slider: ["A", "R"], finish: ["N", "B"] }

fn choice_of(part: Part, code: Code) -> Choice {
  look = Look.all.first_where(it => it.part == part) else never
  Choice { code, part, details: Details { name: code, look } }
}

// Every way of picking nothing, or either choice, for each part.
fn all_picks() -> List<Picks> {
  var found: List<Picks> = [Picks {}]
  for part in Part.all {
    found += found.flat_map(picks => whole.cell(part).map(code => picks.with_code(part, code)))
  }

  found
}

fn count_with(zippers: [Combination], codes: [Code]) -> Int {
  zippers.count(zipper => codes.all(code => zipper.order_code().contains(code)))
}

// Each bit of `offered` says whether one of the sixteen zippers is in the table.
test "the counts and hints are what looking through a list of zippers finds" (offered: u16) {
  var zippers = List<Combination>()
  for bit, zipper in whole.combinations() {
    if (Int(offered) >> bit) % 2 == 1 { zippers.push(zipper) }
  }

  listing = Catalog {
    choices: Part.all.flat_map(part => whole.cell(part).map(code => choice_of(part, code))),
    rows: zippers.map(it => Row {
      teeth: [it.teeth],
      tape: [it.tape],
      slider: [it.slider],
      finish: [it.finish],
    }),
  }

  for picked in all_picks() {
    codes = Part.all.filter_map(part => picked.code(part))
    expect picked.matches_in(listing) == count_with(zippers, codes)
    for choice in listing.choices {
      rest = codes.filter(code => not whole.cell(choice.part).has(code))
      culprits = rest.filter(code => count_with(zippers, [code, choice.code]) == 0)
      words = hint_for(choice, picked, listing)?.words(Names.among(listing.choices))
      if culprits is [only] {
        expect words == "Not with {only}"
      } else if culprits is [first, second] {
        expect words == "Not with {first} or {second}"
      } else if culprits is [first, second, third] {
        expect words == "Not with {first}, {second} or {third}"
      } else if count_with(zippers, rest) > 0 and count_with(zippers, rest + [choice.code]) == 0 {
        expect words == "Not with your other picks"
      } else {
        expect words is none
      }
    }
  }
}
