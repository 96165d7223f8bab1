// A made-up range, for trying the app.
import ../share/choices { Choice, ChoiceName, Code, Description, Details, Look }
import ../share/clashes { Pair, Reason }
import ./rulebook { Entry, Rulebook }

const entries: List<Entry> = [
  ready("C5", "Coil #5", :coil, "Light and flexible, for jackets and bags"),
  ready("V5", "Molded #5", :molded, "Sheds snow and sand, for outdoor gear"),
  ready("M5", "Metal #5", :metal, "Hard-wearing, for denim and leather"),
  ready("H3", "Concealed #3", :concealed, "Hides in the seam, for dresses and cushions"),
  ready("BK", "Black polyester", :black, "The everyday tape"),
  ready("NV", "Navy polyester", :navy, "Colorfast to 60 °C"),
  ready("RD", "Red polyester", :red, "Colorfast to 40 °C"),
  ready("CT", "Natural cotton", :natural, "Takes dye along with the garment"),
  ready("WP", "Waterproof", :teal, "Laminated with a matte film"),
  Entry { ..ready("HV", "High-visibility", :orange, "With a reflective stripe"), is_ready: false },
  ready("AL", "Auto-lock", :bar_pull, "Stays put until it's pulled"),
  ready("RG", "Ring pull", :ring_pull, "Easy to grip in gloves"),
  ready("TD", "Teardrop", :drop_pull, "Small and discreet"),
  ready("TW", "Two-way", :two_way, "Opens from either end"),
  ready("NI", "Nickel", :silver, "Bright and polished"),
  ready("AB", "Antique brass", :bronze, "Brushed and lacquered"),
  ready("GM", "Gunmetal", :gunmetal, "Dark, with a soft sheen"),
  ready("EN", "Matched enamel", :matching, "Painted the color of the tape"),
]

const pairs: List<(Code, Code, Reason)> = [
  ("M5", "WP", "Crimping the teeth pierces the film."),
  ("H3", "WP", "The film cracks when the tape is folded."),
  ("V5", "CT", "The mold scorches cotton."),
  ("H3", "CT", "Cotton won't hold the heat-set fold."),
  ("H3", "AL", "The body is too wide for a #3 chain."),
  ("H3", "RG", "The body is too wide for a #3 chain."),
  ("H3", "TW", "We have no tooling for a second concealed slider."),
  ("V5", "TD", "It jams on molded teeth."),
  ("M5", "EN", "Enamel chips off metal teeth."),
  ("WP", "AB", "It failed the salt spray test."),
  ("M5", "HV", "The stripe peels at the crimp."),
]

fn ready(code: Code, name: ChoiceName, look: Look, description: Description) -> Entry {
  details = Details { name, description, look }
  Entry { choice: Choice { code, part: look.part, details }, is_ready: true }
}

pub fn rulebook() -> Rulebook {
  claim result.has_no_new_twins(Rulebook {})

  book = Rulebook { entries, clashes: Map.of(pairs, ((a, b, reason)) => (Pair(a, b), reason)) }

  // Neither the build nor a proof can work out a name's key.
  if not book.has_no_new_twins(Rulebook {}) { panic("one of the sample's parts has a name twice") }
  book
}
