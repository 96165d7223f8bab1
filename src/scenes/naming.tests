// Choices of different parts may have the same name, and a sentence has to say which it means. Two
// of one part may not.
import calls
import test_tabs { BrowserTab, css }
import server/scenarios { TestClient, anonymous }
import ../../share/choices { ChoiceName, Code, Part }
import ../draft
import ../main { play }
import ../testing/setups { with_sample_edition, with_small_edition, with_two_blacks }
import ../testing/steps { add_clash, add_ready, change_details, delete_choices, publish_draft }
import ../testing/values { look_for, spaces }

with scenarios, test_tabs

fn with_clashing_blacks() -> TestClient {
  mia = with_two_blacks()
  add_clash(mia, "BT", "M", "It tears.")
  add_clash(mia, "BF", "M", "It chips.")
  add_clash(mia, "BF", "R")
  publish_draft(mia)
  mia
}

test "a hint says whether it's the black tape or the black finish that's in the way" {
  play(() => {
    _ = with_clashing_blacks()
    tab = anonymous().open_tab("/?tape=BT&finish=BF")
    expect tab.texts(css(".hint"))
      == ["Not with Black (tape) or Black (finish)", "Not with Black (finish)"]
  })
}

test "a reason says whether it's for the black tape or the black finish" {
  play(() => {
    tab = with_clashing_blacks().open_tab("/draft/clashes")
    expect tab.texts(css("[aria-label=Reasons] td:not(:last-child)"))[..4]
      == ["Metal and Black (finish)", "It chips.", "Metal and Black (tape)", "It tears."]
  })
}

// One text mentions a Black for each of the parts, and names just that part.
fn expect_told_apart(texts: [Text], parts: [Part]) {
  named = texts
    .filter(text => text.lower_ascii().contains("black"))
    .map(text => Part.all.filter(part => text.contains("({part.name})")))
  expect named.size == parts.size and parts.all(part => named.has([part]))
}

test "every sentence tells apart the choices of any two parts, however their name is spelled" {
  (one, other) = (each(Part.all), each(Part.all))
  if Int(one) >= Int(other) { return }
  clashing = Part.all.first_where(part => part != one and part != other) else never
  spelling: ChoiceName = each("Black", "black ")
  play(() => {
    mia = with_small_edition()
    add_ready(mia, "B1", "Black", look_for(one))
    add_ready(mia, "B2", spelling, look_for(other))
    publish_draft(mia)
    codes: List<Code> = ["C", "P", "A", "N"]
    add_clash(mia, codes[Int(clashing)], "B1")
    add_clash(mia, codes[Int(clashing)], "B2")

    tab = mia.open_tab("/draft/review")
    expect_told_apart(tab.texts(css(".causes strong")), [one, other])
    tab.visit("/draft/clashes")
    expect_told_apart(tab.texts(css("[aria-label=Reasons] td:first-child")), [one, other])
    for part in [one, other] {
      expect tab.count(css(".square[aria-pressed=true][aria-label*='({part.name})']")) == 1
    }

    publish_draft(mia)
    for (part, code) in [(one, "B1"), (other, "B2")] {
      tab.visit("/?{part.name}={code}")
      expect_told_apart(tab.texts(css("[aria-label={clashing.label}] .hint")), [part])
    }
  })
}

test "a tape's name is taken however it's spaced, for adding, renaming and restoring" {
  name: ChoiceName = each("Red  polyester", "Red\u{a0}polyester", "Red\tpolyester")
  play(() => {
    mia = with_sample_edition()
    expect add_ready(mia, "R2", name, :red) fails e and e.message == "RD already has that name."
    expect change_details(mia, "NV", details => { details.name = name }) fails e
      and e.message == "RD already has that name."
    add_ready(mia, "R3", "Redpolyester", :red)

    delete_choices(mia, ["RD"])
    add_ready(mia, "R2", name, :red)
    expect mia.send(Server.draft.restore_choice("RD")) fails e
      and e.message == "Red polyester (RD) can't be restored. R2 already has that name."
  })
}

fn hint_on(tab: BrowserTab, card: Str) -> List<Text> {
  tab.texts(css("[aria-label='{card}'] .hint"))
}

test "a hint names the part if the other name only has an extra space" {
  play(() => {
    mia = with_sample_edition()
    add_ready(mia, "F1", "Natural  cotton", :bronze)
    add_clash(mia, "F1", "TW")
    publish_draft(mia)
    tab = anonymous().open_tab("/?tape=CT&finish=F1")
    expect hint_on(tab, "Two-way") == ["Not with Natural cotton (finish)"]
    expect hint_on(tab, "Molded #5") == ["Not with Natural cotton (tape)"]
  })
}

test "a hint names the part if the other name only has its accent typed in another way" {
  play(() => {
    mia = with_sample_edition()
    add_ready(mia, "E1", "\u{c9}cru", :natural)
    add_ready(mia, "E2", "E\u{301}cru", :bronze)
    add_clash(mia, "E1", "TW")
    publish_draft(mia)
    tab = anonymous().open_tab("/?tape=E1&finish=E2")
    expect hint_on(tab, "Two-way") == ["Not with \u{c9}cru (tape)"]
    expect add_ready(mia, "E3", "E\u{301}cru", :natural) fails e
      and e.message == "E1 already has that name."
  })
}

// Each is a different name. A bar stands for white space.
table Wording | composed: Str         | decomposed: Str         | shouted: Str {
  ecru        | "\u{c9}cru|mat"       | "E\u{301}cru|mat"       | "\u{c9}CRU|MAT"
  no_accent   | "Ecru|mat"            | "ecru|mat"              | "ECRU|MAT"
  joined      | "\u{c9}crumat"        | "e\u{301}crumat"        | "E\u{301}CRUMAT"
  white       | "Wei\u{df}|gr\u{fc}n" | "wei\u{df}|gru\u{308}n" | "WEISS|GR\u{dc}N"
}

table Pairing | one: Wording | other: Wording {
  both_ecru   | :ecru        | :ecru
  both_white  | :white       | :white
  one_accent  | :ecru        | :no_accent
  one_space   | :ecru        | :joined
}

type Letters = composed | decomposed | shouted
type Spaces = List<u8> where it.size <= 3
data Spelling { letters: Letters, gap: u8, wider: Spaces, before: Spaces, after: Spaces }

fn white_space(drawn: [u8]) -> Text {
  all = spaces.chars.list()
  drawn.map(n => "{all[Int(n) % all.size]}").join("")
}

fn Spelling.write(self, wording: Wording) -> ChoiceName {
  letters = match @letters {
    :composed => wording.composed
    :decomposed => wording.decomposed
    :shouted => wording.shouted
  }

  spaced = letters.replace("|", white_space([@gap] + @wider))
  ChoiceName.of("{white_space(@before)}{spaced}{white_space(@after)}") else never
}

test "however two names are spelled, every edit and sentence agrees on whether they're the same" (
  first: Spelling,
  second: Spelling,
  pairing: Pairing,
) {
  (name, rival) = (first.write(pairing.one), second.write(pairing.other))
  is_same = pairing.one == pairing.other
  play(() => {
    mia = with_small_edition()
    add_ready(mia, "T", name, :red)
    add_ready(mia, "F", rival, :gold)
    publish_draft(mia)
    add_clash(mia, "T", "R")
    tab = mia.open_tab("/draft/review")
    expect tab.has_text(css(".causes strong"), "(tape)") == is_same
    tab.visit("/draft/clashes")
    expect tab.count(css(".square[aria-label*='(tape)']")) == if is_same { 7 } else { 0 }
    publish_draft(mia)
    tab.visit("/?tape=T")
    expect tab.has_text(css("[aria-label=Slider] .hint"), "(tape)") == is_same
    tab.visit("/editions/3")
    expect tab.has_text(css(".loss-summary"), "(tape) T") == is_same

    // Each edit would give the tapes both names.
    expect is_refused(() => add_ready(mia, "U", rival, :red)) == is_same
    if not is_same { delete_choices(mia, ["U"]) }
    delete_choices(mia, ["T"])
    change_details(mia, "P", details => { details.name = rival })
    expect is_refused(() => mia.send(Server.draft.restore_choice("T"))) == is_same
    if not is_same { delete_choices(mia, ["T"]) }
    expect is_refused(() => change_details(mia, "W", details => { details.name = name })) == is_same
  })
}

fn is_refused(make_edit: fn() fails calls.CallError) -> Bool {
  make_edit() catch why {
    expect why.message.ends_with("already has that name.")
    return true
  }

  false
}
