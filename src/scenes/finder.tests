import test_tabs { BrowserTab, css }
import server/scenarios { anonymous, becomes_true, wait }
import ../account { joined }
import ../draft
import ../main { play }
import ../publishing
import ../testing/setups {
  Cast, with_numbered_choices, with_sample_edition, with_small_edition, with_waterproof_going,
}
import ../testing/steps {
  add_clash, add_ready, announce, check_code, previewed, publish_draft, standing_of,
}

with scenarios, test_tabs

fn pick(tab: BrowserTab, names: [Str]) {
  for name in names { tab.click(name) }
}

fn verdict(tab: BrowserTab) -> Text { tab.texts(css(".verdict > *")).join(" | ") }
fn suggestions(tab: BrowserTab) -> Text { tab.texts(css(".way h3, .way .named")).join(" | ") }

test "each pick narrows the count and marks what won't go, and four give an order code" {
  play(() => {
    _ = with_small_edition()
    tab = anonymous().open_tab("/")
    expect verdict(tab)
      == "Pick the teeth, tape, slider and finish | You have 12 zippers to choose from."
    pick(tab, ["Metal"])
    expect verdict(tab) == "Pick the tape, slider and finish | You have 4 zippers to choose from."
    expect tab.texts(css(".unavailable strong")) == ["Waterproof"]
    expect tab.texts(css(".hint")) == ["Not with Metal"]

    pick(tab, ["Polyester", "Ring pull", "Brass"])
    tab.reload()
    expect verdict(tab) == "We can make this | It's in row 2 of edition 1."
    expect tab.texts(css("output")) == ["M-P-R-B"]
    pick(tab, ["Brass"])
    expect verdict(tab) == "Pick the finish | You have 2 zippers to choose from."
  })
}

test "an unavailable combination gets the closest ones, which keep what the buyer must" {
  play(() => {
    mia = with_small_edition()
    add_clash(mia, "P", "B")
    publish_draft(mia)
    tab = anonymous().open_tab("/")
    pick(tab, ["Metal", "Waterproof", "Auto-lock", "Nickel"])
    expect verdict(tab)
      == "We don't offer this one | It isn't in edition 2. Here's what comes closest."
    expect suggestions(tab) == "Change the tape | Polyester P | Change the teeth | Coil C"

    pick(tab, ["Brass"])
    expect suggestions(tab) == "Change the teeth | Coil C"
    tab.click("Keep the teeth")
    expect suggestions(tab) == "Change the tape and finish | Polyester P | Nickel N"
    tab.click("Keep the tape")
    expect tab.is_visible("Nothing that we offer keeps the teeth and tape that you picked.")

    tab.click("Keep the tape")
    tab.click(css(".way button"))
    expect tab.texts(css("output")) == ["M-P-A-N"]
  })
}

const refusal = "An order code is four codes with dashes between them."

test "a typed order code is checked, and a mistake in it is explained" {
  play(() => {
    _ = with_small_edition()
    tab = anonymous().open_tab("/")
    check_code(tab, "c-w")
    expect tab.is_visible(refusal)
    check_code(tab, "c-w-r-n")
    expect verdict(tab) == "We can make this | It's in row 1 of edition 1."
  })
}

test "a pasted order code is checked, and one that's refused takes the last answer away" {
  play(() => {
    _ = with_sample_edition()
    tab = anonymous().open_tab("/")
    check_code(tab, "C5-BK-AL-NI")
    expect tab.is_visible("We can make this")
    check_code(tab, "M5\u{2013}WP\u{2013}AL\u{2013}NI")
    expect tab.is_visible("We don't offer this one")
    check_code(tab, "c5-nv-al-ni\u{a0}")
    expect tab.is_visible("We can make this") and tab.texts(css("output")) == ["C5-NV-AL-NI"]

    check_code(tab, "M5-WP-AL")
    wait(5s)
    expect tab.is_visible(refusal) and tab.value("Order code") == "M5-WP-AL"
    expect tab.count(css(".option[aria-pressed=true]")) == 0 and tab.address() == "/"
    expect not tab.is_visible("We can make this")
  })
}

table Typed | text: Str                            | answer: Str {
  offered   | "C-W-R-N"                            | "We can make this"
  pasted    | "m\u{2011}p\u{2014}a\u{2212}b\t"     | "We can make this"
  clashing  | "M \u{2013} W \u{2013} A \u{2013} N" | "We don't offer this one"
  unknown   | "C-W-R-X"                            | "We don't offer this one"
  too_short | "C-W-R"                              | ""
  too_long  | "C-W-R-N-N"                          | ""
  misspelt  | "C-W-R-N!"                           | ""
  blank     | ""                                   | ""
}

test "the answer to a check is for the code in the box, whatever was on the screen before" {
  (earlier, typed) = (each(Typed.all), each(Typed.all))
  play(() => {
    _ = with_small_edition()
    for address in ["/?teeth=C&tape=P&slider=A&finish=N", "/?teeth=M"] {
      tab = anonymous().open_tab(address)
      for checked in [earlier, typed] {
        check_code(tab, checked.text)
        expect tab.value("Order code") == checked.text
        expect tab.is_visible(refusal) == checked.answer.is_empty()
        if checked.answer.is_empty() {
          expect verdict(tab).starts_with("Pick the teeth, tape, slider and finish")
          expect tab.count(css("output, .way, .option[aria-pressed=true]")) == 0
        } else {
          letters =
            checked.text.upper_ascii().bytes.filter(c => c is 'A'..='Z').map(c => "{Char(c)}")
          expect verdict(tab).starts_with(checked.answer)
          expect tab.address()
            == "/?teeth={letters[0]}&tape={letters[1]}&slider={letters[2]}&finish={letters[3]}"
        }
      }
    }
  })
}

test "a check goes by the published table, and not by the draft, until that's published" {
  play(() => {
    mia = with_small_edition()
    add_ready(mia, "X", "Reflective", :orange)
    add_clash(mia, "C", "P")
    tab = anonymous().open_tab("/?teeth=C&tape=X&slider=A&finish=N")
    wait(15s)
    expect verdict(tab).ends_with("This edition has no tape with the code X.")
    expect suggestions(tab) == "Change the tape | Polyester P | Waterproof W"
    expect not tab.screen().contains("Reflective")

    publish_draft(mia)
    expect becomes_true(15s, () => verdict(tab).starts_with("We can make this"))
  })
}

test "the drawing has the teeth, the tape's color and the finish that were picked" {
  play(() => {
    _ = with_small_edition()
    (tab, drawing) = (anonymous().open_tab("/?teeth=C&tape=W&slider=R&finish=B"), css(".zipper"))
    expect tab.attribute(drawing, "aria-label")
      == "A zipper with Coil, Waterproof, Ring pull, Brass"
    expect tab.count(css(".zipper.coil")) == 1
    style = tab.attribute(drawing, "style") else ""
    expect style.contains("--tape: #1f6f78") and style.contains("--metal: #dcb04a")
    expect tab.count(css(".zipper .slider")) == 1
  })
}

test "a choice is only marked for a problem that it has a share in" {
  play(() => {
    mia = with_small_edition()
    add_ready(mia, "G", "Gunmetal", :gunmetal)
    add_clash(mia, "C", "N")
    add_clash(mia, "P", "B")
    add_clash(mia, "R", "G")
    publish_draft(mia)

    // Any two of coil, polyester and a ring pull go together, but all three leave no finish.
    tab = anonymous().open_tab("/?teeth=C&tape=P")
    expect tab.texts(css("[aria-label=Slider] .hint")) == ["Not with your other picks"]
    tab.visit("/?teeth=M&tape=W")
    expect tab.texts(css("[aria-label=Slider] .hint")).is_empty()
  })
}

test "a choice's card names every pick that rules it out" {
  play(() => {
    _ = with_sample_edition()
    tab = anonymous().open_tab("/?teeth=H3&tape=WP&slider=AL&finish=AB")
    expect tab.texts(css("[aria-label='Concealed #3'] .hint"))
      == ["Not with Waterproof or Auto-lock"]
    expect tab.texts(css("[aria-label=Waterproof] .hint"))
      == ["Not with Concealed #3 or Antique brass"]
  })
}

fn bottom_of(tab: BrowserTab, target: Str) -> F64 {
  box = tab.bounding_box(target)
  box.y + box.height
}

test "at 1280 by 800, Save and must keep are in view, with a cue to the other suggestions" {
  set_time_limit(2m)
  play(() => {
    _ = with_sample_edition()
    tab = joined("bo").open_tab("/?teeth=H3&tape=WP&slider=AL&finish=AB")
    tab.resize(1280, 800)
    for target in [Text("Save it as a wish"), css(".kept"), css(".way:first-child")] {
      expect bottom_of(tab, target) <= tab.bounding_box(css(".more-below")).y
    }

    expect bottom_of(tab, css(".more-below")).round() == 800.0

    // The card holds them all, so it's the page that scrolls.
    expect 800.0 < bottom_of(tab, css(".way:last-of-type")) < bottom_of(tab, css("aside"))
  })
}

test "a long list of suggestions starts with six, and opens to the rest" {
  play(() => {
    _ = with_sample_edition()

    // Coil with an auto-lock comes in four tapes with four finishes, and in waterproof with three.
    tab = anonymous().open_tab("/?teeth=C5&tape=OLD&slider=AL&finish=GONE")
    expect tab.count(css(".way .option")) == 6
    tab.click("13 more")
    expect tab.count(css(".way .option")) == 19
  })
}

test "asking for more of a very long list of suggestions adds only sixty" {
  play(() => {
    publish_draft(with_numbered_choices(4))
    tab = anonymous().open_tab("/?teeth=X&tape=X&slider=X&finish=X")
    tab.click(css(".way .link"))
    expect tab.count(css(".way .option")) == 66
  })
}

test "no press draws over sixty suggestions, and enough presses draw each one once" {
  set_time_limit(2m)
  (unknown_codes, size) = (each(1..=4), each(3, 4))
  play(() => {
    publish_draft(with_numbered_choices(size))
    tab = anonymous().open_tab("/")
    codes = List.filled_by(4, at => if at < unknown_codes { "X" } else { "P{at}N0" })
    check_code(tab, codes.join("-"))
    var drawn = tab.count(css(".way .option"))
    expect drawn <= 6
    while tab.texts(css(".way .link")) is [label] {
      tab.click(css(".way .link"))
      added = tab.count(css(".way .option")) - drawn
      expect 0 < added <= 60 and label == "{added} more"
      drawn += added
    }

    expect drawn == size.pow(unknown_codes)
    expect Set.of(tab.texts(css(".way .option"))).size == drawn
  })
}

test "a zipper that's about to be dropped shows its last order date, and what will outlast it" {
  play(() => {
    announce(with_waterproof_going().mia)
    tab = anonymous().open_tab("/")
    check_code(tab, "C5-WP-AL-NI")
    expect verdict(tab).starts_with("We can make this")
      and tab.texts(css("output")) == ["C5-WP-AL-NI"]
    expect tab.texts(css(".notice")) == ["Last order date: 31 March 2027 (UTC)"]
    expect suggestions(tab)
      == "Change the tape | Black polyester BK | Navy polyester NV | Red polyester RD | Natural cotton CT"
    tab.click("Keep the tape")
    expect suggestions(tab) == ""
    expect tab.is_visible("Nothing that both editions offer keeps the tape that you picked.")

    check_code(tab, "C5-BK-AL-NI")
    expect tab.count(css(".notice, .kept, .way")) == 0
  })
}

test "other suggestions come from the edition in force, with any last order date" {
  play(() => {
    announce(with_waterproof_going().mia)
    tab = anonymous().open_tab("/?teeth=C5&tape=WP&slider=AL&finish=AB")
    expect verdict(tab).starts_with("We don't offer this one")
    expect tab.texts(css(".way code")) == ["NI", "GM", "EN", "BK", "NV", "RD", "CT"]
    expect tab.texts(css(".option:has(.notice) code")) == ["NI", "GM", "EN"]
    expect tab.texts(css(".notice")).all(it => it == "Last order date: 31 March 2027 (UTC)")
    expect not tab.screen().contains("High-visibility")
  })
}

test "a zipper that only the upcoming edition offers shows its date, and can be saved" {
  play(() => {
    Cast { mia, cy, .. } = with_waterproof_going()
    announce(mia)
    tab = cy.open_tab("/")
    check_code(tab, "C5-HV-AL-NI")
    expect tab.texts(css(".verdict h2, .verdict .notice"))
      == ["You can't order this one yet", "Available from 1 April 2027 (UTC)"]
    expect tab.is_visible("The tape HV, High-visibility, comes with that edition.")
    expect tab.count(css("output")) == 0 and tab.count(css("[aria-label=Tape] button")) == 5
    tab.click("Save to my list")
    expect standing_of(cy, "C5-HV-AL-NI") == :not_offered

    check_code(tab, "M5-HV-AL-NI")
    expect verdict(tab).starts_with("We don't offer this one")
    expect tab.count(css(".verdict .notice")) == 0
    expect tab.texts(css("aside > .row button")) == ["Start over"]

    mia.send(Server.publishing.cancel(2))
    check_code(tab, "V5-HV-AL-NI")
    expect becomes_true(15s, () => verdict(tab).starts_with("We don't offer this one"))
    expect tab.count(css(".notice")) == 0
  })
}

test "a buyer is told if no zipper is in both editions" {
  play(() => {
    mia = with_small_edition()
    add_ready(mia, "G", "Gunmetal", :gunmetal)
    mia.send(Server.draft.set_ready("N", false))
    mia.send(Server.draft.set_ready("B", false))
    announce(mia)
    expect anonymous()
      .open_tab("/?teeth=C&tape=P&slider=A&finish=N")
      .is_visible("No zipper is in both editions.")
  })
}

test "picks that no zipper has together are explained, and Start over clears them" {
  play(() => {
    _ = with_sample_edition()
    tab = anonymous().open_tab("/")
    pick(tab, ["Metal #5", "Waterproof"])
    expect verdict(tab)
      == "Pick the slider and finish | No zipper has these picks together. Pick the rest, and we'll show you the closest."

    tab.click("Start over")
    expect tab.is_visible("You have 181 zippers to choose from.")
    expect tab.address() == "/" and not tab.is_visible("Start over")
  })
}

test "on a phone, a link below the cards says how the zipper stands" {
  set_time_limit(2m)
  links = [
    ("C5-BK-AL-NI", "Available: get the order code"),
    ("C5-WP-AL-NI", "Available: see until when"),
    ("C5-HV-AL-NI", "Not yet: see when"),
    ("M5-WP-AL-NI", "Not offered: see the closest"),
  ]

  play(() => {
    announce(with_waterproof_going().mia)
    tab = anonymous().open_tab("/")
    for (order_code, words) in links {
      tab.resize(390, 800)
      check_code(tab, order_code)
      expect tab.texts(css(".jump")) == [words] and tab.is_visible(words)
      tab.resize(1280, 800)
      expect not tab.is_visible(words)
    }
  })
}

test "a choice of the upcoming edition is only named for a zipper that it offers" {
  play(() => {
    announce(with_waterproof_going().mia)
    tab = anonymous().open_tab("/")
    check_code(tab, "M5-HV-AL-NI")
    expect verdict(tab)
      == "We don't offer this one | It isn't in edition 1. Here's what comes closest. | This edition has no tape with the code HV."
  })
}

test "an open finder follows its zipper from edition to edition, and remembers what must be kept" {
  play(() => {
    mia = with_waterproof_going().mia
    tab = anonymous().open_tab("/?teeth=C5&tape=WP&slider=AL&finish=NI")
    expect tab.texts(css(".verdict h2, .verdict .notice")) == ["We can make this"]
    announce(mia)
    expect becomes_true(15s, () => tab.is_visible("Last order date: 31 March 2027 (UTC)"))
    tab.click("Keep the tape")

    _ = mia.send(Server.publishing.publish(previewed(mia), "", none, true))
    expect becomes_true(15s, () => tab.is_visible("We don't offer this one"))
    expect tab.is_visible("Nothing that we offer keeps the tape that you picked.")

    mia.send(Server.draft.set_ready("WP", true))
    announce(mia)
    expect becomes_true(15s, () => tab.is_visible("Available from 1 April 2027 (UTC)"))
    expect tab.is_checked("Keep the tape") and tab.count(css("output")) == 0

    publish_draft(mia)
    expect becomes_true(15s, () => tab.is_visible("We can make this"))
    mia.send(Server.draft.set_ready("WP", false))
    publish_draft(mia)
    expect becomes_true(15s, () => tab.is_visible("We don't offer this one"))
  })
}
