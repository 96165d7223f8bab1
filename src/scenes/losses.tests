// The summary above the lost rows, on an edition's page of changes.
import test_tabs { BrowserTab, css }
import server/scenarios { TestClient, anonymous, kill, start }
import ../../share/choices { Part }
import ../../share/clashes { Pair }
import ../draft
import ../main { play }
import ../publishing
import ../testing/setups { with_sample_edition, with_small_edition, with_two_blacks }
import ../testing/steps {
  add_clash, add_ready, announce, change_details, delete_choices, edition_in_force, publish_draft,
}
import ../testing/values { look_for }

with scenarios, test_tabs

fn changes_in(number: Int) -> BrowserTab { anonymous().open_tab("/editions/{number}") }

// Gives each line's name and count, and then any note below them.
fn summary_on(tab: BrowserTab) -> List<Text> { tab.texts(css(".loss-summary :is(li > *, p)")) }

test "a visitor reads what has gone above the lost rows, on screen and in print" {
  play(() => {
    mia = with_sample_edition()
    delete_choices(mia, ["WP"])
    add_clash(mia, "RD", "GM", "The dye runs.")
    preview = mia.open_tab("/draft/review")
    expect preview.texts(css(".causes strong"))
      == ["The tape WP has been deleted", "Red polyester and Gunmetal clash"]
    expect preview.count(css(".loss-summary")) == 0
    publish_draft(mia)

    tab = changes_in(2)
    for is_printing in [false, true] {
      tab.set_printing(is_printing)
      expect tab.texts(css(".change h2")) == ["33 zippers lost"]
      expect summary_on(tab)
        == ["Waterproof WP", "21 zippers", "Red polyester RD with Gunmetal GM", "12 zippers"]
      expect tab.is_visible("Red polyester RD with Gunmetal GM")
        and not tab.screen().contains("dye")
    }

    expect tab.count(css(".loss-summary + .rows-table")) == 1
    tab.visit("/editions/2/table")
    expect tab.has_text(css("hgroup"), "148 zippers")
    expect changes_in(1).count(css(".loss-summary")) == 0
  })
}

test "the page says when a zipper is counted more than once" {
  play(() => {
    mia = with_sample_edition()
    delete_choices(mia, ["WP", "EN"])
    announce(mia)
    add_clash(mia, "NV", "TW")
    announce(mia)
    mia.send(Server.publishing.cancel(3))
    expect changes_in(3).is_visible("A zipper may be counted under more than one line.")

    mia.send(Server.draft.set_clash(Pair("NV", "TW"), false, ""))
    publish_draft(mia)
    tab = changes_in(4)
    expect tab.texts(css(".change h2")) == ["49 zippers lost"]
    expect summary_on(tab) == [
      "Matched enamel EN",
      "35 zippers",
      "Waterproof WP",
      "21 zippers",
      "A zipper may be counted under both lines.",
    ]
  })
}

test "an upcoming edition has a summary, and keeps it once it's cancelled and the draft moves on" {
  play(() => {
    mia = with_sample_edition()
    add_clash(mia, "NV", "TW")
    announce(mia)
    expect summary_on(changes_in(2)) == ["Navy polyester NV with Two-way TW", "11 zippers"]
    mia.send(Server.publishing.cancel(2))
    delete_choices(mia, ["NV"])
    publish_draft(mia)
    kill()
    start([])
    expect summary_on(changes_in(2)) == ["Navy polyester NV with Two-way TW", "11 zippers"]
  })
}

test "an edition that loses nothing has no summary" {
  play(() => {
    mia = with_sample_edition()
    mia.send(Server.draft.set_ready("HV", true))
    announce(mia)
    tab = changes_in(2)
    expect tab.texts(css(".change h2")) == ["32 zippers gained"]
    expect tab.count(css(".loss-summary")) == 0
  })
}

test "a summary uses the names that buyers knew, and tells nothing of the draft" {
  play(() => {
    mia = with_sample_edition()
    change_details(mia, "WP", details => { details.name = "Secret film" })
    change_details(mia, "RD", details => { details.name = "Crimson" })
    add_clash(mia, "WP", "GM", "A secret reason.")
    add_clash(mia, "RD", "GM")
    if each(false, true) {
      delete_choices(mia, ["WP"])
    } else {
      mia.send(Server.draft.set_ready("WP", false))
    }

    publish_draft(mia)
    tab = changes_in(2)
    expect summary_on(tab)
      == ["Waterproof WP", "21 zippers", "Red polyester RD with Gunmetal GM", "12 zippers"]
    expect not tab.screen().lower_ascii().contains("secret")
  })
}

test "a summary says whether it's the black tape or the black finish that has gone" {
  play(() => {
    mia = with_two_blacks()
    delete_choices(mia, ["BT"])
    add_clash(mia, "BF", "R")
    publish_draft(mia)
    expect summary_on(changes_in(3))[..4]
      == ["Black (tape) BT", "12 zippers", "Ring pull R with Black (finish) BF", "5 zippers"]
  })
}

type Gunmetal = clashes | is_deleted | clashes_while_tape_is_drafted

test "a line tells a choice from its namesake in another part, if either edition has that" {
  fate = each(Gunmetal.all)
  play(() => {
    mia = with_sample_edition()
    add_ready(mia, "GT", "Gunmetal", :gray)
    if fate is :is_deleted { delete_choices(mia, ["GM"]) } else { add_clash(mia, "GM", "TW") }
    if fate is :clashes_while_tape_is_drafted { mia.send(Server.draft.set_ready("GT", false)) }
    publish_draft(mia)

    tab = changes_in(2)
    expect summary_on(tab) == match fate {
      :clashes => ["Two-way TW with Gunmetal (finish) GM", "13 zippers"]
      :is_deleted => ["Gunmetal (finish) GM", "51 zippers"]
      :clashes_while_tape_is_drafted => ["Two-way TW with Gunmetal GM", "13 zippers"]
    }

    if fate is :clashes {
      expect tab.texts(css(".change h2")) == ["13 zippers lost", "41 zippers gained"]
    }
  })
}

test "a line tells a choice from the successor that has its name, on screen and in print" {
  play(() => {
    mia = with_sample_edition()
    delete_choices(mia, ["WP"])
    add_ready(mia, "W2", "Waterproof", :teal)
    publish_draft(mia)

    tab = changes_in(2)
    for is_printing in [false, true] {
      tab.set_printing(is_printing)
      expect tab.texts(css(".change h2")) == ["21 zippers lost", "44 zippers gained"]
      expect summary_on(tab) == ["Waterproof WP", "21 zippers"]
      expect tab.is_visible("See its whole table") == not is_printing
    }
  })
}

// Where another choice is called Waterproof, as the tape W is in the earlier edition.
table Namesake  | is_in_either: Bool | is_beside_it: Bool {
  both          | true               | true
  earlier       | true               | true
  later         | true               | false
  renamed_later | true               | false
  older_edition | false              | true
  cancelled     | false              | false
  only_drafted  | false              | false
}

// Leaves the earlier edition in force, and the namesake X in the draft if it's to be there.
fn with_namesake(namesake: Namesake, part: Part) -> TestClient {
  mia = with_small_edition()
  if namesake.is_beside_it or namesake is :renamed_later {
    add_ready(mia, "X", if namesake.is_beside_it { "Waterproof" } else { "Other" }, look_for(part))
    publish_draft(mia)
  }

  if namesake is :older_edition | :earlier { delete_choices(mia, ["X"]) }
  if namesake is :older_edition { publish_draft(mia) }

  // This lets another tape have the name.
  change_details(mia, "W", details => { details.name = "Film" })
  if namesake is :renamed_later {
    change_details(mia, "X", details => { details.name = "Waterproof" })
  } else if not namesake.is_beside_it {
    add_ready(mia, "X", "Waterproof", look_for(part))
  }

  if namesake is :cancelled { announce(mia) }
  if namesake is :cancelled | :only_drafted { mia.send(Server.draft.set_ready("X", false)) }
  mia
}

test "no line reads as something on offer, or tells of the draft, whoever else has the name" {
  (namesake, part, is_deleted) = (each(Namesake.all), each(Part.all), each(false, true))
  if part is :tape and namesake.is_beside_it { return }
  play(() => {
    mia = with_namesake(namesake, part)
    if is_deleted { delete_choices(mia, ["W"]) } else { add_clash(mia, "W", "R") }
    publish_draft(mia)
    lines = changes_in(edition_in_force().number).texts(css(".loss-summary li > :first-child"))

    // A buyer who looks a line's codes up in the table finds no zipper that has them.
    for line in lines {
      codes = line.words().list().filter(word => word.size == 1)
      expect not edition_in_force().catalog.combinations().any(zipper => {
        codes.all(code => Part.all.any(it => zipper.code(it) == code))
      })
    }

    has_part = namesake.is_in_either and part is not :tape
    tape = if has_part { "Waterproof (tape) W" } else { "Waterproof W" }
    expect lines.has(if is_deleted { tape } else { "{tape} with Ring pull R" })
    expect lines.has("Waterproof ({part.name}) X") == (namesake is :earlier)
    expect lines.size == if namesake is :earlier { 2 } else { 1 }
  })
}
