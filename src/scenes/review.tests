import calls { Edit }
import test_tabs { css }
import server/scenarios { wait }
import ../../share/choices { Details }
import ../../share/clashes { Pair }
import ../draft { add_clash, add_ready, enter_small_range, staff_member }
import ../editions
import ../main { play }
import ../publishing { in_print, manager, with_small_edition }
import ./table { rows_shown }

with scenarios, test_tabs

test "a manager previews the first edition and publishes it" {
  play(() => {
    mia = manager()
    enter_small_range(mia)
    tab = mia.open_tab("/draft/review")
    expect tab.texts(css(".stats dd")) == ["12", "2", "12", "0"]
    expect rows_shown(tab, "Proposed table") == ["C / P W / A R / N B", "M / P / A R / N B"]
    tab.type("Note for buyers", "Our first table.")
    tab.click("Publish edition 1")
    tab.click("Publish")
    expect tab.address() == "/table"
      and mia.send(Server.editions.numbered(1)).note == "Our first table."
    tab.visit("/draft/review")
    expect tab.is_visible("The published table is up to date with the draft.")
  })
}

test "the preview shows what's gained, lost, edited and left out" {
  play(() => {
    mia = with_small_edition()
    mia.send(Server.draft.set_clash(Pair("M", "W"), false, "The teeth pierce the film."))
    mia.send(Server.draft.set_ready("B", false))
    add_ready(mia, "G", "Gunmetal", :gunmetal)
    add_clash(mia, "G", "A")
    add_clash(mia, "G", "R")
    coil = Details { name: "Coil", look: :coil }
    _ = mia.send(Server.draft.edit_choice("C", Edit.of(coil, Details { ..coil, name: "Nylon" })))

    tab = staff_member().open_tab("/draft/review")
    expect tab.texts(css(".stats dd")) == ["8", "1", "2", "6"]
    expect tab.texts(css(".change h2")) == ["6 zippers lost", "2 zippers gained"]
    expect rows_shown(tab, "Gained") == ["M / W / A R / N"]
    expect rows_shown(tab, "Lost") == ["C / P W / A R / B", "M / P / A R / B"]
    expect tab.texts(css(".choice-lists dt"))
      == ["Dropped", "Edited", "Still being drafted", "Ready, but in no zipper"]
    expect tab.texts(css(".choice-lists .named"))
      == ["Brass B", "Coil C", "Nylon C", "Brass B", "Gunmetal G"]
    expect tab.is_visible("When this looks right, ask a manager to publish it.")
    expect not tab.is_visible("Publish edition 2")
  })
}

test "a change that comes while the manager is confirming stops the publication" {
  play(() => {
    (mia, sam) = (with_small_edition(), staff_member())
    add_clash(sam, "M", "B")
    tab = mia.open_tab("/draft/review")
    tab.click("Publish edition 2")
    expect tab.has_text(css("dialog"), "gain 0 zippers and lose 2 zippers")
    add_clash(sam, "C", "B")
    wait(each(0s, 10s))
    tab.click("Publish")
    expect tab.has_text(css("body"), "changed since")
    expect in_print().number == 1

    expect tab.texts(css(".change h2")) == ["6 zippers lost"]
    tab.click("Publish edition 2")
    tab.click("Publish")
    expect in_print().number == 2
  })
}
