import test_tabs { css }
import server/scenarios { wait }
import ../../share/clashes { Pair }
import ../draft
import ../main { play }
import ../testing/setups { enter_small_range, staff_member }

with scenarios, test_tabs

test "staff cross out a pair, and say why" {
  play(() => {
    sam = staff_member()
    enter_small_range(sam)
    tab = sam.open_tab("/draft/clashes")
    expect tab.count(css(".square")) == 24
    tab.click("Ring pull and Brass clash")
    expect tab.count(css(".square[aria-pressed=true]")) == 2
    expect tab.attribute("Ring pull and Brass clash", "aria-pressed") == "true"

    tab.click("Edit the reason for Ring pull and Brass")
    tab.type("Reason", "It tarnishes.")
    tab.click("Save")
    expect tab.texts(css("[aria-label=Reasons] td:not(:last-child)")) == [
      "Metal and Waterproof",
      "The teeth pierce the film.",
      "Ring pull and Brass",
      "It tarnishes.",
    ]
  })
}

test "a clash that has a reason is only cleared once that has been shown" {
  play(() => {
    sam = staff_member()
    enter_small_range(sam)
    tab = sam.open_tab("/draft/clashes")
    tab.click("Metal and Waterproof clash")
    expect tab.has_text(css("dialog"), "The teeth pierce the film.")
    tab.click("Cancel")
    expect sam.send(Server.draft.overview()).clashes.size == 1
    tab.click("Metal and Waterproof clash")
    tab.click("Allow")
    expect sam.send(Server.draft.overview()).clashes.is_empty()
  })
}

test "a cross shows at once, and goes if it can't be saved" {
  play(() => {
    sam = staff_member()
    enter_small_range(sam)
    tab = sam.open_tab("/draft/clashes")
    tab.set_network(:offline)
    tab.click("Coil and Brass clash")
    expect tab.attribute("Coil and Brass clash", "aria-pressed") == "true"
    wait(1m)
    expect tab.attribute("Coil and Brass clash", "aria-pressed") == "false"
    expect tab.has_text(css("body"), "The server can't be reached")
  })
}

test "two people who cross out the same pair at once don't undo each other" {
  play(() => {
    sam = staff_member()
    enter_small_range(sam)
    (slow, fast) = (sam.open_tab("/draft/clashes"), staff_member("tia").open_tab("/draft/clashes"))
    slow.set_network(:late_request(2s))
    slow.click("Coil and Brass clash")
    fast.click("Coil and Brass clash")
    wait(10s)
    expect sam.send(Server.draft.overview()).clashes.count(it => it.pair == Pair("C", "B")) == 1
  })
}
