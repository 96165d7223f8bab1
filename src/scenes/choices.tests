import test_tabs { css }
import server/scenarios { becomes_true, wait }
import ../draft
import ../main { play }
import ../testing/setups { enter_small_range, staff_member }
import ../testing/steps { codes_in_draft, listed_choice }

with scenarios, test_tabs

test "staff add a choice, are told of a mistake, and mark it ready" {
  play(() => {
    sam = staff_member()
    tab = sam.open_tab("/draft")
    tab.click("Add tape")
    tab.type("Name", "Navy cotton")
    tab.type("Code", "n-1")
    tab.click("Navy")
    tab.click("Add choice")
    expect tab.is_visible("Enter a code of 1 to 6 capital letters or digits.")
    tab.type("Code", "NC")
    tab.click("Add choice")
    expect tab.texts(css("[aria-label=Tape] strong")) == ["Navy cotton"]
    expect tab.is_visible("1 of 12") and tab.is_visible("Drafting")

    tab.click("Navy cotton is ready")
    entry = listed_choice(sam, "NC").entry
    expect entry.is_ready and entry.choice.details.look is :navy
  })
}

test "a choice is added once, whatever the network does" {
  play(() => {
    sam = staff_member()
    tab = sam.open_tab("/draft")
    tab.click("Add teeth")
    tab.type("Name", "Coil")
    tab.type("Code", "C")
    tab.set_network(each(:lost_request(1), :lost_reply(1), :repeat(5s)))
    tab.click("Add choice")
    wait(45s)
    expect codes_in_draft(sam) == "C" and not tab.is_visible("Add choice")
  })
}

test "an edit doesn't overwrite a colleague's unasked" {
  play(() => {
    (sam, tia) = (staff_member(), staff_member("tia"))
    enter_small_range(sam)
    (first, second) = (sam.open_tab("/draft"), tia.open_tab("/draft"))
    for tab in [copy first, copy second] {
      tab.click("More for Coil")
      tab.click("Edit")
    }

    first.type("Name", "Fine coil")
    first.click("Molded")
    second.type("Name", "Nylon coil")
    first.click("Save")
    second.click("Save")
    expect second.has_text(css("dialog"), "This changed to “Fine coil” while you were editing")
    details = listed_choice(sam, "C").entry.choice.details
    expect details.name == "Fine coil" and details.look is :molded
  })
}

test "deleting a choice says what goes with it, and shows on a colleague's screen" {
  play(() => {
    sam = staff_member()
    enter_small_range(sam)
    (tab, other) = (sam.open_tab("/draft"), staff_member("tia").open_tab("/draft"))
    tab.click("More for Metal")
    tab.click("Delete…")
    expect tab.has_text(css("dialog"), "It has 1 clash")
    tab.click("Delete")
    expect becomes_true(15s, () => other.texts(css("[aria-label=Teeth] strong")) == ["Coil"])
  })
}

test "the sample fills an empty draft, and never replaces a colleague's work" {
  play(() => {
    sam = staff_member()
    tab = sam.open_tab("/draft")
    tab.click("Load a sample range")
    expect tab.texts(css("[aria-label=Slider] code")) == ["AL", "RG", "TD", "TW"]
    expect not tab.is_visible("Load a sample range")
    expect sam.send(Server.draft.load_sample()) fails e
      and e.message.contains("already has choices")
  })
}

test "a choice that's moved is saved in its new place" {
  set_time_limit(2m)
  play(() => {
    sam = staff_member()
    enter_small_range(sam)
    tab = sam.open_tab("/draft")
    tab.press_in("Move Polyester", "space")
    tab.press("arrowdown")
    tab.press("space")
    expect tab.texts(css("[aria-label=Tape] strong")) == ["Waterproof", "Polyester"]
    expect codes_in_draft(sam) == "C M W A R N B P"
  })
}
