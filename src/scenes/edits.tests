// The preview and an edition's changes say in words how each choice was edited.
import test_tabs { css }
import server/scenarios { anonymous }
import ../../share/choices { ChoiceName, Description, Details, Look }
import ../draft
import ../main { play }
import ../testing/setups { with_sample_edition }
import ../testing/steps { change_details, publish_draft }

with scenarios, test_tabs

test "an edit of a picture alone is put in words" {
  play(() => {
    mia = with_sample_edition()
    change_details(mia, "NV", details => { details.look = :black })
    words: List<Text> = ["Navy polyester NV Its picture has changed from Navy to Black."]
    tab = mia.open_tab("/draft/review")
    expect tab.texts(css(".stats dd"))[2..] == ["0", "0"]
    expect tab.texts(css("[aria-label=Edited]")) == words

    publish_draft(mia)
    expect anonymous().open_tab("/editions/2").texts(css("[aria-label=Edited]")) == words
  })
}

test "every kind of edit reads as the change that it is, and nothing becomes itself" {
  name: ChoiceName = each("Nickel", "Nickel ", "Chrome")
  description: Description = each("Bright and polished", "Bright  and polished", "Matte", " ")
  look: Look = each(:silver, :jet)
  is_respaced = name == "Nickel " or description == "Bright  and polished"
  is_reworded = name == "Chrome" or description is "Matte" | " "
  if not is_respaced and not is_reworded and look is :silver { return }
  play(() => {
    mia = with_sample_edition()
    change_details(mia, "NI", details => { details = Details { name, description, look } })
    shown = mia.open_tab("/draft/review").texts(css("[aria-label=Edited]"))
    expect shown.size == 1 and shown[0].contains("{name.trim()} NI")
    expect shown[0].contains("picture has changed from Silver to Jet black") == (look is :jet)
    expect shown[0].contains("Nickel NI “Bright and polished” becomes") == is_reworded
    expect shown[0].contains("spacing") == (is_respaced and not is_reworded)

    publish_draft(mia)
    expect anonymous().open_tab("/editions/2").texts(css("[aria-label=Edited]")) == shown
  })
}

table Retyping | words: ChoiceName        | is_respaced: Bool | is_reaccented: Bool {
  no_break     | "\u{c9}cru\u{a0}mat"     | true              | false
  combining    | "E\u{301}cru mat"        | false             | true
  both         | "E\u{301}cru\u{2003}mat" | true              | true
}

test "a name or a description that's only retyped doesn't become itself" {
  (retyping, is_name) = (each(Retyping.all), each(false, true))
  play(() => {
    mia = with_sample_edition()
    change_details(mia, "NI", details => {
      details = Details { ..details, name: "\u{c9}cru mat", description: "\u{c9}cru mat" }
    })

    publish_draft(mia)
    change_details(mia, "NI", details => {
      if is_name { details.name = retyping.words } else { details.description = retyping.words }
    })

    [shown] = mia.open_tab("/draft/review").texts(css("[aria-label=Edited]")) else never
    expect not shown.contains("becomes")
    expect shown.contains("The spacing of its words has changed.") == retyping.is_respaced
    expect shown.contains("An accent is typed in another way.") == retyping.is_reaccented
  })
}

test "an edition that only moves a choice says so, and the finder follows the new order" {
  play(() => {
    mia = with_sample_edition()
    mia.send(Server.draft.move_choice("NV", "BK"))
    words = "The same zippers are on offer. Only the order of the choices is different."
    tab = mia.open_tab("/draft/review")
    expect tab.texts(css(".stats dd")) == ["181", "6", "0", "0"] and tab.is_visible(words)
    tab.click("Publish edition 2")
    tab.click("Publish")

    tab.visit("/editions/2")
    expect tab.is_visible(words)
    tab.visit("/")
    expect tab.texts(css("[aria-label=Tape] strong"))[..2] == ["Navy polyester", "Black polyester"]
  })
}
