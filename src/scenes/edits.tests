// The preview and an edition's changes say in words how each choice was edited.
import test_tabs { css }
import server/scenarios { anonymous }
import ../../share/choices { ChoiceName, Description, Details, Look }
import ../draft { change_details }
import ../main { play }
import ../publishing { publish_draft, with_sample_edition }

with scenarios, test_tabs

test "an edit of a picture alone is put in words" {
  play(() => {
    mia = with_sample_edition()
    change_details(mia, "NV", details => { details.look = :black })
    words: List<Text> = ["Navy polyester NV Its picture has changed from Navy to Black."]
    tab = mia.open_tab("/draft/review")
    expect tab.texts(css(".stats dd"))[2..] == ["0", "0"]
    expect tab.texts(css("[aria-label=Edited]")) == words

    publish_draft(mia)
    expect anonymous().open_tab("/editions/2").texts(css("[aria-label=Edited]")) == words
  })
}

test "every kind of edit reads as the change that it is, and nothing becomes itself" {
  name: ChoiceName = each("Nickel", "Nickel ", "Chrome")
  description: Description = each("Bright and polished", "Bright  and polished", "Matte", " ")
  look: Look = each(:silver, :jet)
  is_respaced = name == "Nickel " or description == "Bright  and polished"
  is_reworded = name == "Chrome" or description is "Matte" | " "
  if not is_respaced and not is_reworded and look is :silver { return }
  play(() => {
    mia = with_sample_edition()
    change_details(mia, "NI", details => { details = Details { name, description, look } })
    shown = mia.open_tab("/draft/review").texts(css("[aria-label=Edited]"))
    expect shown.size == 1 and shown[0].contains("{name.trim()} NI")
    expect shown[0].contains("picture has changed from Silver to Jet black") == (look is :jet)
    expect shown[0].contains("Nickel NI “Bright and polished” becomes") == is_reworded
    expect shown[0].contains("spacing") == (is_respaced and not is_reworded)

    publish_draft(mia)
    expect anonymous().open_tab("/editions/2").texts(css("[aria-label=Edited]")) == shown
  })
}
