// The preview and an edition's changes say in words how each choice was edited.
import calls { Edit }
import test_tabs { css }
import server/scenarios { TestClient, anonymous }
import ../../share/choices { Code, Details }
import ../draft { listed_choice }
import ../main { play }
import ../publishing { publish_draft, with_sample_edition }

with scenarios, test_tabs

fn edit_choice(staff: TestClient, code: Code, change: fn(edit Details)) {
  before = listed_choice(staff, code).entry.choice.details
  var after = copy before
  change(edit after)
  _ = staff.send(Server.draft.edit_choice(code, Edit.of(before, after)))
}

test "an edit of a picture alone is put in words" {
  play(() => {
    mia = with_sample_edition()
    edit_choice(mia, "NV", details => { details.look = :black })
    words: List<Text> = ["Navy polyester NV Its picture has changed from Navy to Black."]
    tab = mia.open_tab("/draft/review")
    expect tab.texts(css(".stats dd"))[2..] == ["0", "0"]
    expect tab.texts(css("[aria-label=Edited]")) == words

    publish_draft(mia)
    expect anonymous().open_tab("/editions/2").texts(css("[aria-label=Edited]")) == words
  })
}
