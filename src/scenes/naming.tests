// Choices of different parts may have the same name, and a sentence has to say which it means.
import test_tabs { css }
import server/scenarios { TestClient, anonymous }
import ../draft { add_clash, add_ready }
import ../main { play }
import ../publishing { publish_draft, with_small_edition }

with scenarios, test_tabs

fn with_two_blacks() -> TestClient {
  mia = with_small_edition()
  add_ready(mia, "BT", "Black", :black)
  add_ready(mia, "BF", "Black", :jet)
  add_clash(mia, "BT", "M", "It tears.")
  add_clash(mia, "BF", "M", "It chips.")
  add_clash(mia, "BF", "R")
  publish_draft(mia)
  mia
}

test "a hint says whether it's the black tape or the black finish that's in the way" {
  play(() => {
    _ = with_two_blacks()
    tab = anonymous().open_tab("/?tape=BT&finish=BF")
    expect tab.texts(css(".hint")) == ["Not with Black (tape)", "Not with Black (finish)"]
  })
}

test "a reason says whether it's for the black tape or the black finish" {
  play(() => {
    tab = with_two_blacks().open_tab("/draft/clashes")
    expect tab.texts(css("[aria-label=Reasons] td:not(:last-child)"))[..4]
      == ["Metal and Black (finish)", "It chips.", "Metal and Black (tape)", "It tears."]
  })
}
