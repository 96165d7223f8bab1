import test_tabs { css }
import server/scenarios { TestClient, anonymous }
import ../account { joined }
import ../draft { add_clash, add_ready }
import ../editions
import ../main { play }
import ../publishing { publish_draft, with_small_edition }
import ./table { rows_shown }

with scenarios, test_tabs

// The second edition loses metal teeth in brass, and gains a tape that only takes coil.
fn with_two_editions() -> TestClient {
  mia = with_small_edition()
  add_clash(mia, "M", "B")
  add_ready(mia, "X", "Reflective", :orange)
  add_clash(mia, "M", "X")
  publish_draft(mia, "Now with reflective tape.")
  mia
}

test "a visitor reads what each edition gained and lost" {
  play(() => {
    _ = with_two_editions()
    tab = anonymous().open_tab("/editions")
    expect tab.texts(css("li a, li .badge"))
      == ["Edition 2", "Latest", "4 gained", "2 lost", "Edition 1", "12 gained"]
    expect tab.texts(css("li small")).map(line => Text(line.cut(' ').0)) == ["14", "12"]

    tab.click("Edition 2")
    expect tab.is_visible("Now with reflective tape.")
    expect rows_shown(tab, "Lost") == ["M / P / A R / B"]
    expect rows_shown(tab, "Gained") == ["C / X / A R / N B"]
    expect tab.texts(css("[aria-label=New]")) == ["Reflective X"]
  })
}

test "an old edition's table is as it was, and says that it has been replaced" {
  play(() => {
    _ = with_two_editions()
    tab = anonymous().open_tab("/editions/1/table")
    expect rows_shown(tab, "Ordering table") == ["C / P W / A R / N B", "M / P / A R / N B"]
    expect tab.is_visible("This edition has been replaced. Please order from edition 2.")
    tab.visit("/editions/2/table")
    expect not tab.screen().contains("replaced")
    tab.visit("/editions/3")
    expect tab.is_visible("There's no edition 3.")
  })
}

test "only staff see who published an edition" {
  play(() => {
    mia = with_small_edition()
    expect mia.open_tab("/editions").has_text(css("li small"), "by mia")
    expect anonymous().send(Server.editions.history())[0].publisher is none
    expect joined("bo").send(Server.editions.history())[0].publisher is none
  })
}
