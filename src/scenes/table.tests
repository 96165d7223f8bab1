import test_tabs { css }
import server/scenarios { TestClient, anonymous, becomes_true }
import ../../share/choices { Part }
import ../main { play }
import ../testing/setups { numbered, with_numbered_choices, with_small_edition }
import ../testing/steps { add_clash, publish_draft, rows_shown }

with scenarios, test_tabs

test "a visitor is told when nothing has been published" {
  play(() => {
    expect anonymous().open_tab("/table").is_visible("The first edition is on its way")
  })
}

test "the table shows each row and its count, and follows a new edition" {
  play(() => {
    mia = with_small_edition()
    tab = anonymous().open_tab("/table")
    expect rows_shown(tab, "Ordering table") == ["C / P W / A R / N B", "M / P / A R / N B"]
    expect tab.texts(css("tbody td:last-child")) == ["8", "4"]
    expect tab.has_text(css("hgroup"), "12 zippers in 2 rows")
    expect tab.texts(css(".key h3, .key code")).join(" ").lower_ascii()
      == "teeth c m tape p w slider a r finish n b"

    tab.type("Find a choice", "metal")
    expect tab.texts(css("tbody .row-number")) == ["2"]
    tab.type("Find a choice", "")

    add_clash(mia, "M", "B")
    publish_draft(mia)
    expect becomes_true(15s, () => tab.has_text(css("hgroup"), "Edition 2"))
    expect rows_shown(tab, "Ordering table") == ["C / P W / A R / N B", "M / P / A R / N"]
  })
}

// Each of six teeth clashes with one of six tapes, and each tape with one of six sliders, and each
// slider with one of six finishes, which leaves 750 zippers that don't condense well.
fn with_long_table() -> TestClient {
  mia = with_numbered_choices(6)
  for at in 1..Part.all.size {
    for n in 0..6 {
      add_clash(mia, numbered(Part.all[at - 1], n), numbered(Part.all[at], n))
    }
  }

  publish_draft(mia)
  mia
}

test "a printout has every row of a table that's too long for one page" {
  set_time_limit(2m)
  play(() => {
    tab = with_long_table().open_tab("/table")
    expect tab.has_text(css("hgroup"), "750 zippers in 30 rows")
    tab.set_printing(true)
    counts = tab.texts(css("tbody td:last-child")).filter_map(text => text.to_int())
    expect counts.size == 30 and counts.sum() == 750
  })
}
