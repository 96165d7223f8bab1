import test_tabs { BrowserTab, css }
import server/scenarios { anonymous, becomes_true }
import ../draft { add_clash }
import ../main { play }
import ../publishing { publish_draft, with_small_edition }

with scenarios, test_tabs

// Reads a table of rows as lines such as "C / P W / A R / N B".
pub fn rows_shown(tab: BrowserTab, label: Str) -> List<Text> {
  cells = tab.texts(css("[aria-label='{label}'] .cell")).map(cell => codes_of(cell))
  cells.chunks(4).map(line => line.join(" / "))
}

// The small range's codes are its only words of one letter.
fn codes_of(cell: Str) -> Text {
  cell.split(' ').list().filter(word => word.size == 1).join(" ")
}

test "a visitor is told when nothing has been published" {
  play(() => {
    expect anonymous().open_tab("/table").is_visible("The first edition is on its way")
  })
}

test "the table shows each row and its count, and follows a new edition" {
  play(() => {
    mia = with_small_edition()
    tab = anonymous().open_tab("/table")
    expect rows_shown(tab, "Ordering table") == ["C / P W / A R / N B", "M / P / A R / N B"]
    expect tab.texts(css("tbody td:last-child")) == ["8", "4"]
    expect tab.has_text(css("hgroup"), "12 zippers in 2 rows")

    tab.type("Find a choice", "metal")
    expect tab.texts(css("tbody .row-number")) == ["2"]
    tab.type("Find a choice", "")

    add_clash(mia, "M", "B")
    publish_draft(mia)
    expect becomes_true(15s, () => tab.has_text(css("hgroup"), "Edition 2"))
    expect rows_shown(tab, "Ordering table") == ["C / P W / A R / N B", "M / P / A R / N"]
  })
}
