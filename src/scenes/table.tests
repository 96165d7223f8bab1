import test_tabs { BrowserTab, css }
import server/scenarios { TestClient, anonymous, becomes_true }
import ../../share/choices { Code, Look, Part }
import ../draft { add_clash, add_ready }
import ../main { play }
import ../publishing { manager, publish_draft, with_small_edition }

with scenarios, test_tabs

// Reads a table of rows as lines such as "C / P W / A R / N B".
pub fn rows_shown(tab: BrowserTab, label: Str) -> List<Text> {
  cells = tab.texts(css("[aria-label='{label}'] .cell")).map(cell => small_range_codes(cell))
  cells.chunks(4).map(line => line.join(" / "))
}

// The small range's codes are a cell's only words of one letter.
fn small_range_codes(cell: Str) -> Text {
  cell.split(' ').list().filter(word => word.size == 1).join(" ")
}

test "a visitor is told when nothing has been published" {
  play(() => {
    expect anonymous().open_tab("/table").is_visible("The first edition is on its way")
  })
}

test "the table shows each row and its count, and follows a new edition" {
  play(() => {
    mia = with_small_edition()
    tab = anonymous().open_tab("/table")
    expect rows_shown(tab, "Ordering table") == ["C / P W / A R / N B", "M / P / A R / N B"]
    expect tab.texts(css("tbody td:last-child")) == ["8", "4"]
    expect tab.has_text(css("hgroup"), "12 zippers in 2 rows")
    expect tab.texts(css(".key h3, .key code")).join(" ").lower_ascii()
      == "teeth c m tape p w slider a r finish n b"

    tab.type("Find a choice", "metal")
    expect tab.texts(css("tbody .row-number")) == ["2"]
    tab.type("Find a choice", "")

    add_clash(mia, "M", "B")
    publish_draft(mia)
    expect becomes_true(15s, () => tab.has_text(css("hgroup"), "Edition 2"))
    expect rows_shown(tab, "Ordering table") == ["C / P W / A R / N B", "M / P / A R / N"]
  })
}

// Returns a manager whose draft has this many ready choices for each part, and no clashes.
pub fn with_numbered_choices(size: Int) -> TestClient {
  mia = manager()
  for look in [Look.metal, Look.navy, Look.bar_pull, Look.gold] {
    for n in 0..size {
      add_ready(mia, numbered(look.part, n), numbered(look.part, n), look)
    }
  }

  mia
}

// Each of six teeth clashes with one of six tapes, and each tape with one of six sliders, and each
// slider with one of six finishes, which leaves 750 zippers that don't condense well.
fn with_long_table() -> TestClient {
  mia = with_numbered_choices(6)
  for at in 1..Part.all.size {
    for n in 0..6 {
      add_clash(mia, numbered(Part.all[at - 1], n), numbered(Part.all[at], n))
    }
  }

  publish_draft(mia)
  mia
}

fn numbered(part: Part, n: Int) -> Code { Code.of("P{Int(part)}N{n}") else never }

test "a printout has every row of a table that's too long for one page" {
  set_time_limit(2m)
  play(() => {
    tab = with_long_table().open_tab("/table")
    expect tab.has_text(css("hgroup"), "750 zippers in 30 rows")
    tab.set_printing(true)
    counts = tab.texts(css("tbody td:last-child")).filter_map(text => text.to_int())
    expect counts.size == 30 and counts.sum() == 750
  })
}
