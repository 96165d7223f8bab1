import test_tabs { css, open_blank_tab }
import server/scenarios { TestClient, anonymous, becomes_true }
import ../account { joined }
import ../editions
import ../main { play }
import ../publishing
import ../testing/setups { with_small_edition, with_waterproof_going }
import ../testing/steps { add_clash, add_ready, announce, publish_draft, rows_shown, wait_until }

with scenarios, test_tabs

// The second edition loses metal teeth in brass, and gains a tape that only takes coil.
fn with_two_editions() -> TestClient {
  mia = with_small_edition()
  add_clash(mia, "M", "B")
  add_ready(mia, "X", "Reflective", :orange)
  add_clash(mia, "M", "X")
  publish_draft(mia, "Now with reflective tape.")
  mia
}

test "a visitor reads what each edition gained and lost" {
  play(() => {
    _ = with_two_editions()
    tab = anonymous().open_tab("/editions")
    expect tab.texts(css("li a, li .badge"))
      == ["Edition 2", "In force", "4 gained", "2 lost", "Edition 1", "Replaced", "12 gained"]
    expect tab.texts(css("li small")).map(line => Text(line.cut(' ').0)) == ["14", "12"]

    tab.click("Edition 2")
    expect tab.is_visible("Now with reflective tape.")
    expect rows_shown(tab, "Lost") == ["M / P / A R / B"]
    expect rows_shown(tab, "Gained") == ["C / X / A R / N B"]
    expect tab.texts(css("[aria-label=New]")) == ["Reflective X"]
  })
}

test "an old edition's table is as it was, and says that it has been replaced" {
  play(() => {
    _ = with_two_editions()
    tab = anonymous().open_tab("/editions/1/table")
    expect rows_shown(tab, "Ordering table") == ["C / P W / A R / N B", "M / P / A R / N B"]
    expect tab.is_visible("This edition has been replaced. Please order from edition 2.")
    tab.visit("/editions/2/table")
    expect not tab.screen().contains("replaced")
    tab.visit("/editions/3")
    expect tab.is_visible("There's no edition 3.")
  })
}

test "only staff see who published an edition" {
  play(() => {
    mia = with_small_edition()
    expect mia.open_tab("/editions").has_text(css("li small"), "by mia")
    expect anonymous().send(Server.editions.history())[0].publisher is none
    expect joined("bo").send(Server.editions.history())[0].publisher is none
  })
}

test "the table in force points to the upcoming one, whose printout says when it starts" {
  set_time_limit(2m)
  play(() => {
    announce(with_waterproof_going().mia)
    tab = anonymous().open_tab("/table")
    expect tab.has_text(css("hgroup"), "Edition 1") and tab.has_text(css("hgroup"), "181 zippers")
    expect tab.is_visible("Edition 2 is upcoming, and replaces this one on 1 April 2027 (UTC).")
    tab.click("Edition 2")
    expect tab.texts(css(".change h2")) == ["21 zippers lost", "32 zippers gained"]
    tab.click("See its whole table")
    tab.set_printing(true)
    expect tab.has_text(css("hgroup"), "192 zippers")
    expect tab.is_visible("Upcoming from 1 April 2027 (UTC)")
    expect tab.is_visible("This edition isn't in force yet. Please order from edition 1.")
  })
}

test "every page of an edition gives its status and start date, in UTC, on screen and in print" {
  set_time_limit(2m)
  (zone, is_printing) = each(("America/Los_Angeles", false), ("Pacific/Kiritimati", true))
  play(() => {
    mia = with_waterproof_going().mia
    announce(mia)
    announce(mia, "2027-05-01")
    mia.send(Server.publishing.cancel(3))
    wait_until("2027-03-02T23:30:00Z")
    publish_draft(mia)
    add_clash(mia, "RD", "GM")
    announce(mia, "2027-06-01")

    statuses: List<Text> = [
      "Replaced started on 1 March 2027 (UTC)",
      "Cancelled was to start on 1 April 2027 (UTC)",
      "Cancelled was to start on 1 May 2027 (UTC)",
      "In force from 2 March 2027 (UTC)",
      "Upcoming from 1 June 2027 (UTC)",
    ]

    tab = open_blank_tab()
    tab.set_time_zone(zone)
    tab.visit("/editions")
    tab.set_printing(is_printing)
    expect tab.texts(css(".edition-status")).reversed() == statuses
    for at, status in statuses {
      for page in ["", "/table"] {
        tab.visit("/editions/{at + 1}{page}")
        expect tab.is_visible(status)
      }

      expect tab.screen().contains("We can make") == status.starts_with("In force")
    }

    tab.visit("/editions/4")
    expect tab.is_visible("Published 2 March 2027, 23:30 UTC · compared with edition 1")
  })
}

test "a table that's open at midnight turns to the edition that starts then" {
  play(() => {
    announce(with_waterproof_going().mia, "2027-03-02")
    wait_until("2027-03-01T23:59:00Z")
    tab = anonymous().open_tab("/table")
    expect tab.is_visible("In force from 1 March 2027 (UTC)")
    expect becomes_true(75s, () => tab.is_visible("In force from 2 March 2027 (UTC)"))
    expect tab.has_text(css("hgroup"), "192 zippers") and tab.count(css(".signpost")) == 0
  })
}

test "no page of the table or its editions prints a button, even for a manager" {
  set_time_limit(2m)
  play(() => {
    mia = with_waterproof_going().mia
    announce(mia)
    tab = mia.open_tab("/")
    for page in ["/table", "/editions", "/editions/1", "/editions/2", "/editions/2/table"] {
      tab.set_printing(false)
      tab.visit(page)
      buttons = css("main :is(button, .button)")
      expect tab.is_visible(buttons)
      tab.set_printing(true)
      expect not tab.is_visible(buttons)
    }
  })
}

test "a cancelled edition's printout says so, and doesn't invite an order" {
  set_time_limit(2m)
  play(() => {
    mia = with_waterproof_going().mia
    announce(mia)
    mia.send(Server.publishing.cancel(2))
    tab = anonymous().open_tab("/editions/2/table")
    tab.set_printing(true)
    expect tab.has_text(css("hgroup"), "192 zippers in 4 rows")
    counts = tab.texts(css("tbody td:last-child")).filter_map(text => text.to_int())
    expect counts.size == 4 and counts.sum() == 192
    expect tab.is_visible(
      "This edition was cancelled before it came into force. Please order from edition 1."
    )
    expect tab.texts(css(".how-to")) is [instructions]
      and instructions.ends_with("An order code joins the four codes, as in C5-BK-AL-AB.")
  })
}
