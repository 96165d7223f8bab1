import calls { Edit }
import test_tabs { css }
import server/scenarios { anonymous, wait }
import ../../share/choices { Details }
import ../../share/clashes { Pair }
import ../draft
import ../editions { Status }
import ../main { play }
import ../testing/setups {
  enter_small_range, manager, staff_member, with_small_edition, with_waterproof_going,
}
import ../testing/steps { add_clash, add_ready, announce, edition_in_force, rows_shown, wait_until }

with scenarios, test_tabs

const start_date = "Start date (UTC), or blank for at once"

test "a manager previews the first edition and publishes it" {
  play(() => {
    mia = manager()
    enter_small_range(mia)
    tab = mia.open_tab("/draft/review")
    expect tab.texts(css(".stats dd")) == ["12", "2", "12", "0"]
    expect rows_shown(tab, "Proposed table") == ["C / P W / A R / N B", "M / P / A R / N B"]
    expect not tab.is_visible(start_date)
    tab.type("Note for buyers", "Our first table.")
    tab.click("Publish edition 1")
    tab.click("Publish")
    expect tab.address() == "/table"
      and mia.send(Server.editions.numbered(1)).note == "Our first table."
    tab.visit("/draft/review")
    expect tab.is_visible("The published table is up to date with the draft.")
  })
}

test "the preview shows what's gained, lost, edited and left out" {
  play(() => {
    mia = with_small_edition()
    mia.send(Server.draft.set_clash(Pair("M", "W"), false, "The teeth pierce the film."))
    mia.send(Server.draft.set_ready("B", false))
    add_ready(mia, "G", "Gunmetal", :gunmetal)
    add_clash(mia, "G", "A")
    add_clash(mia, "G", "R")
    coil = Details { name: "Coil", look: :coil }
    _ = mia.send(Server.draft.edit_choice("C", Edit.of(coil, Details { ..coil, name: "Nylon" })))

    tab = staff_member().open_tab("/draft/review")
    expect tab.texts(css(".stats dd")) == ["8", "1", "2", "6"]
    expect tab.texts(css(".change h2")) == ["6 zippers lost", "2 zippers gained"]
    expect rows_shown(tab, "Gained") == ["M / W / A R / N"]
    expect rows_shown(tab, "Lost") == ["C / P W / A R / B", "M / P / A R / B"]
    expect tab.texts(css(".choice-lists dt"))
      == ["Dropped", "Edited", "Still being drafted", "Ready, but in no zipper"]
    expect tab.texts(css(".choice-lists .named"))
      == ["Brass B", "Coil C", "Nylon C", "Brass B", "Gunmetal G"]
    expect tab.is_visible("When this looks right, ask a manager to publish it.")
    expect not tab.is_visible("Publish edition 2")
  })
}

test "a change that comes while the manager is confirming stops the publication" {
  play(() => {
    (mia, sam) = (with_small_edition(), staff_member())
    add_clash(sam, "M", "B")
    tab = mia.open_tab("/draft/review")
    tab.click("Publish edition 2")
    expect tab.has_text(css("dialog"), "gain 0 zippers and lose 2 zippers")
    add_clash(sam, "C", "B")
    wait(each(0s, 10s))
    tab.click("Publish")
    expect tab.has_text(css("body"), "changed since")
    expect edition_in_force().number == 1

    expect tab.texts(css(".change h2")) == ["6 zippers lost"]
    tab.click("Publish edition 2")
    tab.click("Publish")
    expect edition_in_force().number == 2
  })
}

fn statuses() -> List<Status> {
  anonymous().send(Server.editions.history()).reversed().map(listed => listed.status)
}

test "a manager gives a start date, and is told if it's out of range" {
  play(() => {
    tab = with_waterproof_going().mia.open_tab("/draft/review")
    expect tab.texts(css(".stats dd")) is ["192", _, "32", "21"]
    tab.type(start_date, "2027-03-01")
    tab.click("Publish edition 2")
    tab.click("Publish")
    expect tab.is_visible("Choose a start date from 2 March 2027 to 29 February 2028 (UTC).")

    tab.type(start_date, "2027-04-01")
    tab.click("Publish edition 2")
    expect tab.has_text(
      css("dialog"),
      "gain 32 zippers and lose 21 zippers, on 1 April 2027 (UTC).",
    )
    tab.click("Publish")
    expect tab.is_visible("Upcoming from 1 April 2027 (UTC)")
    expect statuses() == [:in_force, :upcoming]
  })
}

test "the preview says what would be cancelled and cut short, and asks about just that" {
  (day, is_sooner) =
    each(("", true), ("2027-03-31", true), ("2027-04-01", false), ("2027-05-01", false))
  play(() => {
    mia = with_waterproof_going().mia
    announce(mia)
    wait_until("2027-03-10T09:00:00Z")
    add_clash(mia, "RD", "GM")
    tab = mia.open_tab("/draft/review")
    expect tab.texts(css(".stats dd")) is ["180", _, "32", "33"]
    expect tab.texts(css(".upcoming p")) == [
      "Edition 2 is upcoming, from 1 April 2027 (UTC). Publishing another would cancel it. Starting before that day would cut short 21 last order dates.",
    ]

    tab.type(start_date, day)
    tab.click("Publish edition 3")
    expect tab.has_text(css("dialog"), "Edition 2 will be cancelled.")
    expect tab.has_text(css("dialog"), "cuts short 21 last order dates") == is_sooner
    tab.click(if is_sooner { "Cut them short and publish" } else { "Publish" })
    expect statuses()
      == if day == "" {
        [:replaced, :cancelled, :in_force]
      } else {
        [:in_force, :cancelled, :upcoming]
      }
  })
}

test "an announcement that comes while the manager is confirming isn't cut short" {
  play(() => {
    mia = with_waterproof_going().mia
    tab = mia.open_tab("/draft/review")
    tab.click("Publish edition 2")
    announce(mia)
    wait(each(0s, 10s))
    tab.click("Publish")
    expect statuses() == [:in_force, :upcoming]
  })
}

test "only a manager is offered cancelling, which asks first" {
  address = each("/draft/review", "/editions")
  play(() => {
    mia = with_waterproof_going().mia
    announce(mia)
    expect not staff_member().open_tab(address).is_visible("Cancel edition 2")
    tab = mia.open_tab(address)
    tab.click("Cancel edition 2")
    tab.click("Keep it")
    expect statuses() == [:in_force, :upcoming]
    tab.click("Cancel edition 2")
    tab.click("Yes, cancel it")
    expect statuses() == [:in_force, :cancelled] and not tab.is_visible("Cancel edition 2")
    expect tab.is_visible("Edition 2 is cancelled.")
  })
}

test "a manager who was asked about one edition doesn't cancel the next" {
  play(() => {
    mia = with_waterproof_going().mia
    announce(mia)
    tab = mia.open_tab("/draft/review")
    tab.click("Cancel edition 2")
    announce(mia, "2027-05-01")
    wait(10s)
    tab.click("Yes, cancel it")
    expect statuses() == [:in_force, :cancelled, :upcoming]
  })
}
