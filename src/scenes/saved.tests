import test_tabs { BrowserTab, css, open_tab }
import server/scenarios { becomes_true, kill, start, wait }
import ../account { joined, sign_in_by_form, signed_in }
import ../draft
import ../main { play }
import ../publishing
import ../shortlist
import ../testing/setups {
  buyer_of_a_parka, Cast, with_sample_edition, with_small_edition, with_waterproof_going,
}
import ../testing/steps {
  add_clash, announce, change_details, delete_choices, previewed, publish_draft, save_zippers,
  wait_until,
}

with scenarios, test_tabs

test "a visitor signs in without losing their picks, then saves, labels and removes the zipper" {
  play(() => {
    _ = (with_small_edition(), joined("bo"))
    tab = open_tab("/?teeth=C&tape=W&slider=A&finish=N")
    tab.click("Sign in to save it")
    sign_in_by_form(tab, "bo", "a-password")
    tab.click("Save to my list")
    tab.click("On your list")
    expect tab.texts(css("article h2, article .badge")) == ["C-W-A-N", "Available"]
    expect tab.texts(css("article .named")) == ["Coil C", "Waterproof W", "Auto-lock A", "Nickel N"]

    tab.click("Label C-W-A-N")
    tab.type("What's it for?", "Rain shell")
    tab.click("Save")
    expect tab.texts(css("article .label")) == ["Rain shell"]
    tab.click("Remove C-W-A-N")
    tab.click(css("dialog button", text: "Remove"))
    expect tab.count(css("article")) == 0 and tab.is_visible("Find a zipper")
  })
}

test "removing a zipper asks first, by its order code and label" {
  play(() => {
    _ = with_sample_edition()
    bo = buyer_of_a_parka()
    tab = bo.open_tab("/saved")
    tab.click("Remove C5-WP-AL-NI")
    expect tab.is_visible("Remove C5-WP-AL-NI, “Parka”?")
    tab.click("Cancel")
    expect bo.send(Server.shortlist.mine()).map(it => it.label) == ["Parka"]
    expect tab.texts(css("article h2, article .label")) == ["C5-WP-AL-NI", "Parka"]

    tab.click("Remove C5-WP-AL-NI")
    tab.click(css("dialog button", text: "Remove"))
    expect tab.count(css("article")) == 0 and bo.send(Server.shortlist.mine()).is_empty()

    save_zippers(bo, ["C5-BK-AL-NI"])
    tab.reload()
    tab.click("Remove C5-BK-AL-NI")
    expect tab.is_visible("Remove C5-BK-AL-NI?")
  })
}

test "a buyer is told when a saved zipper is withdrawn, and is shown the closest" {
  play(() => {
    (mia, bo) = (with_small_edition(), joined("bo"))
    save_zippers(bo, ["M-P-A-B", "C-P-A-B"])
    tab = bo.open_tab("/?teeth=M&tape=W&slider=A&finish=N")
    tab.click("Save it as a wish")
    add_clash(mia, "M", "B")
    publish_draft(mia)
    expect becomes_true(15s, () => tab.texts(css("nav .badge")) == ["1 withdrawn"])

    tab.visit("/saved")
    expect tab.is_visible("1 zipper that you saved has been withdrawn.")
    expect tab.texts(css("article h2, article .badge"))
      == ["M-P-A-B", "Withdrawn", "M-W-A-N", "Not offered", "C-P-A-B", "Available"]
    tab.click(css("[aria-label='M-P-A-B'] a"))
    expect tab.texts(css(".way .named")) == ["Nickel N", "Coil C"]
  })
}

fn card(tab: BrowserTab, order_code: Str) -> Text {
  tab.texts(css("[aria-label='{order_code}'] :is(.badge, .notice)")).join(" | ")
}

// Signs them in afresh, since a month may have passed.
fn list_of(name: Str) -> BrowserTab { signed_in(name).open_tab("/saved") }

test "saved zippers show both kinds of date, until the edition starts" {
  play(() => {
    Cast { mia, cy, .. } = with_waterproof_going()
    announce(mia)
    save_zippers(cy, ["C5-HV-AL-NI"])
    expect save_zippers(cy, ["M5-HV-AL-NI"]) fails e and e.kind is :invalid

    wait_until("2027-03-31T23:59:00Z")
    (bo_tab, cy_tab) = (list_of("bo"), list_of("cy"))
    expect card(bo_tab, "C5-WP-AL-NI") == "Available | Last order date: 31 March 2027 (UTC)"
    expect card(bo_tab, "C5-BK-AL-NI") == "Available"
    expect card(cy_tab, "C5-HV-AL-NI") == "Not offered | Available from 1 April 2027 (UTC)"

    kill()
    wait(2m)
    start([])
    expect card(list_of("bo"), "C5-WP-AL-NI") == "Withdrawn"
    expect card(list_of("cy"), "C5-HV-AL-NI") == "Now available"
  })
}

test "zippers with a last order date come straight after the withdrawn ones" {
  play(() => {
    (mia, bo) = (with_sample_edition(), joined("bo"))
    save_zippers(bo, ["C5-WP-AL-NI", "C5-BK-AL-NI"])
    delete_choices(mia, ["WP"])
    mia.send(Server.draft.set_ready("HV", true))
    announce(mia)
    save_zippers(bo, ["C5-HV-AL-NI"])
    expect list_of("bo").texts(css("article h2")) == ["C5-WP-AL-NI", "C5-HV-AL-NI", "C5-BK-AL-NI"]

    // Waterproof goes at once, and then black gets a date.
    save_zippers(bo, ["V5-BK-AL-NI", "C5-NV-AL-NI"])
    _ = mia.send(Server.publishing.publish(previewed(mia), "", none, true))
    delete_choices(mia, ["BK"])
    announce(mia)
    expect list_of("bo").texts(css("article h2"))
      == ["C5-WP-AL-NI", "V5-BK-AL-NI", "C5-BK-AL-NI", "C5-NV-AL-NI", "C5-HV-AL-NI"]
  })
}

test "a cancelled edition leaves no dates, and never offered anything" {
  play(() => {
    Cast { mia, cy, .. } = with_waterproof_going()
    announce(mia)
    save_zippers(cy, ["C5-HV-AL-NI"])
    mia.send(Server.publishing.cancel(2))
    expect save_zippers(cy, ["V5-HV-AL-NI"]) fails e and e.kind is :invalid

    wait_until("2027-04-02T09:00:00Z")
    expect card(list_of("bo"), "C5-WP-AL-NI") == "Available"
    tab = list_of("cy")
    expect card(tab, "C5-HV-AL-NI") == "Not offered" and tab.is_visible("High-visibility HV")

    later = signed_in("mia")
    later.send(Server.draft.set_ready("HV", false))
    publish_draft(later)
    expect card(list_of("cy"), "C5-HV-AL-NI") == "Not offered"
  })
}

test "a choice is named as it was last in force, or else as it was last published" {
  play(() => {
    Cast { mia, cy, .. } = with_waterproof_going()
    announce(mia)
    save_zippers(cy, ["C5-HV-AL-NI"])
    change_details(mia, "C5", details => { details.name = "Nylon" })
    change_details(mia, "HV", details => { details.name = "Reflective" })
    announce(mia)
    if each(false, true) { mia.send(Server.publishing.cancel(3)) }
    expect cy.open_tab("/saved").texts(css("[aria-label='C5-HV-AL-NI'] .named"))
      == ["Coil #5 C5", "Reflective HV", "Auto-lock AL", "Nickel NI"]
  })
}

test "a label of 61 characters is refused in its dialog, and one of 60 is saved" {
  play(() => {
    _ = with_sample_edition()
    bo = buyer_of_a_parka()
    tab = bo.open_tab("/saved")
    tab.click("Label C5-WP-AL-NI")
    tab.type("What's it for?", "x".repeat(61))
    tab.click("Save")
    expect tab.has_text(css("dialog"), "Keep the label to 60 characters.")
    expect bo.send(Server.shortlist.mine())[0].label == "Parka"

    longest = "x".repeat(60)
    tab.type("What's it for?", longest)
    tab.click("Save")
    expect tab.count(css("dialog")) == 0 and tab.texts(css("article .label")) == [longest]
    expect bo.send(Server.shortlist.mine())[0].label == longest
  })
}
