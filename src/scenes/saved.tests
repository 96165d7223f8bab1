import test_tabs { css, open_tab }
import server/scenarios { becomes_true }
import ../account { joined, sign_in_by_form }
import ../draft { add_clash }
import ../main { play }
import ../publishing { publish_draft, with_sample_edition, with_small_edition }
import ../shortlist { buyer_of_a_parka, save_zippers }

with scenarios, test_tabs

test "a visitor signs in without losing their picks, then saves, labels and removes the zipper" {
  play(() => {
    _ = (with_small_edition(), joined("bo"))
    tab = open_tab("/?teeth=C&tape=W&slider=A&finish=N")
    tab.click("Sign in to save it")
    sign_in_by_form(tab, "bo", "a-password")
    tab.click("Save to my list")
    tab.click("On your list")
    expect tab.texts(css("article h2, article .badge")) == ["C-W-A-N", "Available"]
    expect tab.texts(css("article .named")) == ["Coil C", "Waterproof W", "Auto-lock A", "Nickel N"]

    tab.click("Label C-W-A-N")
    tab.type("What's it for?", "Rain shell")
    tab.click("Save")
    expect tab.texts(css("article .label")) == ["Rain shell"]
    tab.click("Remove C-W-A-N")
    tab.click(css("dialog button", text: "Remove"))
    expect tab.count(css("article")) == 0 and tab.is_visible("Find a zipper")
  })
}

test "removing a zipper asks first, by its order code and label" {
  play(() => {
    _ = with_sample_edition()
    bo = buyer_of_a_parka()
    tab = bo.open_tab("/saved")
    tab.click("Remove C5-WP-AL-NI")
    expect tab.is_visible("Remove C5-WP-AL-NI, “Parka”?")
    tab.click("Cancel")
    expect bo.send(Server.shortlist.mine()).map(it => it.label) == ["Parka"]
    expect tab.texts(css("article h2, article .label")) == ["C5-WP-AL-NI", "Parka"]

    tab.click("Remove C5-WP-AL-NI")
    tab.click(css("dialog button", text: "Remove"))
    expect tab.count(css("article")) == 0 and bo.send(Server.shortlist.mine()).is_empty()

    save_zippers(bo, ["C5-BK-AL-NI"])
    tab.reload()
    tab.click("Remove C5-BK-AL-NI")
    expect tab.is_visible("Remove C5-BK-AL-NI?")
  })
}

test "a buyer is told when a saved zipper is withdrawn, and is shown the closest" {
  play(() => {
    (mia, bo) = (with_small_edition(), joined("bo"))
    save_zippers(bo, ["M-P-A-B", "C-P-A-B"])
    tab = bo.open_tab("/?teeth=M&tape=W&slider=A&finish=N")
    tab.click("Save it as a wish")
    add_clash(mia, "M", "B")
    publish_draft(mia)
    expect becomes_true(15s, () => tab.texts(css("nav .badge")) == ["1 withdrawn"])

    tab.visit("/saved")
    expect tab.is_visible("1 zipper that you saved has been withdrawn.")
    expect tab.texts(css("article h2, article .badge"))
      == ["M-P-A-B", "Withdrawn", "M-W-A-N", "Not offered", "C-P-A-B", "Available"]
    tab.click(css("[aria-label='M-P-A-B'] a"))
    expect tab.texts(css(".way .named")) == ["Nickel N", "Coil C"]
  })
}
