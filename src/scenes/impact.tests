import test_tabs { css }
import server/scenarios { becomes_true }
import ../../share/clashes { Pair }
import ../account { joined }
import ../demand
import ../draft
import ../main { play }
import ../publishing
import ../testing/setups { with_sample_edition, with_small_edition, with_two_blacks }
import ../testing/steps {
  add_clash, add_ready, announce, change_details, delete_choices, publish_draft, save_zippers,
}

with scenarios, test_tabs

test "the preview says what causes each loss" {
  play(() => {
    mia = with_small_edition()
    add_clash(mia, "M", "R", "It snags.")
    mia.send(Server.draft.set_ready("B", false))
    tab = mia.open_tab("/draft/review")

    // One of the seven is lost for both reasons.
    expect tab.texts(css(".change h2")) == ["7 zippers lost"]
    expect tab.texts(css(".causes strong"))
      == ["Brass is set to Drafting", "Metal and Ring pull clash"]
    expect tab.texts(css(".causes small")) == ["It snags."]
    expect tab.texts(css(".causes .number")) == ["6 zippers", "2 zippers"]
  })
}

test "a tape and a finish that have the same name are separate causes" {
  play(() => {
    mia = with_two_blacks()
    add_clash(mia, "BT", "R", "It frays.")
    add_clash(mia, "BF", "R", "It chips.")
    mia.send(Server.draft.set_ready("BT", false))
    mia.send(Server.draft.set_ready("BF", false))
    tab = mia.open_tab("/draft/review")

    // Of the 30 zippers, 12 have the tape, 10 have the finish, and 4 have both.
    expect tab.texts(css(".change h2")) == ["18 zippers lost"]
    expect tab.texts(css(".causes .number"))
      == ["12 zippers", "10 zippers", "6 zippers", "5 zippers"]
    expect tab.texts(css(".causes strong")) == [
      "Black (tape) is set to Drafting",
      "Black (finish) is set to Drafting",
      "Black (tape) and Ring pull clash",
      "Ring pull and Black (finish) clash",
    ]
  })
}

test "two clashes whose names read alike are separate causes" {
  play(() => {
    mia = with_small_edition()
    add_ready(mia, "BK", "Black", :black)
    add_ready(mia, "BW", "Black and White", :gray)
    add_ready(mia, "GO", "Gold", :gold)
    add_ready(mia, "WG", "White and Gold", :gold)
    publish_draft(mia)
    add_clash(mia, "BK", "WG")
    add_clash(mia, "BW", "GO")
    tab = mia.open_tab("/draft/review")
    expect tab.texts(css(".causes .number")) == ["4 zippers", "4 zippers"]
  })
}

test "staff see how many have saved each zipper, and what publishing would do to it" {
  play(() => {
    (mia, bo, cy) = (with_small_edition(), joined("bo"), joined("cy"))
    save_zippers(bo, ["C-P-A-N", "C-P-A-B", "M-W-A-N", "M-W-A-B", "C-W-R-B"])
    save_zippers(cy, ["C-W-R-B"])
    mia.send(Server.draft.set_clash(Pair("M", "W"), false, "The teeth pierce the film."))
    mia.send(Server.draft.set_ready("B", false))

    tab = mia.open_tab("/draft/review")
    tab.click("2 zippers that buyers have saved")
    expect tab.texts(css("tbody strong")) == ["C-W-R-B", "C-P-A-B", "M-W-A-N", "M-W-A-B", "C-P-A-N"]
    expect tab.texts(css("tbody .muted"))[0] == "Coil, Waterproof, Ring pull, Brass"
    expect tab.texts(css("tbody td:nth-child(2)")) == ["2", "1", "1", "1", "1"]
    expect tab.texts(css("tbody .badge"))
      == ["Would be lost", "Would be lost", "Would be gained", "Still unavailable", "Still offered"]
    expect tab.texts(css("tbody td:last-child"))[0] == "Brass is set to Drafting."
    expect bo.send(Server.demand.wanted()) fails e and e.kind is :forbidden
  })
}

test "staff see an upcoming, cancelled or dropped choice by the name that its buyer does" {
  play(() => {
    (mia, bo) = (with_sample_edition(), joined("bo"))
    mia.send(Server.draft.set_ready("HV", true))
    announce(mia)
    save_zippers(bo, ["C5-HV-AL-NI", "C5-WP-AL-NI"])
    names: List<Text> = [
      "Coil #5, High-visibility, Auto-lock, Nickel",
      "Coil #5, Waterproof, Auto-lock, Nickel",
    ]
    tab = mia.open_tab("/draft/demand")
    expect tab.texts(css("tbody .muted")) == names

    mia.send(Server.publishing.cancel(2))
    delete_choices(mia, ["HV", "WP"])
    publish_draft(mia)
    change_details(mia, "C5", details => { details.name = "Nylon" })
    announce(mia)
    tab.reload()
    expect tab.texts(css("tbody .muted")) == names
  })
}

test "the totals above the draft follow each cross" {
  play(() => {
    tab = with_small_edition().open_tab("/draft/clashes")
    expect tab.texts(css(".totals > *")) == ["12 zippers in 2 rows"]
    expect tab.texts(css(".steps .badge")) == ["8", "1"]
    tab.click("Metal and Brass clash")
    tab.click("Coil and Brass clash")
    tab.click("Metal and Waterproof clash")
    tab.click("Allow")
    expect becomes_true(5s, () => {
      tab.texts(css(".totals > *")) == ["8 zippers in 1 row", "2 gained", "6 lost"]
    })
  })
}

test "staff are told all that's in the way of a saved zipper, with each clash's reason" {
  play(() => {
    mia = with_sample_edition()
    save_zippers(joined("bo"), ["M5-WP-AL-AB", "C5-NV-AL-NI"])
    delete_choices(mia, ["NV"])
    expect mia.open_tab("/draft/demand").texts(css("tbody :is(strong, .badge, td:last-child)")) == [
      "C5-NV-AL-NI",
      "Would be lost",
      "The tape NV has been deleted.",
      "M5-WP-AL-AB",
      "Still unavailable",
      "Metal #5 and Waterproof clash. Crimping the teeth pierces the film. Waterproof and Antique brass clash. It failed the salt spray test.",
    ]
  })
}
