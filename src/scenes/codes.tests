// A code that has been published belongs to its choice for good.
import tasks
import test_tabs { css }
import server/scenarios { TestClient, kill, start }
import ../../share/catalog { combination_count }
import ../../share/choices { Code, Details, Look }
import ../draft
import ../main { play }
import ../publishing
import ../shortlist
import ../testing/setups { buyer_of_a_parka, staff_member, with_sample_edition, with_small_edition }
import ../testing/steps {
  add_clash, add_ready, change_details, codes_in_draft, delete_choices, delete_every_choice,
  edition_in_force, listed_choice, publish_draft,
}

with scenarios, test_tabs

fn expect_kept_for_waterproof(staff: TestClient, look: Look) {
  expect staff.send(Server.draft.add_choice(look.part, look, "WP", "White", "")) fails e
    and e.message
      == "WP is still the code for Waterproof, a deleted choice of tape. That can be restored, but no other choice can have its code."
}

fn deleted_codes(staff: TestClient) -> Text {
  staff.send(Server.draft.deleted_choices()).map(choice => choice.code).join(" ")
}

test "a deleted choice's code can't go to another, so a withdrawn zipper stays withdrawn" {
  play(() => {
    mia = with_sample_edition()
    bo = buyer_of_a_parka()
    delete_choices(mia, ["WP"])
    expect_kept_for_waterproof(mia, :white)
    publish_draft(mia)
    expect combination_count(edition_in_force().catalog.rows) == 160

    kill()
    start([])
    expect_kept_for_waterproof(mia, :white)
    expect_kept_for_waterproof(mia, :silver)
    tab = bo.open_tab("/saved")
    expect tab.texts(css("article h2, article .badge")) == ["C5-WP-AL-NI", "Withdrawn"]
    expect tab.texts(css("article .named"))[1] == "Waterproof WP"
  })
}

test "a code that was never published is freed, but the sample can't take back the others" {
  play(() => {
    mia = with_sample_edition()
    delete_choices(mia, ["HV"])
    expect deleted_codes(mia) == ""
    mia.send(Server.draft.add_choice(:finish, :gold, "HV", "Heavy gold", ""))

    delete_every_choice(mia)
    expect mia.send(Server.draft.load_sample()) fails e
      and e.message == "The sample's code C5 has been published, so the sample wasn't loaded."
    expect codes_in_draft(mia) == ""
    expect deleted_codes(mia) == "C5 H3 M5 V5 BK CT NV RD WP AL RG TD TW AB EN GM NI"
  })
}

fn zippers_gained_and_lost(staff: TestClient) -> (Int, Int, Int) {
  totals = staff.send(Server.publishing.totals())
  (totals.zippers, totals.gained, totals.lost)
}

test "a restored choice offers nothing until it's marked ready and published" {
  play(() => {
    (mia, sam) = (with_sample_edition(), staff_member())
    bo = buyer_of_a_parka()
    delete_choices(mia, ["WP"])
    publish_draft(mia)
    expect bo.send(Server.draft.deleted_choices()) fails e and e.kind is :forbidden
    expect bo.send(Server.draft.restore_choice("WP")) fails e and e.kind is :forbidden
    sam.send(Server.draft.restore_choice("WP"))

    tapes = sam.send(Server.draft.overview()).choices.filter(it => it.entry.choice.part is :tape)
    expect tapes.map(it => it.entry.choice.code).join(" ") == "BK NV RD CT HV WP"
    expect not tapes[5].entry.is_ready and tapes[5].clash_count == 0
    expect tapes[5].entry.choice.details
      == Details { name: "Waterproof", description: "Laminated with a matte film", look: :teal }
    expect zippers_gained_and_lost(sam) == (160, 0, 0)

    sam.send(Server.draft.set_ready("WP", true))
    expect zippers_gained_and_lost(sam) == (204, 44, 0)
    clashing: List<Code> = ["M5", "H3", "AB"]
    for code in clashing { add_clash(sam, "WP", code) }
    expect zippers_gained_and_lost(sam) == (181, 21, 0)
    expect bo.send(Server.shortlist.mine())[0].standing is :withdrawn
    publish_draft(mia)
    expect bo.open_tab("/saved").texts(css("article .badge")) == ["Available"]
  })
}

test "a choice isn't restored while its name is taken, or its part is full" {
  play(() => {
    mia = with_sample_edition()
    restoring = Server.draft.restore_choice("WP")
    delete_choices(mia, ["WP"])
    mia.send(Server.draft.add_choice(:tape, :teal, "W2", "Waterproof", ""))
    expect mia.send(restoring) fails e
      and e.message == "Waterproof (WP) can't be restored. W2 already has that name."

    change_details(mia, "W2", details => { details.name = "Showerproof" })
    more: List<Code> = ["T1", "T2", "T3", "T4", "T5", "T6"]
    for code in more {
      mia.send(Server.draft.add_choice(:tape, :red, code, code, ""))
    }

    expect mia.send(restoring) fails e
      and e.message
        == "Waterproof (WP) can't be restored. A part can have up to 12 choices. Delete one first."

    delete_choices(mia, ["W2"])
    mia.send(restoring)
    expect codes_in_draft(mia).ends_with("T6 WP")
  })
}

test "a choice comes back as it was in the last edition that had it" {
  play(() => {
    mia = with_sample_edition()
    change_details(mia, "WP", details => { details.name = "Stormproof" })
    publish_draft(mia)
    change_details(mia, "WP", details => { details.name = "Never published" })
    delete_choices(mia, ["WP", "HV"])
    publish_draft(mia)
    mia.send(Server.draft.restore_choice("WP"))
    expect listed_choice(mia, "WP").entry.choice.details.name == "Stormproof"
    expect mia.send(Server.draft.restore_choice("HV")) fails e and e.kind is :not_found
  })
}

test "of several who restore a choice or ask for its code at once, one restores it" {
  play(() => {
    mia = with_sample_edition()
    delete_choices(mia, ["WP"])
    simulate(only: [], () => {
      replies = tasks.map_index(3, i => {
        if i > 0 { return mia.post_call(Server.draft.restore_choice("WP")) }
        mia.post_call(Server.draft.add_choice(:tape, :white, "WP", "White polyester", ""))
      })

      expect replies[0].contains("the code for Waterproof")
      expect replies.count(reply => reply.status() == 200) == 1
      expect replies.count(reply => reply.contains("can't be restored")) == 1
    })
  })
}

test "the sample still loads if only other codes have been published, and those are all listed" {
  play(() => {
    mia = with_small_edition()
    add_ready(mia, "CC", "Chunky coil", :coil)
    publish_draft(mia)
    delete_every_choice(mia)
    mia.send(Server.draft.load_sample())
    expect deleted_codes(mia) == "C CC M P W A R B N"
  })
}

test "staff are sent from a refused code to the deleted choices, and restore one there" {
  play(() => {
    _ = with_sample_edition()
    sam = staff_member()
    expect not sam.open_tab("/draft").is_visible("Deleted choices")
    delete_choices(sam, ["WP", "HV", "M5"])
    tab = sam.open_tab("/draft")
    tab.click("Add tape")
    tab.type("Name", "Waterproof")
    tab.type("Code", "WP")
    tab.click("Add choice")
    expect tab.has_text(css("dialog"), "WP is still the code for Waterproof")
    tab.type("Code", "W2")
    tab.click("Add choice")

    expect tab.texts(css("[aria-label='Deleted choices'] strong")) == ["Metal #5", "Waterproof"]
    expect tab.is_visible("Tape · Laminated with a matte film")
    expect tab.has_text(css("[aria-label='Deleted choices']"), "its clashes must be entered again")
    tab.click("Restore Waterproof (WP)")
    expect tab.is_visible("Waterproof (WP) can't be restored. W2 already has that name.")

    delete_choices(sam, ["W2"])
    tab.click("Restore Waterproof (WP)")
    expect tab.is_visible("Waterproof (WP) is back as Drafting. Its clashes must be entered again.")
    expect tab.texts(css("[aria-label=Tape] code")) == ["BK", "NV", "RD", "CT", "WP"]
    expect not tab.is_checked("Waterproof is ready")
    expect tab.texts(css("[aria-label='Deleted choices'] code")) == ["M5"]
  })
}
