// A code that has been published belongs to its choice for good.
import test_tabs { css }
import server/scenarios { TestClient, kill, start }
import ../../share/catalog { combination_count }
import ../../share/choices { Look }
import ../draft { codes_in_draft, delete_choices, delete_every_choice }
import ../main { play }
import ../publishing { in_print, publish_draft, with_sample_edition }
import ../shortlist { buyer_of_a_parka }

with scenarios, test_tabs

fn expect_kept_for_waterproof(staff: TestClient, look: Look) {
  expect staff.send(Server.draft.add_choice(look.part, look, "WP", "White", "")) fails e
    and e.message
      == "WP is still the code for Waterproof, a deleted choice of tape. That can be restored, but no other choice can have its code."
}

test "a deleted choice's code can't go to another, so a withdrawn zipper stays withdrawn" {
  play(() => {
    mia = with_sample_edition()
    bo = buyer_of_a_parka()
    delete_choices(mia, ["WP"])
    expect_kept_for_waterproof(mia, :white)
    publish_draft(mia)
    expect combination_count(in_print().catalog.rows) == 160

    kill()
    start([])
    expect_kept_for_waterproof(mia, :white)
    expect_kept_for_waterproof(mia, :silver)
    tab = bo.open_tab("/saved")
    expect tab.texts(css("article h2, article .badge")) == ["C5-WP-AL-NI", "Withdrawn"]
    expect tab.texts(css("article .named"))[1] == "Waterproof WP"
  })
}

test "a code that was never published is freed, but the sample can't take back the others" {
  play(() => {
    mia = with_sample_edition()
    delete_choices(mia, ["HV"])
    mia.send(Server.draft.add_choice(:finish, :gold, "HV", "Heavy gold", ""))

    delete_every_choice(mia)
    expect mia.send(Server.draft.load_sample()) fails e
      and e.message == "The sample's code C5 has been published, so the sample wasn't loaded."
    expect codes_in_draft(mia) == ""
  })
}
