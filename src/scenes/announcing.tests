// Publishing an edition ahead of its start date.
import tasks
import server/scenarios { anonymous, kill, move_clock, start, wait }
import ../../share/catalog { combination_count }
import ../../share/clashes { Pair }
import ../account { signed_in }
import ../draft
import ../editions
import ../main { play }
import ../publishing
import ../testing/setups { Cast, enter_small_range, manager, staff_member, with_waterproof_going }
import ../testing/steps {
  add_clash, announce, delete_choices, edition_in_force, previewed, publish_draft, standing_of,
  wait_until,
}
import ../testing/values { date, zipper }

with scenarios

fn in_force() -> (Int, Int) {
  (edition_in_force().number, combination_count(edition_in_force().catalog.rows))
}

test "a start date is from tomorrow to 365 days ahead, and only a manager gives one" {
  play(() => {
    (mia, sam) = (with_waterproof_going().mia, staff_member())
    totals = mia.send(Server.publishing.totals())
    expect (totals.zippers, totals.gained, totals.lost) == (192, 32, 21)
    for day in ["0000-01-01", "2027-03-01", "2028-03-01", "9999-12-31"] {
      expect announce(mia, day) fails e
        and e.message == "Choose a start date from 2 March 2027 to 29 February 2028 (UTC)."
    }

    expect announce(sam) fails e and e.kind is :forbidden
    announce(mia, each("2027-03-02", "2028-02-29"))
    expect in_force() == (1, 181)
    expect combination_count(anonymous().send(Server.editions.numbered(2)).edition.catalog.rows)
      == 192
  })
}

test "the first edition must start at once" {
  play(() => {
    mia = manager()
    enter_small_range(mia)
    expect announce(mia) fails e and e.message == "The first edition must start at once."
  })
}

test "an edition starts at midnight, even if the server is down, and that outdates a preview" {
  play(() => {
    announce(with_waterproof_going().mia)
    add_clash(signed_in("mia"), "RD", "GM")
    wait_until("2027-03-31T23:59:00Z")
    (mia, bo) = (signed_in("mia"), signed_in("bo"))
    expect in_force() == (1, 181) and standing_of(bo, "C5-WP-AL-NI") == :available
    seen = previewed(mia)

    kill()
    wait(2m)
    start([])
    expect in_force() == (2, 192) and edition_in_force().catalog.offers(zipper("C5-RD-AL-GM"))
    expect standing_of(bo, "C5-WP-AL-NI") == :withdrawn
    expect mia.send(Server.publishing.publish(seen, "", none, true)) fails e
      and e.message.starts_with("An edition has started")
    expect mia.send(Server.publishing.cancel(2)) fails e
      and e.message == "Edition 2 isn't upcoming, so it can't be cancelled."
    totals = mia.send(Server.publishing.totals())
    expect (totals.gained, totals.lost) == (0, 12)
  })
}

test "an edition that has started stays in force if the clock is put back" {
  play(() => {
    announce(with_waterproof_going().mia, "2027-03-02")
    wait_until("2027-03-02T00:01:00Z")
    move_clock(-1h)
    expect in_force() == (2, 192)
  })
}

test "a last order date is only cut short once the manager has confirmed that" {
  play(() => {
    Cast { mia, bo, .. } = with_waterproof_going()
    announce(mia)
    wait_until(each("2027-03-10T09:00:00Z", "2027-03-30T23:00:00Z"))
    add_clash(mia, "RD", "GM")
    totals = mia.send(Server.publishing.totals())
    expect (totals.zippers, totals.gained, totals.lost) == (180, 32, 33)
    expect mia.send(Server.publishing.preview()).dated_losses == 21
    refusal = "That would cut short 21 last order dates, which you have to confirm."
    expect publish_draft(mia) fails e and e.message == refusal
    expect announce(mia, "2027-03-31") fails e and e.message == refusal

    expect mia.send(Server.publishing.publish(previewed(mia), "", none, true)) == 3
    expect in_force() == (3, 180) and standing_of(bo, "C5-WP-AL-NI") == :withdrawn
    wait_until("2027-04-02T09:00:00Z")
    expect in_force() == (3, 180)
  })
}

test "publishing at once on a last order date cuts it short" {
  play(() => {
    mia = with_waterproof_going().mia
    announce(mia, "2027-03-02")
    expect publish_draft(mia) fails e and e.message.contains("cut short 21")
  })
}

test "nothing needs confirming if the dated zippers stay, or go on the same date" {
  play(() => {
    mia = with_waterproof_going().mia
    announce(mia)
    add_clash(mia, "RD", "GM")
    announce(mia)
    mia.send(Server.draft.set_ready("WP", true))
    expect mia.send(Server.publishing.preview()).dated_losses == 12
    mia.send(Server.draft.set_clash(Pair("RD", "GM"), false, ""))
    publish_draft(mia)
    expect in_force() == (4, 213)
  })
}

test "the upcoming table can be put off, but not repeated for the same date" {
  play(() => {
    mia = with_waterproof_going().mia
    announce(mia)
    expect announce(mia) fails e and e.message == "Edition 2 already has this table, for that date."
    announce(mia, "2027-05-01")
    wait_until("2027-04-15T09:00:00Z")
    expect in_force() == (1, 181) and standing_of(signed_in("bo"), "C5-WP-AL-NI") == :available
    wait_until("2027-05-01T00:00:00Z")
    expect in_force() == (3, 192)
  })
}

test "a cancelled edition keeps its number and its codes, and never comes into force" {
  play(() => {
    mia = with_waterproof_going().mia
    announce(mia)
    (seen, draft_before) = (previewed(mia), mia.send(Server.draft.overview()))
    expect staff_member().send(Server.publishing.cancel(2)) fails e and e.kind is :forbidden
    mia.send(Server.publishing.cancel(2))
    expect mia.send(Server.draft.overview()) == draft_before
    for number in 0..=3 {
      expect mia.send(Server.publishing.cancel(number)) fails e and e.kind is :invalid
    }

    expect mia.send(Server.publishing.publish(seen, "")) fails e
      and e.message.starts_with("An edition has started or been cancelled")

    wait_until("2027-04-02T09:00:00Z")
    expect in_force() == (1, 181) and standing_of(signed_in("bo"), "C5-WP-AL-NI") == :available
    later = signed_in("mia")
    delete_choices(later, ["HV"])
    expect later.send(Server.draft.add_choice(:finish, :gold, "HV", "Heavy gilt", "")) fails e
      and e.message.starts_with("HV is still the code for High-visibility")

    publish_draft(later)
    expect in_force() == (3, 160)
    difference = anonymous().send(Server.editions.numbered(3)).changes
    expect (combination_count(difference.gained.rows), combination_count(difference.lost.rows))
      == (0, 21)
    expect difference.dropped.map(choice => choice.code) == ["WP"]
  })
}

test "of a cancelling and a publishing at the same time, just one is accepted" {
  play(() => {
    (mia, max) = (with_waterproof_going().mia, manager("max"))
    announce(mia)
    postponing = Server.publishing.publish(previewed(mia), "", date("2027-05-01"))
    simulate(only: [], () => {
      replies = tasks.map_index(2, i => {
        if i == 0 { mia.post_call(postponing) } else { max.post_call(Server.publishing.cancel(2)) }
      })

      expect replies.count(reply => reply.status() == 200) == 1
      expect anonymous().send(Server.editions.history()).size
        == if replies[0].status() == 200 { 3 } else { 2 }
    })
  })
}

test "a cancelling at midnight either keeps the edition from starting, or is refused" {
  moment = each("2027-03-01T23:59:59.990Z", "2027-03-02T00:00:00Z")
  play(() => {
    mia = with_waterproof_going().mia
    announce(mia, "2027-03-02")
    wait_until(moment)
    simulate(only: [], () => {
      is_cancelled = mia.post_call(Server.publishing.cancel(2)).status() == 200
      wait(1m)
      expect edition_in_force().number == if is_cancelled { 1 } else { 2 }
    })
  })
}
