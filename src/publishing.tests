import calls { Edit }
import tasks
import server/scenarios { anonymous, kill, start }
import ../share/catalog { combination_count }
import ../share/choices { Details }
import ../share/clashes { Pair }
import ./account { joined }
import ./draft
import ./editions
import ./main { play }
import ./testing/setups { enter_small_range, manager, staff_member, with_small_edition }
import ./testing/steps { add_clash, edition_in_force, listed_choice, previewed, publish_draft }
import ./testing/values { row_of }

with scenarios

test "a visitor gets the published rows, through later drafting and a restart" {
  play(() => {
    expect anonymous().send(Server.editions.latest()) is none
    mia = with_small_edition()
    add_clash(mia, "C", "B")
    kill()
    start([])
    expect edition_in_force().number == 1
    expect edition_in_force().catalog.rows
      == [row_of("C", "P W", "A R", "B N"), row_of("M", "P", "A R", "B N")]
    expect combination_count(mia.send(Server.publishing.preview()).changes.lost.rows) == 4
  })
}

test "staff can preview but not publish, and a buyer can do neither" {
  play(() => {
    (sam, bo) = (staff_member(), joined("bo"))
    enter_small_range(sam)
    expect not sam.send(Server.publishing.preview()).may_publish
    expect bo.send(Server.publishing.preview()) fails e and e.kind is :forbidden
    for caller in [copy sam, bo] {
      expect caller.send(Server.publishing.publish(previewed(sam), "")) fails e
        and e.message == "Only a manager can publish."
    }
  })
}

test "a manager can't publish a table that has changed since they previewed it" {
  play(() => {
    mia = manager()
    enter_small_range(mia)
    seen = previewed(mia)
    add_clash(staff_member(), "C", "B")
    expect mia.send(Server.publishing.publish(seen, "")) fails e
      and e.message.starts_with("The draft has changed")
    expect anonymous().send(Server.editions.latest()) is none
  })
}

test "a preview is out of date once a choice is reworded or moved, or another edition comes out" {
  play(() => {
    mia = with_small_edition()
    add_clash(mia, "C", "B")
    seen = previewed(mia)
    match each("reworded", "moved", "published") {
      "reworded" => {
        details = listed_choice(mia, "N").entry.choice.details
        _ = mia.send(Server.draft.edit_choice("N", Edit.of(details, Details {
          ..details,
          description: "Bright",
        })))
      }
      "moved" => mia.send(Server.draft.move_choice("B", "N"))
      else => {
        // The draft ends up as it was previewed, but would now gain what this edition loses.
        mia.send(Server.draft.set_ready("R", false))
        publish_draft(mia)
        mia.send(Server.draft.set_ready("R", true))
        expect previewed(mia).value.catalog == seen.value.catalog
      }
    }

    before = edition_in_force()
    expect mia.send(Server.publishing.publish(seen, "")) fails e
      and e.message.ends_with("Look over the preview again.")
    expect edition_in_force() == before
    expect mia.send(Server.publishing.publish(previewed(mia), "")) == before.number + 1
  })
}

test "work on a choice that's still being drafted doesn't hold up publishing, or get published" {
  play(() => {
    mia = manager()
    enter_small_range(mia)
    seen = previewed(mia)
    mia.send(Server.draft.add_choice(:tape, :red, "X", "Secret", ""))
    add_clash(mia, "X", "M")
    _ = mia.send(Server.publishing.publish(seen, ""))
    expect edition_in_force().catalog.choices.map(choice => choice.code).join("") == "CMPWARNB"
  })
}

test "an empty table, or the same one again, isn't published" {
  play(() => {
    mia = manager()
    expect publish_draft(mia) fails e and e.message.contains("nothing to publish")
    enter_small_range(mia)
    publish_draft(mia)
    expect publish_draft(mia) fails e and e.message.contains("up to date")
  })
}

test "of three managers who publish at once, one does, and the others are told" {
  play(() => {
    managers = ["mia", "max", "meg"].map(name => manager(name))
    enter_small_range(managers[0])
    call = Server.publishing.publish(previewed(managers[0]), "")
    simulate(only: [], () => {
      replies = tasks.map_index(3, i => managers[i].post_call(call))
      expect replies.count(reply => reply.contains("Someone has published")) == 2
      expect edition_in_force().number == 1
    })
  })
}

test "a clash that's added during a publish either stops it, or waits for the next edition" {
  play(() => {
    (mia, sam) = (manager(), staff_member())
    enter_small_range(mia)
    seen = previewed(mia)
    simulate(only: [], () => {
      replies = tasks.map_index(2, i => {
        if i == 0 { return mia.post_call(Server.publishing.publish(seen, "")) }
        sam.post_call(Server.draft.set_clash(Pair("C", "B"), true, ""))
      })

      expect replies[1].status() == 200
      if replies[0].status() == 200 {
        expect edition_in_force().catalog == seen.value.catalog
        expect mia.send(Server.publishing.totals()).lost == 4
      } else {
        expect replies[0].contains("The draft has changed")
        expect anonymous().send(Server.editions.latest()) is none
      }
    })
  })
}

test "an edition is published once, even if the server crashes or its disk fails" {
  play(() => {
    mia = manager()
    enter_small_range(mia)
    call = Server.publishing.publish(previewed(mia), "")
    same_call = mia.with_header("idempotency-key", "first-edition")
    _ = simulate(() => same_call.post_call(call))
    expect same_call.send(call) == 1
    expect edition_in_force().number == 1
      and combination_count(edition_in_force().catalog.rows) == 12
  })
}
