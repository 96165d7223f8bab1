import calls { Edit, Seen }
import server/access_test { Customer }
import server/scenarios { TestClient, anonymous }
import server/two_worlds
import ../share/choices { Code, Details, Look }
import ../share/clashes { Pair }
import ./account { joined, signed_in }
import ./draft
import ./main { play }
import ./people { invited }
import ./publishing
import ./shortlist
import ./testing/setups { with_small_edition }
import ./testing/steps {
  add_clash, add_ready, announce, delete_choices, listed_choice, previewed, publish_draft,
  save_zippers,
}
import ./testing/values { zipper }

// This fails if a user can see or change what's another's, or use what's only for staff. It finds
// each export by itself.
test "each route keeps users apart" with scenarios {
  set_time_limit(10m)
  access_test.run(play_with_an_edition, set_up_users, [
    :shared("/_calls/account/join"),
    :shared("/_calls/reset/*"),
    :shared("/_calls/editions/*"),
  ])
}

fn play_with_an_edition(scene: fn()) {
  play(() => {
    _ = with_small_edition()
    scene()
  })
}

// The tests below each play a scene twice, changing only a secret, and fail if any route then sends
// an outsider something different.
test "nothing that a buyer or a visitor asks for depends on the draft" with scenarios {
  set_time_limit(10m)
  two_worlds.run(play, worlds => {
    (mia, bo) = (with_small_edition(), joined("bo"))
    save_zippers(bo, ["C-P-A-B"])
    add_clash(mia, "P", "B")
    announce(mia)
    guess = previewed(mia)
    _ = worlds.secretly(owner: mia, outsiders: [bo, anonymous()], () => {
      add_ready(mia, "X", "Reflective", :orange)
      add_clash(mia, "C", "B", "It tarnishes.")
      mia.send(Server.draft.set_ready("R", false))
      delete_choices(mia, ["W"])
      mia.post_call(Server.draft.add_choice(:finish, :copper, "Y", "Rose gold", ""))
    })

    for outsider in [copy bo, anonymous()] {
      probe(outsider)
      _ = outsider.post_call(Server.publishing.publish(guess, ""))
    }
  })
}

test "an edition has no trace of a choice that's being drafted, or of a clash's reason"
    with scenarios {
  set_time_limit(10m)
  two_worlds.run(play, worlds => {
    (mia, bo) = (with_small_edition(), joined("bo"))
    add_clash(mia, "C", "B")
    _ = worlds.secretly(owner: mia, outsiders: [bo, anonymous()], () => {
      mia.send(Server.draft.add_choice(:tape, :orange, "X", "Reflective", ""))
      add_clash(mia, "X", "M")
      mia.post_call(Server.draft.explain_clash(Pair("C", "B"), Edit.of("", "It tarnishes.")))
    })

    guess = previewed(mia)
    publish_draft(mia)
    for outsider in [copy bo, anonymous()] {
      probe(outsider)
      _ = outsider.post_call(Server.publishing.publish(guess, ""))
    }
  })
}

// Makes the calls that need a good guess at what's in the draft.
fn probe(outsider: TestClient) {
  details = Details { name: "Reflective", look: :orange }
  _ = outsider.post_call(Server.draft.edit_choice("X", Edit.of(details, details)))
  _ = outsider.post_call(Server.draft.load_sample())
  _ = outsider.post_call(Server.publishing.cancel(2))
  _ = outsider.post_call(Server.draft.add_choice(:tape, :white, "W", "White", ""))
  _ = outsider.post_call(Server.draft.restore_choice("W"))
  for order_code in ["C-X-A-N", "C-P-A-Y", "C-W-R-B"] {
    _ = outsider.post_call(Server.shortlist.save(zipper(order_code)))
  }
}

test "not even an admin can tell who saved a zipper, how they labeled it, or who was mailed"
    with scenarios {
  set_time_limit(40m)
  two_worlds.run(play, worlds => {
    (mia, bo, cy) = (with_small_edition(), joined("bo"), joined("cy"))
    admin = signed_in("admin")
    wanted = zipper("C-P-A-B")
    _ = worlds.secretly_either(
      owner: bo,
      outsiders: [admin, mia],
      () => {
        bo.send(Server.shortlist.save(wanted))
        bo.post_call(Server.shortlist.relabel(wanted, Edit.of("", "Parka")))
      },
      () => {
        cy.send(Server.shortlist.save(wanted))
        cy.post_call(Server.shortlist.relabel(wanted, Edit.of("", "Tent")))
      },
    )

    for outsider in [copy admin, copy mia] {
      _ = outsider.post_call(Server.shortlist.relabel(wanted, Edit.of("Parka", "Mine")))
    }

    add_clash(mia, "P", "B")
    announce(mia)

    // The sample only loads into an empty draft.
    while mia.send(Server.draft.overview()).choices.first() is some(choice) {
      mia.send(Server.draft.delete_choice(Seen.of(choice)))
    }
  })
}

test "only staff can tell what a member's email address is" with scenarios {
  set_time_limit(10m)
  two_worlds.run(play_with_an_edition, worlds => {
    (admin, (bo, _)) = (signed_in("admin"), invited("bo"))
    guess = previewed(admin)
    _ = worlds.secretly_either(
      owner: admin,
      outsiders: [bo, anonymous()],
      () => admin.post_call(Server.people.invite("Ann", "ann@example.com", :buyer)),
      () => admin.post_call(Server.people.invite("Ann", "amy@example.com", :buyer)),
    )

    for outsider in [copy bo, anonymous()] {
      probe(outsider)
      _ = outsider.post_call(Server.publishing.publish(guess, ""))
    }
  })
}

// List what a lower role may use after `except`, so that a route that's added later is refused too.
const only_for_admins = """
  /_calls/people/* except /_calls/people/list /_calls/people/invite /_calls/people/withdraw
  /_calls/people/set_disabled
  """

const all_but_public = """
  /_calls/* except /_calls/editions/* /_calls/reset/* /_calls/account/viewer /_calls/account/join
  /_calls/account/sign_in
  """

// This is called for each of two users, on one server. If the test can't make an export work, it
// prints a line to add here, and a release waits for that.
fn set_up_users(name: Str) -> Customer {
  (user, signed_out, admin) = (joined(name), joined("old-{name}"), signed_in("admin"))
  expect signed_out.post("/_calls/sign_out", "").status() == 204
  ((clerk, _), (leaver, leaver_id)) =
    (invited("clerk-{name}", :staff), invited("left-{name}", :staff))
  admin.send(Server.draft.move_choice("M", "C"))
  (gone, gone_id) = invited("gone-{name}", :admin)
  admin.send(Server.people.set_disabled(gone_id, true))
  save_zippers(user, ["C-P-A-N"])
  _ = user.send(Server.shortlist.relabel(zipper("C-P-A-N"), Edit.of("", "{name}'s parka")))
  try_each_picture(admin)
  Customer {
    people: [user],
    staff: [copy admin, copy clerk],  // They may see every user's data.
    staff_only: ["/_calls/people/*", "/_calls/demand/*", "/_calls/draft/*", "/_calls/publishing/*"],
    refused: [
      (signed_out, "/_calls/account/my_name"),
      (gone, all_but_public),
      (copy clerk, only_for_admins),
      (clerk, "/_calls/publishing/publish /_calls/publishing/cancel"),
    ],
    leavers: [(leaver, admin.new_call(Server.people.set_disabled(leaver_id, true)))],
  }
}

// A picture only suits the choices of one part, which the test can't work out.
fn try_each_picture(staff: TestClient) {
  codes: List<Code> = ["C", "P", "A", "N"]
  for look in Look.all {
    code = codes[Int(look.part)]
    details = listed_choice(staff, code).entry.choice.details
    _ = staff.send(Server.draft.edit_choice(code, Edit.of(details, Details { ..details, look })))
  }
}
