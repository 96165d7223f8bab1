import server/scenarios { TestClient, anonymous }
import ../share/clashes { Pair }
import ./account { joined }
import ./draft
import ./main { play }
import ./testing/setups { with_sample_edition, with_small_edition }
import ./testing/steps { add_ready, edition_in_force, publish_draft, save_zippers }
import ./testing/values { zipper }

with scenarios

fn standings(buyer: TestClient) -> List<Standing> {
  buyer.send(Server.shortlist.mine()).reversed().map(it => it.standing)
}

test "a saved zipper's standing follows the published table, and not the draft" {
  play(() => {
    (mia, bo) = (with_small_edition(), joined("bo"))
    save_zippers(bo, ["C-P-A-N", "C-P-A-B", "M-W-A-N", "M-W-A-B", "C-P-A-N"])
    mia.send(Server.draft.set_clash(Pair("M", "W"), false, "The teeth pierce the film."))
    mia.send(Server.draft.set_ready("B", false))
    expect standings(bo) == [:available, :available, :not_offered, :not_offered]
    publish_draft(mia)
    expect standings(bo) == [:available, :withdrawn, :newly_available, :not_offered]
    expect bo.send(Server.shortlist.mine())[0].choices[3].details.name == "Brass"
  })
}

test "a wish that's granted and then dropped is withdrawn, but only for those who had saved it" {
  play(() => {
    (mia, bo) = (with_small_edition(), joined("bo"))
    save_zippers(bo, ["M-W-A-N"])
    mia.send(Server.draft.set_clash(Pair("M", "W"), false, "The teeth pierce the film."))
    publish_draft(mia)
    mia.send(Server.draft.set_clash(Pair("M", "W"), true, ""))
    publish_draft(mia)
    save_zippers(bo, ["M-W-R-N"])
    expect standings(bo) == [:withdrawn, :not_offered]
  })
}

test "an unpublished choice is refused just as one that doesn't exist is" {
  play(() => {
    (mia, bo) = (with_small_edition(), joined("bo"))
    add_ready(mia, "X", "Reflective", :orange)
    expect save_zippers(bo, [each("C-X-A-N", "C-Y-A-N", "P-C-A-N")]) fails e
      and e.message == "One of those choices isn't in the edition in force."
  })
}

test "each buyer has a list of their own, and a visitor has none" {
  play(() => {
    (mia, bo, cy) = (with_small_edition(), joined("bo"), joined("cy"))
    save_zippers(bo, ["C-P-A-N"])
    for other in [mia, cy] {
      expect standings(other).is_empty()
      expect other.send(Server.shortlist.relabel(zipper("C-P-A-N"), Edit.of("", "Mine"))) fails e
        and e.kind is :not_found
      other.send(Server.shortlist.remove(zipper("C-P-A-N")))
    }

    expect standings(bo) == [:available]
    expect save_zippers(anonymous(), ["C-P-A-N"]) fails e and e.kind is :signed_out
  })
}

test "a list holds a hundred zippers" {
  play(() => {
    (_, bo) = (with_sample_edition(), joined("bo"))
    offered = edition_in_force().catalog.combinations()
    for combination in offered[..100] { bo.send(Server.shortlist.save(combination)) }
    expect bo.send(Server.shortlist.save(offered[100])) fails e and e.message.contains("up to 100")
  })
}
