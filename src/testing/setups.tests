// The people and the ranges that scenes start from.
import calls { Edit }
import server/scenarios { TestClient }
import ../../share/choices { Code, Look, Part }
import ../account { joined }
import ../draft
import ../people { invited }
import ../shortlist
import ./steps { add_clash, add_ready, publish_draft, save_zippers }
import ./values { zipper }

// ## People

pub fn staff_member(name: Str = "sam") -> TestClient { invited(name, :staff).0 }

pub fn manager(name: Str = "mia") -> TestClient { invited(name, :manager).0 }

// Returns a buyer who has saved and labeled one of the sample's waterproof zippers.
pub fn buyer_of_a_parka() -> TestClient {
  bo = joined("bo")
  save_zippers(bo, ["C5-WP-AL-NI"])
  _ = bo.send(Server.shortlist.relabel(zipper("C5-WP-AL-NI"), Edit.of("", "Parka")))
  bo
}

// ## Ranges

// Eight ready choices, of which only metal teeth and waterproof tape clash. That approves 12.
pub fn enter_small_range(staff: TestClient) {
  add_ready(staff, "C", "Coil", :coil)
  add_ready(staff, "M", "Metal", :metal)
  add_ready(staff, "P", "Polyester", :black)
  add_ready(staff, "W", "Waterproof", :teal)
  add_ready(staff, "A", "Auto-lock", :bar_pull)
  add_ready(staff, "R", "Ring pull", :ring_pull)
  add_ready(staff, "N", "Nickel", :silver)
  add_ready(staff, "B", "Brass", :gold)
  add_clash(staff, "M", "W", "The teeth pierce the film.")
}

// Returns a manager who has published the small range as edition 1.
pub fn with_small_edition() -> TestClient {
  mia = manager()
  enter_small_range(mia)
  publish_draft(mia)
  mia
}

// Edition 2 adds a tape, BT, and a finish, BF, to the small range. Both are called Black.
pub fn with_two_blacks() -> TestClient {
  mia = with_small_edition()
  add_ready(mia, "BT", "Black", :black)
  add_ready(mia, "BF", "Black", :jet)
  publish_draft(mia)
  mia
}

// Returns a manager who has published the sample as edition 1, of 181 zippers.
pub fn with_sample_edition() -> TestClient {
  mia = manager()
  mia.send(Server.draft.load_sample())
  publish_draft(mia)
  mia
}

pub data Cast { mia: TestClient, bo: TestClient, cy: TestClient }

// The sample is in force. Bo has saved a waterproof zipper for a parka, and both buyers have saved
// a black one. The draft drops Waterproof and adds High-visibility.
pub fn with_waterproof_going() -> Cast {
  (mia, bo, cy) = (with_sample_edition(), buyer_of_a_parka(), joined("cy"))
  save_zippers(bo, ["C5-BK-AL-NI"])
  save_zippers(cy, ["C5-BK-AL-NI"])
  mia.send(Server.draft.set_ready("WP", false))
  mia.send(Server.draft.set_ready("HV", true))
  Cast { mia, bo, cy }
}

// Returns a manager whose draft has this many ready choices for each part, and no clashes.
pub fn with_numbered_choices(size: Int) -> TestClient {
  mia = manager()
  for look in [Look.metal, Look.navy, Look.bar_pull, Look.gold] {
    for n in 0..size {
      add_ready(mia, numbered(look.part, n), numbered(look.part, n), look)
    }
  }

  mia
}

pub fn numbered(part: Part, n: Int) -> Code { Code.of("P{Int(part)}N{n}") else never }
