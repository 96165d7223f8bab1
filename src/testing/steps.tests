// What people do in a scene, and what they can read back.
import calls { Edit, Seen }
import test_tabs { BrowserTab, css }
import time
import server/scenarios { Checkpoint, TestClient, anonymous, checkpoint, wait }
import ../../share/choices { ChoiceName, Code, Details, Look }
import ../../share/clashes { Pair, Reason }
import ../draft { ListedChoice }
import ../editions { PublicEdition }
import ../publishing { EditionNote, Proposal }
import ../shortlist { Standing }
import ./values { date, zipper }

// ## The draft

pub fn add_ready(staff: TestClient, code: Code, name: ChoiceName, look: Look) {
  staff.send(Server.draft.add_choice(look.part, look, code, name, ""))
  staff.send(Server.draft.set_ready(code, true))
}

pub fn add_clash(staff: TestClient, a: Code, b: Code, reason: Reason = "") {
  staff.send(Server.draft.set_clash(Pair(a, b), true, ""))
  _ = staff.send(Server.draft.explain_clash(Pair(a, b), Edit.of("", reason)))
}

pub fn change_details(staff: TestClient, code: Code, change: fn(edit Details)) {
  before = listed_choice(staff, code).entry.choice.details
  var after = copy before
  change(edit after)
  _ = staff.send(Server.draft.edit_choice(code, Edit.of(before, after)))
}

pub fn delete_choices(staff: TestClient, codes: [Code]) {
  for code in codes {
    staff.send(Server.draft.delete_choice(Seen.of(listed_choice(staff, code))))
  }
}

pub fn delete_every_choice(staff: TestClient) {
  delete_choices(staff, staff.send(Server.draft.overview()).choices.map(it => it.entry.choice.code))
}

pub fn codes_in_draft(staff: TestClient) -> Text {
  staff.send(Server.draft.overview()).choices.map(it => it.entry.choice.code).join(" ")
}

pub fn listed_choice(staff: TestClient, code: Code) -> ListedChoice {
  listed_choices = staff.send(Server.draft.overview()).choices
  copy listed_choices.first_where(it => it.entry.choice.code == code) else never
}

// ## Editions

pub fn previewed(staff: TestClient) -> Seen<Proposal> {
  Seen.of(staff.send(Server.publishing.preview()).proposal)
}

pub fn publish_draft(publisher: TestClient, note: EditionNote = "") {
  _ = publisher.send(Server.publishing.publish(previewed(publisher), note))
}

pub fn announce(publisher: TestClient, day: Str = "2027-04-01") {
  _ = publisher.send(Server.publishing.publish(previewed(publisher), "", date(day)))
}

// A session lasts 30 days, so people may have to sign in again afterward.
pub fn wait_until(moment: Str) {
  wait(Duration.from_ms((time.parse(moment) else never).ms() - checkpoint().at))
}

pub fn edition_in_force() -> PublicEdition {
  anonymous().send(Server.editions.latest()) else panic("nothing is published")
}

// Reads a table of rows as lines such as "C / P W / A R / N B".
pub fn rows_shown(tab: BrowserTab, label: Str) -> List<Text> {
  cells = tab.texts(css("[aria-label='{label}'] .cell")).map(cell => small_range_codes(cell))
  cells.chunks(4).map(line => line.join(" / "))
}

// The small range's codes are a cell's only words of one letter.
fn small_range_codes(cell: Str) -> Text {
  cell.split(' ').list().filter(word => word.size == 1).join(" ")
}

// ## Buyers

pub fn check_code(tab: BrowserTab, order_code: Str) {
  tab.type("Order code", order_code)
  tab.click("Check")
}

pub fn save_zippers(buyer: TestClient, order_codes: [Str]) {
  for order_code in order_codes { buyer.send(Server.shortlist.save(zipper(order_code))) }
}

pub fn standing_of(buyer: TestClient, order_code: Str) -> Standing? {
  buyer.send(Server.shortlist.mine())
    .first_where(it => it.combination == zipper(order_code))?.standing
}

// Gives each mail to them as its lines, without the link at the end.
pub fn mail_to(name: Str, since: Checkpoint) -> List<Text> {
  since.outgoing_calls("MAIL {name}@example.com").map(call => {
    lines = call.body.lines().filter(line => not line.is_blank())
    expect lines[lines.size - 1].ends_with(" at https://app.example/saved")
    lines[..lines.size - 1].join(" | ")
  })
}
