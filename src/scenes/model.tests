// Runs generated histories on the real server, and on plain lists of order codes.
import server/scenarios { TestClient, anonymous, kill, start }
import ../../share/catalog { Catalog }
import ../../share/choices { Code, Look }
import ../../share/clashes { Pair }
import ../account { joined }
import ../demand
import ../draft { delete_choices }
import ../editions
import ../main { play }
import ../publishing { in_print, previewed, with_small_edition }
import ../shortlist { Standing, zipper }

with scenarios

// The small range's choices. Those at 2n and 2n + 1 are for the same part.
const codes: List<Code> = ["C", "M", "P", "W", "A", "R", "N", "B"]

type Action =
  | toggle_ready(u8)
  | toggle_clash(u8, u8)
  | delete_or_restore(u8)
  | reuse_code(u8, Look)
  | preview
  | publish_as_previewed
  | preview_and_publish
  | save(u8)
  | remove(u8)
  | crash

type Actions = List<Action> where it.size <= 24

// Each edition is the order codes that it offers, and each saved zipper has the edition it was
// saved in. Restoring a choice changes the draft's `order`, and so can make the table a new one.
data Model {
  order: List<Code> = codes,
  published_order: List<Code> = codes,
  drafting: List<Code> = [],
  clashes: List<Pair> = [Pair("M", "W")],
  editions: List<List<Text>> = [],
  saved: List<(Text, Int)> = [],
}

fn order_code(number: Int) -> Text {
  List.filled_by(4, part => codes[2 * part + (number >> part) % 2]).join("-")
}

fn Model.approved(self) -> List<Text> {
  List.filled_by(16, number => order_code(number)).sorted().filter(it => {
    not (@drafting + @deleted()).any(code => it.contains(code))
      and not @clashes.any(pair => it.contains(pair.first) and it.contains(pair.second))
  })
}

fn Model.deleted(self) -> List<Code> { codes.filter(code => not @order.has(code)) }

fn Model.printed_order(self) -> List<Code> {
  approved = @approved()
  @order.filter(code => approved.any(it => it.contains(code))).sorted_by(code => part_of(code))
}

fn part_of(code: Code) -> Int { (codes.find(code) else never) / 2 }

fn Model.latest(self) -> List<Text> { @editions[@editions.size - 1] }

fn Model.standing(self, code: Text, saved_in: Int) -> Standing {
  if @latest().has(code) {
    return if @editions[saved_in - 1].has(code) { :available } else { :newly_available }
  }

  if @editions[saved_in - 1..].any(it => it.has(code)) { :withdrawn } else { :not_offered }
}

fn toggle<T: Equal + Copy + Owned>(edit items: List<T>, take item: T) {
  if items.has(item) { items.retain(it => it != item) } else { items.push(item) }
}

fn listed(listing: Catalog) -> List<Text> {
  listing.combinations().map(it => it.order_code()).sorted()
}

fn only_in(these: [Text], others: [Text]) -> List<Text> { these.filter(it => not others.has(it)) }

fn expect_staff_see(model: Model, mia: TestClient) {
  (approved, latest) = (model.approved(), model.latest())
  (gained, lost) = (only_in(approved, latest), only_in(latest, approved))
  shown = mia.send(Server.publishing.preview())
  expect listed(shown.proposal.catalog) == approved
  expect (listed(shown.changes.gained), listed(shown.changes.lost)) == (gained, lost)
  expect shown.saved_losses == model.saved.count(it => lost.has(it.0))
  expect shown.drafting.map(it => it.code).sorted() == model.drafting.sorted()
  expect shown.stranded.map(it => it.code) == model.order.filter(
    code => not model.drafting.has(code) and not approved.any(it => it.contains(code))
  )

  expect mia.send(Server.draft.deleted_choices()).map(it => it.code)
    == model.deleted().sorted_by(code => (part_of(code), code[..]))

  totals = mia.send(Server.publishing.totals())
  expect (totals.zippers, totals.gained, totals.lost) == (approved.size, gained.size, lost.size)

  wanted = mia.send(Server.demand.wanted())
  expect wanted.map(it => it.order_code) == model.saved.map(it => it.0).sorted()
  for it in wanted {
    expect (it.outlook is :lost | :still_offered) == latest.has(it.order_code)
    expect (it.outlook is :gained | :still_offered) == approved.has(it.order_code)
  }
}

fn expect_buyers_see(model: Model, bo: TestClient) {
  expect in_print().number == model.editions.size and listed(in_print().catalog) == model.latest()
  expect bo.send(Server.shortlist.mine())
      .reversed()
      .map(it => (it.combination.order_code(), it.standing))
    == model.saved.map(((code, saved_in)) => (code, model.standing(code, saved_in)))
}

fn expect_history(model: Model) {
  summaries = anonymous().send(Server.editions.history()).reversed()
  expect summaries.size == model.editions.size
  var earlier = List<Text>()
  for at, offered in model.editions {
    (gained, lost) = (only_in(offered, earlier), only_in(earlier, offered))
    (record, summary) = (anonymous().send(Server.editions.numbered(at + 1)), summaries[at])
    expect listed(record.edition.catalog) == offered
    expect (listed(record.changes.gained), listed(record.changes.lost)) == (gained, lost)
    expect (summary.number, summary.zipper_count) == (at + 1, offered.size)
    expect (summary.gained, summary.lost) == (gained.size, lost.size)
    earlier = offered
  }
}

fn follow(actions: [Action]) {
  (mia, bo) = (with_small_edition(), joined("bo"))
  var model = Model {}
  model.editions.push(model.approved())
  var seen = previewed(mia), seen_in_model = (1, model.approved(), model.printed_order())
  for action in actions {
    if action is :preview | :preview_and_publish {
      seen = previewed(mia)
      seen_in_model = (model.editions.size, model.approved(), model.printed_order())
    }

    match action {
      :preview => {}
      :toggle_ready(at) => {
        code = codes[Int(at) % 8]
        if model.deleted().has(code) { continue }
        mia.send(Server.draft.set_ready(code, model.drafting.has(code)))
        toggle(edit model.drafting, code)
      }
      :toggle_clash(first, gap) => {
        at = Int(first) % 8
        pair = Pair(codes[at], codes[(at / 2 * 2 + 2 + Int(gap) % 6) % 8])
        if model.deleted().any(code => pair.has(code)) { continue }
        reason =
          mia.send(Server.draft.overview()).clashes.first_where(it => it.pair == pair)?.reason
        mia.send(Server.draft.set_clash(pair, not model.clashes.has(pair), reason else ""))
        toggle(edit model.clashes, pair)
      }
      :delete_or_restore(at) => {
        code = codes[Int(at) % 8]
        if model.deleted().has(code) {
          mia.send(Server.draft.restore_choice(code))
          model.drafting.push(code)
        } else {
          delete_choices(mia, [code])
          model.drafting.retain(it => it != code)
          model.clashes.retain(pair => not pair.has(code))
        }

        toggle(edit model.order, code)
      }
      // The first edition had every one of the codes.
      :reuse_code(at, look) => {
        adding = Server.draft.add_choice(look.part, look, codes[Int(at) % 8], "Impostor", "")
        expect mia.send(adding) fails e and e.kind is :invalid
      }
      :publish_as_previewed | :preview_and_publish => {
        (approved, order) = (model.approved(), model.printed_order())
        is_current = seen_in_model == (model.editions.size, approved, order)
        is_new = approved != model.latest() or order != model.published_order
        is_accepted = is_current and not approved.is_empty() and is_new
        reply = mia.post_call(Server.publishing.publish(seen, ""))
        expect (reply.status() == 200) == is_accepted and reply.status() < 500
        if is_accepted {
          model.editions.push(approved)
          model.published_order = order
        }
      }
      :save(number) => {
        code = order_code(Int(number) % 16)
        is_saved = model.saved.any(it => it.0 == code)
        is_known = code.split('-').list().all(word => model.latest().any(it => it.contains(word)))
        reply = bo.post_call(Server.shortlist.save(zipper(code)))
        expect (reply.status() == 200) == (is_saved or is_known) and reply.status() < 500
        if is_known and not is_saved { model.saved.push((code, model.editions.size)) }
      }
      :remove(number) => {
        code = order_code(Int(number) % 16)
        bo.send(Server.shortlist.remove(zipper(code)))
        model.saved.retain(it => it.0 != code)
      }
      :crash => {
        kill()
        start([])
      }
    }

    expect_staff_see(model, mia)
    expect_buyers_see(model, bo)
  }

  expect_history(model)
}

test "the server agrees with plain lists of order codes" (actions: Actions) {
  set_time_limit(5m)
  play(() => follow(actions))
}

// Generated histories seldom get this far.
test "they agree as saved zippers come and go over several editions" {
  var actions = List.filled_by(16, number => Action.save(u8(number)))
  for at in 0..8 {
    actions += [:toggle_clash(u8(at), u8(at)), :preview_and_publish, :toggle_ready(u8(at))]
    actions += [:publish_as_previewed, :preview_and_publish, :remove(u8(at)), :save(u8(at))]
    actions += [
      :toggle_ready(u8(at)),
      :toggle_clash(1, 1),
      :toggle_clash(u8(at), u8(at)),
      :preview_and_publish,
    ]
  }

  play(() => follow(actions))
}

test "they agree as each choice is deleted, refused to another and restored" {
  var actions = List.filled_by(16, number => Action.save(u8(number)))
  for at in 0..8 {
    actions += [:delete_or_restore(u8(at)), :reuse_code(u8(at), :white)]
    if at % 3 > 0 {
      actions += [:preview_and_publish, :crash, :reuse_code(u8(at), :gold)]
    }

    actions += [:delete_or_restore(u8(at)), :toggle_ready(u8(at)), :preview_and_publish]
  }

  play(() => follow(actions))
}
