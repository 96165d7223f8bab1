// Runs generated histories on the real server, and on plain lists of order codes.
import calls { Seen }
import time
import server/scenarios { Reply, TestClient, anonymous, checkpoint, kill, start, wait }
import ../../share/choices { Code, Look }
import ../../share/clashes { Pair }
import ../../share/dates { day_text }
import ../../share/losses
import ../../share/offer { Notice }
import ../account { joined }
import ../demand
import ../draft
import ../editions { Status }
import ../main { play }
import ../publishing { Proposal }
import ../shortlist { Standing }
import ../testing/plain_losses { codes_in_line, plain_summary }
import ../testing/setups { with_small_edition }
import ../testing/steps { delete_choices, edition_in_force, mail_to, previewed }
import ../testing/values { date, order_codes, zipper }

with scenarios

// The small range's choices. Those at 2n and 2n + 1 are for the same part.
const codes: List<Code> = ["C", "M", "P", "W", "A", "R", "N", "B"]

type Action =
  | toggle_ready(u8)
  | toggle_clash(u8, u8)
  | delete_or_restore(u8)
  | reuse_code(u8, Look)
  | preview
  | publish_as_previewed(Start)
  | preview_and_publish(Start)
  | cancel
  | next_day(is_down: Bool)
  | save(u8)
  | remove(u8)
  | crash

type Actions = List<Action> where it.size <= 24

type DaysAhead = Int where 0 <= it <= 3
data Start { days_ahead: DaysAhead? = none, is_confirmed: Bool = false }

const at_once = Start {}

// ## The model

// An edition is the order codes that it offers, and the order of its choices. Days are counted from
// the first of the scene.
data Issue { offered: List<Text>, order: List<Code>, start_day: Int, is_cancelled: Bool = false }

// Each saved zipper has the edition that was in force when it was saved. Restoring a choice changes
// the draft's `order`, and so can make the table a new one.
data Model {
  order: List<Code> = codes,
  drafting: List<Code> = [],
  clashes: List<Pair> = [Pair("M", "W")],
  editions: List<Issue> = [],
  saved: List<(Text, Int)> = [],
  today: Int = 0,
}

fn date_of(day: Int) -> time.Date { date("2027-03-01").plus_days(day) else never }

fn order_code(number: Int) -> Text {
  List.filled_by(4, part => codes[2 * part + (number >> part) % 2]).join("-")
}

fn only_in(these: [Text], others: [Text]) -> List<Text> { these.filter(it => not others.has(it)) }

fn Model.approved(self) -> List<Text> {
  List.filled_by(16, number => order_code(number)).sorted().filter(it => {
    not (@drafting + @deleted()).any(code => it.contains(code))
      and not @clashes.any(pair => it.contains(pair.first) and it.contains(pair.second))
  })
}

fn Model.deleted(self) -> List<Code> { codes.filter(code => not @order.has(code)) }

fn Model.printed_order(self) -> List<Code> {
  approved = @approved()
  @order.filter(code => approved.any(it => it.contains(code))).sorted_by(code => part_of(code))
}

fn part_of(code: Code) -> Int { (codes.find(code) else never) / 2 }

fn Model.has_started(self, issue: Issue) -> Bool {
  not issue.is_cancelled and issue.start_day <= @today
}

fn Model.number_in_force(self) -> Int {
  1 + (@editions.find_last_where(issue => @has_started(issue)) else never)
}

fn Model.in_force(self) -> Issue { @editions[@number_in_force() - 1] }
fn Model.on_offer(self) -> List<Text> { @in_force().offered }

fn Model.upcoming(self) -> Issue? {
  @editions.first_where(issue => not issue.is_cancelled and issue.start_day > @today)
}

fn Model.status(self, number: Int) -> Status {
  if @editions[number - 1].is_cancelled { return :cancelled }
  if not @has_started(@editions[number - 1]) { return :upcoming }
  if number == @number_in_force() { :in_force } else { :replaced }
}

// This changes whenever an edition is published, cancelled or started.
fn Model.statuses(self) -> List<Status> { List.filled_by(@editions.size, at => @status(at + 1)) }

fn Model.last_order_day(self, code: Text) -> Int? {
  next = try @upcoming()
  if @on_offer().has(code) and not next.offered.has(code) { next.start_day - 1 } else { none }
}

fn Model.notice(self, code: Text) -> Notice? {
  if @last_order_day(code) is some(day) { return :last_order(date_of(day)) }
  next = try @upcoming()
  if @on_offer().has(code) or not next.offered.has(code) { return none }
  :available_from(date_of(next.start_day))
}

fn Model.standing(self, code: Text, saved_in: Int) -> Standing {
  if @on_offer().has(code) {
    return if @editions[saved_in - 1].offered.has(code) { :available } else { :newly_available }
  }

  has_been = @editions[saved_in - 1..].any(it => @has_started(it) and it.offered.has(code))
  if has_been { :withdrawn } else { :not_offered }
}

// All that a manager's preview rests on.
data Sight { statuses: List<Status>, approved: List<Text>, order: List<Code> }

fn Model.sight(self) -> Sight {
  Sight { statuses: @statuses(), approved: @approved(), order: @printed_order() }
}

// The mail that publishing or cancelling should send.
fn mail_for(before: Model, after: Model) -> List<Text> {
  lines = after.saved.filter_map(((code, _)) => {
    if before.on_offer().has(code) and not after.on_offer().has(code) {
      return "{code} | It has been withdrawn, and can no longer be ordered."
    }

    if before.notice(code) is some(:available_from(_))
        and before.notice(code) != after.notice(code) {
      if after.on_offer().has(code) { return "{code} | It can be ordered now." }
      some(:available_from(moved)) =
        after.notice(code) else return "{code} | It's no longer coming."
      return "{code} | It will be available from {day_text(moved)} (UTC)."
    }

    if before.last_order_day(code) == after.last_order_day(code) { return none }
    day = after.last_order_day(code)
      else return "{code} | It can be ordered, and any last order date that it had is lifted."
    "{code} | Its last order date is {day_text(date_of(day))} (UTC)."
  })

  if lines.is_empty() { [] } else { [lines.join(" | ")] }
}

// ## The model's updates

fn toggle<T: Equal + Copy + Owned>(edit items: List<T>, take item: T) {
  if items.has(item) { items.retain(it => it != item) } else { items.push(item) }
}

fn Model.delete(edit self, code: Code) {
  @order.retain(it => it != code)
  @drafting.retain(it => it != code)
  @clashes.retain(pair => not pair.has(code))
}

fn Model.restore(edit self, code: Code) {
  @order.push(code)
  @drafting.push(code)
}

fn Model.cancel_upcoming(edit self) {
  today = @today
  for edit issue in @editions {
    if issue.start_day > today { issue.is_cancelled = true }
  }
}

// Returns whether the draft is published.
fn Model.publish(edit self, plan: Start) -> Bool {
  start_day = @today + (plan.days_ahead else 0)
  issue = Issue { offered: @approved(), order: @printed_order(), start_day }
  is_new = (issue.offered, issue.order) != (@on_offer(), @in_force().order)
  cuts_short = only_in(@on_offer(), issue.offered)
    .any(code => { @last_order_day(code) is some(day) and start_day <= day })

  if issue.offered.is_empty() or not is_new or plan.days_ahead == 0 { return false }
  if @upcoming() == issue or (cuts_short and not plan.is_confirmed) { return false }
  @cancel_upcoming()
  @editions.push(issue)
  true
}

// Returns whether it's accepted.
fn Model.save(edit self, code: Text) -> Bool {
  if @saved.any(it => it.0 == code) { return true }
  is_known = code.split('-').list().all(word => @on_offer().any(it => it.contains(word)))
    or @upcoming()?.offered.has(code) == true
  if is_known { @saved.push((code, @number_in_force())) }
  is_known
}

// ## What the server has to show

fn expect_staff_see(model: Model, mia: TestClient) {
  (approved, on_offer) = (model.approved(), model.on_offer())
  (gained, lost) = (only_in(approved, on_offer), only_in(on_offer, approved))
  shown = mia.send(Server.publishing.preview())
  expect order_codes(shown.proposal.catalog) == approved
  expect (order_codes(shown.changes.gained), order_codes(shown.changes.lost)) == (gained, lost)
  expect shown.saved_losses == model.saved.count(it => lost.has(it.0))
  expect shown.dated_losses == lost.count(it => model.last_order_day(it) is not none)
  expect shown.drafting.map(it => it.code).sorted() == model.drafting.sorted()
  expect shown.stranded.map(it => it.code) == model.order.filter(
    code => not model.drafting.has(code) and not approved.any(it => it.contains(code))
  )

  expect mia.send(Server.draft.deleted_choices()).map(it => it.code)
    == model.deleted().sorted_by(code => (part_of(code), code[..]))

  totals = mia.send(Server.publishing.totals())
  expect (totals.zippers, totals.gained, totals.lost) == (approved.size, gained.size, lost.size)

  wanted = mia.send(Server.demand.wanted())
  expect wanted.map(it => it.order_code) == model.saved.map(it => it.0).sorted()
  for it in wanted {
    expect (it.outlook is :lost | :still_offered) == on_offer.has(it.order_code)
    expect (it.outlook is :gained | :still_offered) == approved.has(it.order_code)
  }
}

fn expect_buyers_see(model: Model, bo: TestClient) {
  expect edition_in_force().number == model.number_in_force()
    and order_codes(edition_in_force().catalog) == model.on_offer()
  expect edition_in_force().upcoming.map(next => (next.starts_on, order_codes(next.catalog)))
    == model.upcoming().map(next => (date_of(next.start_day), next.offered))
  expect anonymous().send(Server.editions.history()).reversed().map(it => it.status)
    == model.statuses()
  expect bo.send(Server.shortlist.mine())
      .reversed()
      .map(it => (it.combination.order_code(), it.standing, it.notice))
    == model.saved.map(
      ((code, saved_in)) => (code, model.standing(code, saved_in), model.notice(code))
    )
}

fn expect_history(model: Model) {
  lines = anonymous().send(Server.editions.history()).reversed()
  expect lines.size == model.editions.size
  var earlier = List<Text>()
  for at, Issue { offered, start_day, is_cancelled, .. } in model.editions {
    (gained, lost) = (only_in(offered, earlier), only_in(earlier, offered))
    (record, line) = (anonymous().send(Server.editions.numbered(at + 1)), lines[at])
    expect order_codes(record.edition.catalog) == offered
    expect (order_codes(record.changes.gained), order_codes(record.changes.lost)) == (gained, lost)
    expect losses.summary(record.changes.lost, record.edition.catalog)
        .map(loss => (codes_in_line(loss.gone), loss.count))
        .sorted()
      == plain_summary(earlier, offered).sorted()
    expect (line.number, line.zipper_count) == (at + 1, offered.size)
    expect (line.gained, line.lost) == (gained.size, lost.size)
    expect line.starts_on == date_of(start_day) and record.edition.starts_on == line.starts_on
    if not is_cancelled { earlier = offered }
  }
}

// ## Doing each action to both

// `seen` is Mia's last preview, and `sight` is how the model stood then.
data Run { mia: TestClient, bo: TestClient, model: Model, seen: Seen<Proposal>, sight: Sight }

fn follow(actions: [Action]) {
  (mia, bo) = (with_small_edition(), joined("bo"))
  var model = Model {}
  model.editions.push(Issue { offered: model.approved(), order: codes, start_day: 0 })
  var run = Run { seen: previewed(mia), sight: model.sight(), mia, bo, model }
  for action in actions {
    (before, since) = (copy run.model, checkpoint())
    run.perform(action)
    wait(1s)
    expect mail_to("bo", since)
      == if action is :next_day(_) { [] } else { mail_for(before, run.model) }
    expect_staff_see(run.model, run.mia)
    expect_buyers_see(run.model, run.bo)
  }

  expect_history(run.model)
}

fn Run.perform(edit self, action: Action) {
  match action {
    :toggle_ready(at) => @toggle_ready(code_at(at))
    :toggle_clash(first, gap) => @toggle_clash(pair_at(first, gap))
    :delete_or_restore(at) => @delete_or_restore(code_at(at))
    :reuse_code(at, look) => @reuse_code(code_at(at), look)
    :preview => @preview()
    :publish_as_previewed(plan) => @publish(plan)
    :preview_and_publish(plan) => {
      @preview()
      @publish(plan)
    }
    :cancel => @cancel()
    :next_day(is_down) => @next_day(is_down)
    :save(number) => @save(order_code(Int(number) % 16))
    :remove(number) => @remove(order_code(Int(number) % 16))
    :crash => {
      kill()
      start([])
    }
  }
}

fn code_at(at: u8) -> Code { codes[Int(at) % 8] }

// The second choice is one of the six that are for other parts.
fn pair_at(first: u8, gap: u8) -> Pair {
  at = Int(first) % 8
  Pair(codes[at], codes[(at / 2 * 2 + 2 + Int(gap) % 6) % 8])
}

// A call that the model refuses has to be refused, and not to fail.
fn expect_accepted_if(is_accepted: Bool, reply: Reply) {
  expect (reply.status() == 200) == is_accepted and reply.status() < 500
}

fn Run.toggle_ready(edit self, code: Code) {
  if @model.deleted().has(code) { return }
  @mia.send(Server.draft.set_ready(code, @model.drafting.has(code)))
  toggle(edit @model.drafting, code)
}

fn Run.toggle_clash(edit self, pair: Pair) {
  if @model.deleted().any(code => pair.has(code)) { return }
  reason = @mia.send(Server.draft.overview()).clashes.first_where(it => it.pair == pair)?.reason
  @mia.send(Server.draft.set_clash(pair, not @model.clashes.has(pair), reason else ""))
  toggle(edit @model.clashes, pair)
}

fn Run.delete_or_restore(edit self, code: Code) {
  if @model.deleted().has(code) {
    @mia.send(Server.draft.restore_choice(code))
    @model.restore(code)
  } else {
    delete_choices(@mia, [code])
    @model.delete(code)
  }
}

// The first edition had every one of the codes.
fn Run.reuse_code(self, code: Code, look: Look) {
  adding = Server.draft.add_choice(look.part, look, code, "Impostor", "")
  expect @mia.send(adding) fails e and e.kind is :invalid
}

fn Run.preview(edit self) {
  @seen = previewed(@mia)
  @sight = @model.sight()
}

fn Run.publish(edit self, plan: Start) {
  starts_on = plan.days_ahead.map(days => date_of(@model.today + days))
  reply = @mia.post_call(Server.publishing.publish(@seen, "", starts_on, plan.is_confirmed))
  is_accepted = @sight == @model.sight() and @model.publish(plan)
  expect_accepted_if(is_accepted, reply)
}

fn Run.cancel(edit self) {
  reply = @mia.post_call(Server.publishing.cancel(@model.editions.size))
  expect_accepted_if(@model.upcoming() is not none, reply)
  @model.cancel_upcoming()
}

fn Run.next_day(edit self, is_down: Bool) {
  if is_down { kill() }
  wait(24h, jumps: 2)
  if is_down { start([]) }
  @model.today += 1
}

fn Run.save(edit self, code: Text) {
  reply = @bo.post_call(Server.shortlist.save(zipper(code)))
  expect_accepted_if(@model.save(code), reply)
}

fn Run.remove(edit self, code: Text) {
  @bo.send(Server.shortlist.remove(zipper(code)))
  @model.saved.retain(it => it.0 != code)
}

// ## Histories

test "the server agrees with plain lists of order codes" (actions: Actions) {
  set_time_limit(5m)
  play(() => follow(actions))
}

// Generated histories seldom get this far.
test "they agree as saved zippers come and go over several editions" {
  var actions = List.filled_by(16, number => Action.save(u8(number)))
  for at in 0..8 {
    actions += [:toggle_clash(u8(at), u8(at)), :preview_and_publish(at_once), :toggle_ready(u8(at))]
    actions += [
      :publish_as_previewed(at_once),
      :preview_and_publish(at_once),
      :remove(u8(at)),
      :save(u8(at)),
    ]
    actions += [
      :toggle_ready(u8(at)),
      :toggle_clash(1, 1),
      :toggle_clash(u8(at), u8(at)),
      :preview_and_publish(at_once),
    ]
  }

  play(() => follow(actions))
}

test "they agree as each choice is deleted, refused to another and restored" {
  var actions = List.filled_by(16, number => Action.save(u8(number)))
  for at in 0..8 {
    actions += [:delete_or_restore(u8(at)), :reuse_code(u8(at), :white)]
    if at % 3 > 0 {
      actions += [:preview_and_publish(at_once), :crash, :reuse_code(u8(at), :gold)]
    }

    actions += [:delete_or_restore(u8(at)), :toggle_ready(u8(at)), :preview_and_publish(at_once)]
  }

  play(() => follow(actions))
}

test "they agree whatever follows an announcement, and whenever" {
  set_time_limit(5m)
  (days_later, days_ahead) = (each(0..=2), each(none, some(DaysAhead(1)), some(DaysAhead(2))))
  var actions = List.filled_by(16, number => Action.save(u8(number)))

  // The announcement drops the ring pull, and lets metal go with waterproof.
  actions += [:toggle_ready(5), :toggle_clash(1, 1), :preview_and_publish(Start { days_ahead: 2 })]
  actions += [Action.preview] + List.filled(days_later, Action.next_day(days_ahead is none))
  match each("same table", "more dropped", "brought back", "cancelled") {
    "more dropped" => actions += [:toggle_ready(7), :preview]
    "brought back" => actions += [:toggle_ready(5), :preview]
    "cancelled" => actions += [:cancel]
    else => {}
  }

  actions += [:publish_as_previewed(Start { days_ahead })]
  actions += [:preview_and_publish(Start { days_ahead, is_confirmed: true })]
  actions += [:next_day(false), :cancel, :next_day(false), :toggle_clash(1, 1)]
  actions += [:preview_and_publish(at_once)]
  play(() => follow(actions))
}
