import ../share/choices { Details, Look }
import ./sample

// These tests break each rule in `State.rules` on purpose. The mutations never do, so nothing else
// would notice if a rule were weakened or removed.

fn sample_edition() -> Edition {
  Edition {
    catalog: catalog_of(sample.rulebook()),
    changes: changes.between(catalog_of(sample.rulebook()), catalog_of(sample.rulebook())),
    note: "",
    published_at: Moment.epoch(),
    publisher_id: "mia",
  }
}

fn april(day: time.Day) -> time.Date { time.Date.of(2027, 4, day) else never }

// The sample is the draft, and has been published as edition 1.
fn with_sample() -> State {
  var saved = State {}
  saved.put_draft(sample.rulebook())
  saved.editions.put(1, sample_edition())
  saved
}

fn State.put_draft(edit self, take book: Rulebook) { @rulebook.put(plant, Private(plant, book)) }

// Returns whether the rules let Bo, in this role, make this edit as that day of April begins.
fn State.allows(self, role: Role, day: time.Day = 1, make_edit: fn(edit State)) -> Bool {
  var after = copy self, tx = saved_state.fake_tx("bo", april(day).start_of_day(), role.rank())
  make_edit(edit after)
  saved_state.run_rules(self, after, edit tx)
  tx.broken_rule is none
}

test "only staff can set someone else's name" {
  expect with_sample().allows(:buyer, current => current.names.put("bo", "Bo"))
  expect not with_sample().allows(:buyer, current => current.names.put("ann", "Ann"))
  expect with_sample().allows(:staff, current => current.names.put("ann", "Ann"))
}

type Slip = nothing | no_sponsor | other_sponsor | sponsor_disabled | sponsor_demoted

// Returns whether Ann, an admin, may give roles to Ben and Max, who haven't chosen passwords.
fn may_invite(slip: Slip) -> Bool {
  var earlier = saved_state.fake_tx("", Moment.epoch()), after = State {}
  ids = ["ann", "ben", "max"].map(name => {
    members.add_account(edit earlier, "{name}@example.com", members.no_password(), database).id
  })

  (ann, ben, max, by_app) = (ids[0], ids[1], ids[2], members.allowed_by_app())
  var tx = saved_state.fake_tx(ann, Moment.epoch(), Role.admin.rank())
  swap(edit tx.members, edit earlier.members)
  for id in ids {
    members.set_role(edit tx, id, Role.admin.rank(), by_app, database)
    after.sponsors.put(id, ann)
  }

  match slip {
    :nothing => {}
    :no_sponsor => after.sponsors.remove(max)
    :other_sponsor => after.sponsors.put(max, ben)
    :sponsor_disabled => members.disable(edit tx, ann, by_app, database)
    :sponsor_demoted => members.set_role(edit tx, ann, Role.manager.rank(), by_app, database)
  }

  saved_state.run_rules(State {}, after, edit tx)
  tx.broken_rule is none
}

test "an invitation above buyer rests on the admin who gave its role, while they're still one" {
  slip = each(Slip.all)
  expect may_invite(slip) == (slip is :nothing)
}

test "only staff can change the draft" {
  expect with_sample().allows(:staff, current => current.put_draft(Rulebook {}))
  expect not with_sample().allows(:buyer, current => current.put_draft(Rulebook {}))
}

// Returns whether staff may put `entry` in the draft, once the sample has been published and the
// choice with that code has been deleted.
fn may_come_back(entry: Entry) -> Bool {
  var book = sample.rulebook(), saved = with_sample()
  book.delete(entry.choice.code)
  saved.put_draft(book)
  book.entries.push(entry)
  saved.allows(:staff, current => current.put_draft(book))
}

fn white(code: Code, look: Look) -> Entry {
  Entry { choice: rulebook.new_choice(code, look.part, Details { name: "White", look }) }
}

test "a published code stays with its choice" {
  waterproof = sample.rulebook().entry("WP").choice
  expect may_come_back(Entry { choice: waterproof })
  expect not may_come_back(Entry { choice: waterproof, is_ready: true })
  look: Look = each(:white, :silver)
  expect not may_come_back(white("WP", look))
  expect may_come_back(white("HV", look))

  // Within its part, a choice that's replaced in one change has only been renamed.
  var book = sample.rulebook()
  book.delete("WP")
  book.entries.push(white("WP", look))
  expect with_sample().allows(:staff, current => current.put_draft(book)) == (look.part is :tape)
}

test "no edit gives one part two of the same name" {
  (look, is_new) = (each(Look.red, Look.gold), each(false, true))
  var book = sample.rulebook()
  if not is_new {
    book.delete(if look is :red { "NV" } else { "NI" })
  }

  code: Code = if is_new { "X" } else if look is :red { "NV" } else { "NI" }
  details = Details { name: "red  POLYESTER", look }
  book.entries.push(Entry { choice: rulebook.new_choice(code, look.part, details) })
  expect with_sample().allows(:staff, current => current.put_draft(book))
    == (look.part is not :tape)
}

test "a code that an earlier release let be reused goes with the last choice published" {
  var saved = State {}
  owners = [sample.rulebook().entry("WP").choice, white("WP", each(:white, :silver)).choice]
  for at, choices in [[owners[0]], [owners[1]], [white("X", :white).choice]] {
    saved.editions.put(at + 1, Edition { ..sample_edition(), catalog: Catalog { choices } })
  }

  expect saved.published_codes() == ["WP", "X"]
  expect saved.last_published("WP") == owners[1]
}

test "only a manager can publish" {
  expect with_sample().allows(:manager, current => current.editions.put(2, sample_edition()))
  expect not with_sample().allows(:staff, current => current.editions.put(2, sample_edition()))
}

test "an edition follows the last, and never changes" {
  reworded = Edition { ..sample_edition(), note: "Second thoughts" }
  expect not with_sample().allows(:admin, current => current.editions.put(each(0, 1, 3), reworded))
  expect not with_sample().allows(:admin, current => current.editions.remove(1))
}

test "a new edition has just what the draft approves" {
  var edition = sample_edition()
  match each("missing", "repeated", "drafted") {
    "missing" => _ = edition.catalog.rows.pop()
    "repeated" => edition.catalog.rows.push(copy edition.catalog.rows[0])
    else => edition.catalog.rows[0].tape.push("HV")
  }

  // So that this is the only rule that it breaks.
  edition.changes = changes.between(catalog_of(sample.rulebook()), edition.catalog)
  expect not with_sample().allows(:manager, current => current.editions.put(2, edition))
}

test "an edition's changes are from the one in force" {
  var edition = sample_edition()
  match each("from nothing", "false loss", "drafted") {
    "from nothing" => edition.changes = changes.between(Catalog {}, edition.catalog)
    "false loss" => edition.changes.lost.rows.push(copy edition.catalog.rows[0])
    else => edition.changes.added.push(sample.rulebook().entry("HV").choice)
  }

  expect not with_sample().allows(:manager, current => current.editions.put(2, edition))
}

// The sample is edition 1, and was announced again as edition 2, for 2 April.
fn with_second_at(stage: Stage) -> State {
  var saved = with_sample()
  saved.editions.put(2, sample_edition())
  saved.announcements.put(2, Announcement { starts_on: april(2), stage })
  saved
}

test "an edition is in force from midnight on its start date, unless it's cancelled" {
  midnight = april(2).start_of_day()
  expect [midnight - 1ms, midnight].map(now => with_second_at(:upcoming).number_in_force(now))
    == [1, 2]
  expect with_second_at(:cancelled).number_in_force(midnight) == 1

  // Once its start is saved, a clock that's put back doesn't undo it.
  expect with_second_at(:started).number_in_force(midnight - 1ms) == 2
}

test "a start date is set ahead, with its edition, and never changes" {
  day: time.Day = each(3, 4)
  announced = Announcement { starts_on: april(day) }
  is_added = with_second_at(:started).allows(:manager, day: 3, current => {
    current.editions.put(3, sample_edition())
    current.announcements.put(3, announced)
  })

  expect is_added == (day == 4)
  var saved = with_second_at(:upcoming)
  expect not saved.allows(:admin, day: 1, current => current.announcements.put(2, announced))
  expect not saved.allows(:admin, day: 1, current => current.announcements.remove(2))
  saved.announcements.remove(2)
  expect not saved.allows(:admin, day: 1, current => current.announcements.put(2, announced))
}

test "an edition starts on its date, unless a manager has cancelled it before then" {
  (from, to, role) = (each(Stage.all), each(Stage.all), each(Role.staff, :manager))
  day: time.Day = each(1, 2)
  if from == to { return }
  is_accepted = with_second_at(from).allows(role, day: day, current => {
    current.announcements.put(2, Announcement { starts_on: april(2), stage: to })
  })

  expect is_accepted
    == ((from, to, day, role) is (:upcoming, :started, 2, _) | (:upcoming, :cancelled, 1, :manager))
}

// Returns whether a build would start on three editions, of which this one was announced.
fn may_be_announced(number: Int, stage: Stage) -> Bool {
  var saved = State {}
  for each_number in 1..=3 { saved.editions.put(each_number, sample_edition()) }
  saved.announcements.put(number, Announcement { starts_on: april(2), stage })
  saved.are_announcements_in_place()
}

test may_be_announced {
  1, :started   => false
  2, :upcoming  => false
  2, :cancelled => true
  3, :upcoming  => true
  4, :cancelled => false
}

test "only its owner can change a list of saved zippers" {
  expect with_sample()
    .allows(:buyer, current => current.shortlists.put("bo", Private("bo", Shortlist {})))
  expect not with_sample()
    .allows(:buyer, current => current.shortlists.put("bo", Private("cy", Shortlist {})))
  expect not with_sample()
    .allows(:admin, current => current.shortlists.put("cy", Private("cy", Shortlist {})))
}

// A backup, or another release, could hold rows that no change of ours would have saved.
fn has_sound_numbers(numbers: [Int]) -> Bool {
  var saved = State {}
  for number in numbers { saved.editions.put(number, sample_edition()) }
  saved.is_numbered_in_order()
}

test has_sound_numbers {
  []        => true
  [2, 1, 3] => true
  [2]       => false
  [0, 1]    => false
  [1, 3]    => false
}
