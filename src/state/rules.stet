// The rules that every change has to pass, a table at a time. One that `guard_rule` tests is
// checked on each change, and one that `keeps_rule` tests is proved of every route as well.
part of state

// Whether no row was added, edited or removed. `all_changes` only tests the rows that were, so a
// test that every row fails can only pass if there are none.
fn is_unchanged<K: store.SavedKey, V: Equal + Copy + Owned, By: store.Indexes<K, V>>(
  later: store.Table<K, V, store.InMemory, By>,
  earlier: store.Table<K, V, store.InMemory, By>,
) -> Bool {
  later.all_changes(earlier, (_, _, _) => false)
}

fn check_names(before: State, after: State, edit tx: saved_state.Tx) {
  only_own_name =
    after.names.all_changes(before.names, (member_id, _, _) => member_id == tx.user_id)
  tx.guard_rule(
    "only staff can set someone else's name",
    only_own_name or tx.role >= Role.staff.rank(),
  )
}

fn check_sponsors(before: State, after: State, edit tx: saved_state.Tx) {
  roles_have_sponsor =
    tx.members.new_roles().all(given => after.is_sponsored_by_caller(tx, given.id))
  only_caller_sponsors =
    after.sponsors.all_changes(before.sponsors, (id, _, _) => after.is_sponsored_by_caller(tx, id))
  tx.guard_rule(
    "an invitation above buyer rests on whoever last gave its role",
    roles_have_sponsor and only_caller_sponsors,
  )

  sponsors_are_admins = after.sponsors.all().values().all(id => may_sponsor(tx.members, id))
  tx.guard_rule("an invitation only rests on an admin who isn't disabled", sponsors_are_admins)
}

fn check_shortlists(before: State, after: State, edit tx: saved_state.Tx) {
  only_own_list = after.shortlists.all_changes(before.shortlists, (user_id, _, list) => {
    user_id == tx.user_id and (list?.owner else user_id) == user_id
  })

  kept_only_own_list =
    tx.keeps_rule("only its owner can change a list of saved zippers", only_own_list)
  proved require kept_only_own_list
}

fn check_rulebook(before: State, after: State, edit tx: saved_state.Tx) {
  if is_unchanged(after.rulebook, before.rulebook) { return }

  kept_draft = tx.keeps_rule("only staff can change the draft", tx.role >= Role.staff.rank())
  proved require kept_draft

  (earlier, later) = (before.unguarded_draft(), after.unguarded_draft())
  codes_keep_meaning = later.entries.all(entry => before.may_have_its_code(entry, earlier))
  kept_codes = tx.keeps_rule("a published code stays with its choice", codes_keep_meaning)
  proved require kept_codes

  names_stay_apart = later.has_no_new_twins(earlier)
  kept_names = tx.keeps_rule("no edit gives one part two of the same name", names_stay_apart)
  proved require kept_names
}

fn check_editions(before: State, after: State, edit tx: saved_state.Tx) {
  if is_unchanged(after.editions, before.editions) { return }

  kept_publisher = tx.keeps_rule("only a manager can publish", tx.role >= Role.manager.rank())
  proved require kept_publisher

  only_adds_next = after.editions.all_changes(before.editions, (number, earlier, _) => {
    earlier is none and number == before.editions.size() + 1
  })

  kept_history = tx.keeps_rule("an edition follows the last, and never changes", only_adds_next)
  proved require kept_history

  // catalog_of is proved to offer each approved combination once, and nothing else.
  is_from_draft = after.editions.all_changes(before.editions, (_, _, edition) => {
    edition?.catalog == catalog_of(before.unguarded_draft())
  })

  kept_exact = tx.keeps_rule("a new edition has just what the draft approves", is_from_draft)
  proved require kept_exact

  // The changes are public too, and this way they can only tell what the two tables do.
  has_true_changes = after.editions.all_changes(before.editions, (_, _, edition) => {
    edition is some(new)
      and new.changes == changes.between(before.table_in_force(tx.now), new.catalog)
  })

  kept_changes = tx.keeps_rule("an edition's changes are from the one in force", has_true_changes)
  proved require kept_changes
}

fn check_announcements(before: State, after: State, edit tx: saved_state.Tx) {
  dates_are_fixed = after.announcements.all_changes(
    before.announcements,
    (number, earlier, later) => {
      later is some(announced) and match earlier {
        none => number > before.editions.size() and announced.stage_at(tx.now) is :upcoming
        some(was) => announced.starts_on == was.starts_on
      }
    },
  )

  kept_dates =
    tx.keeps_rule("a start date is set ahead, with its edition, and never changes", dates_are_fixed)
  proved require kept_dates

  stages_follow = after.announcements.all_changes(before.announcements, (_, earlier, later) => {
    stage = earlier?.stage_at(tx.now) else return true
    later?.stage == stage
      or (stage is :upcoming and later?.stage == :cancelled and tx.role >= Role.manager.rank())
  })

  kept_stages = tx.keeps_rule(
    "an edition starts on its date, unless a manager has cancelled it before then",
    stages_follow,
  )
  proved require kept_stages
}
