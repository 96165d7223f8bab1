// What the server saves. Rows are held in memory, and each change is synced to a log on disk before
// the reply is sent. The parts in state/ have what's worked out from the rows, and their rules.
import time
import server/members
import server/private_rows { Private }
import server/saved_state
import server/store
import ../share/catalog { Catalog }
import ../share/choices { Choice, Code }
import ../share/dates { Upcoming }
import ../share/rows { Combination }
import ./changes { Changes }
import ./roles { Role }
import ./rulebook { Entry, Rulebook }
import ./typesetting { catalog_of }

part state/codes, state/in_force, state/numbering, state/sponsors

// A form shows the message that follows each `where`.
pub type UserName = Text
  where not it.is_blank() and it.char_count() <= 100, "Enter a name of up to 100 characters."

pub type EditionNote = Text where it.char_count() <= 500, "Keep the note to 500 characters."

// `changes` is saved so that no visitor's request has to work it out.
pub data Edition {
  catalog: Catalog,
  changes: Changes,
  note: EditionNote,
  published_at: Moment,
  publisher_id: Text,
}

pub data EditionIndexes { code: store.Index<Code> }

pub EditionIndexes is store.Indexes<Int, Edition> {
  fn add_keys(edit self, _number: Int, edition: Edition) {
    claim every code: Code {
      @code.has(code)
        == ((old @code).has(code) or any choice in edition.catalog.choices { choice.code == code })
    }

    for choice in edition.catalog.choices { @code.add(choice.code) }
  }
}

pub type Stage = upcoming | started | cancelled

// The start date of an edition that was published ahead of it, and what has become of that.
pub data Announcement { starts_on: time.Date, stage: Stage = :upcoming }

// An edition starts on time, whether or not that has been saved yet.
pub fn Announcement.stage_at(self, now: Moment) -> Stage {
  if @stage is :upcoming and @starts_on.start_of_day() <= now { :started } else { @stage }
}

pub data AnnouncementIndexes { start: store.Due }

pub AnnouncementIndexes is store.Indexes<Int, Announcement> {
  fn add_keys(edit self, _number: Int, announced: Announcement) {
    if announced.stage is :upcoming { @start.add(announced.starts_on.start_of_day()) }
  }
}

pub type Announcements = store.Table<Int, Announcement, store.InMemory, AnnouncementIndexes>

pub type Label = Text where it.char_count() <= 60, "Keep the label to 60 characters."

// `edition` is the one that was in force when this was saved.
pub data SavedZipper { combination: Combination, edition: Int, label: Label = "" }

pub const max_saved = 100

pub data Shortlist { zippers: List<SavedZipper> = [] } where zippers.size <= max_saved

// The key and the owner of the one rulebook.
pub const plant = "plant"

pub type State {
  // By user id. Show these to others, and not email addresses.
  pub names: store.Table<Text, UserName> = store.Table(),

  // For each invitation to a role above buyer, the id of the admin whom it rests on, by the invited
  // member's id. Older invitations have none, and a row means nothing once its member has accepted.
  pub sponsors: store.Table<Text, Text> = store.Table(),

  // The whole draft is one row, since a table's keys aren't private and would give its codes away.
  pub rulebook: store.Table<Text, Private<Rulebook>> = store.Table(),

  // By number, from 1, so the newest one's number is the table's size.
  pub editions: store.Table<Int, Edition, store.InMemory, EditionIndexes> = store.Table(),

  // By edition's number. An edition that has none started when it was published.
  pub announcements: Announcements = store.Table(),
  pub shortlists: store.Table<Text, Private<Shortlist>> = store.Table(),  // by user id
}

pub State is store.Tables

// This asks nobody's permission. main.stet lists the functions that may call it.
pub fn State.unguarded_draft(self) -> Rulebook {
  stored = @rulebook.get(plant) else return Rulebook {}
  copy stored.read(private_rows.read_as(stored.owner)) else never
}

pub const database = saved_state.Database<State>.new()

// Users sign in with an email address that they've shown is theirs. Their session is in a cookie.
pub const store_options: saved_state.Options = saved_state.Options {
  members: members.Options {
    token_transport: :cookie,
    names: :confirmed_emails,
    // So that an admin who leaves can be removed by another. Any admin can then demote or disable
    // the rest.
    top_role: Role.admin.rank(),
  },
}

pub State is saved_state.Stored {
  keeps_members = true
  keeps_jobs = true
  staff_role = Role.staff.rank()  // The lowest rank for an export that takes `Staff`.

  // This runs after every change, and on the saved rows when a new build starts.
  fn invariants(before: State, after: State, edit checks: saved_state.Checks) {
    checks.guard_rule(
      "the editions are numbered from 1, with no gaps",
      after.is_numbered_in_order(),
    )
    checks.guard_rule(
      "the first edition starts at once, and only the newest can be upcoming",
      after.are_announcements_in_place(),
    )
    proved require if before.is_valid() and checks.have_passed() { after.is_valid() }
  }

  // This runs after every change, whichever mutation, job or sign-up made it. If a rule is broken,
  // nothing is saved. state.tests breaks each of them on purpose.
  fn rules(before: State, after: State, edit tx: saved_state.Tx) {
    // A new table won't compile until it's listed here. Give it a rule, or write `name: _`.
    State { names, sponsors, rulebook, editions, announcements, shortlists } = after

    only_own_name = names.all_changes(before.names, (member_id, _, _) => member_id == tx.user_id)
    tx.guard_rule(
      "only staff can set someone else's name",
      only_own_name or tx.role >= Role.staff.rank(),
    )

    roles_have_sponsor =
      tx.members.new_roles().all(given => after.is_sponsored_by_caller(tx, given.id))
    only_caller_sponsors =
      sponsors.all_changes(before.sponsors, (id, _, _) => after.is_sponsored_by_caller(tx, id))
    tx.guard_rule(
      "an invitation above buyer rests on whoever last gave its role",
      roles_have_sponsor and only_caller_sponsors,
    )

    sponsors_are_admins = sponsors.all().values().all(id => may_sponsor(tx.members, id))
    tx.guard_rule("an invitation only rests on an admin who isn't disabled", sponsors_are_admins)

    only_own_list = shortlists.all_changes(before.shortlists, (user_id, _, list) => {
      user_id == tx.user_id and (list?.owner else user_id) == user_id
    })

    kept_only_own_list =
      tx.keeps_rule("only its owner can change a list of saved zippers", only_own_list)
    proved require kept_only_own_list

    draft_is_untouched = rulebook.all_changes(before.rulebook, (_, _, _) => false)
    kept_draft = tx.keeps_rule(
      "only staff can change the draft",
      draft_is_untouched or tx.role >= Role.staff.rank(),
    )
    proved require kept_draft

    codes_keep_meaning = rulebook.all_changes(before.rulebook, (_, _, _) => {
      earlier = before.unguarded_draft()
      after.unguarded_draft().entries.all(entry => before.may_have_its_code(entry, earlier))
    })

    kept_codes = tx.keeps_rule("a published code stays with its choice", codes_keep_meaning)
    proved require kept_codes

    names_stay_apart = rulebook.all_changes(before.rulebook, (_, _, _) => {
      after.unguarded_draft().has_no_new_twins(before.unguarded_draft())
    })

    kept_names = tx.keeps_rule("no edit gives one part two of the same name", names_stay_apart)
    proved require kept_names

    nothing_is_published = editions.all_changes(before.editions, (_, _, _) => false)
    kept_publisher = tx.keeps_rule(
      "only a manager can publish",
      nothing_is_published or tx.role >= Role.manager.rank(),
    )
    proved require kept_publisher

    only_adds_next = editions.all_changes(before.editions, (number, earlier, _) => {
      earlier is none and number == before.editions.size() + 1
    })

    kept_history = tx.keeps_rule("an edition follows the last, and never changes", only_adds_next)
    proved require kept_history

    dates_are_fixed = announcements.all_changes(before.announcements, (number, earlier, later) => {
      later is some(announced) and match earlier {
        none => number > before.editions.size() and announced.stage_at(tx.now) is :upcoming
        some(was) => announced.starts_on == was.starts_on
      }
    })

    kept_dates = tx.keeps_rule(
      "a start date is set ahead, with its edition, and never changes",
      dates_are_fixed,
    )
    proved require kept_dates

    stages_follow = announcements.all_changes(before.announcements, (_, earlier, later) => {
      stage = earlier?.stage_at(tx.now) else return true
      later?.stage == stage
        or (stage is :upcoming and later?.stage == :cancelled and tx.role >= Role.manager.rank())
    })

    kept_stages = tx.keeps_rule(
      "an edition starts on its date, unless a manager has cancelled it before then",
      stages_follow,
    )
    proved require kept_stages

    // catalog_of is proved to offer each approved combination once, and nothing else.
    is_from_draft = editions.all_changes(before.editions, (_, _, edition) => {
      edition?.catalog == catalog_of(before.unguarded_draft())
    })

    kept_exact = tx.keeps_rule("a new edition has just what the draft approves", is_from_draft)
    proved require kept_exact

    // The changes are public too, and this way they can only tell what the two tables do.
    has_true_changes = editions.all_changes(before.editions, (_, _, edition) => {
      edition is some(new)
        and new.changes == changes.between(before.table_in_force(tx.now), new.catalog)
    })

    kept_changes = tx.keeps_rule("an edition's changes are from the one in force", has_true_changes)
    proved require kept_changes
  }
}
