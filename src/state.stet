// What the server saves. Rows are held in memory, and each change is synced to a log on disk before
// the reply is sent. The parts in state/ have what's worked out from the rows, and their rules.
import time
import server/members
import server/private_rows { Private }
import server/saved_state
import server/store
import ../share/catalog { Catalog }
import ../share/choices { Choice, Code }
import ../share/offer { Offer, Upcoming }
import ../share/rows { Combination }
import ./changes { Changes }
import ./roles { Role }
import ./rulebook { Entry, Rulebook }
import ./typesetting { catalog_of }

part state/codes, state/in_force, state/numbering, state/rules, state/sponsors

// A form shows the message that follows each `where`.
pub type UserName = Text
  where not it.is_blank() and it.char_count() <= 100, "Enter a name of up to 100 characters."

pub type EditionNote = Text where it.char_count() <= 500, "Keep the note to 500 characters."

// `changes` is saved so that no visitor's request has to work it out.
pub data Edition {
  catalog: Catalog,
  changes: Changes,
  note: EditionNote,
  published_at: Moment,
  publisher_id: Text,
}

pub data EditionIndexes { code: store.Index<Code> }

pub EditionIndexes is store.Indexes<Int, Edition> {
  fn add_keys(edit self, _number: Int, edition: Edition) {
    claim every code: Code {
      @code.has(code)
        == ((old @code).has(code) or any choice in edition.catalog.choices { choice.code == code })
    }

    for choice in edition.catalog.choices { @code.add(choice.code) }
  }
}

pub type Stage = upcoming | started | cancelled

// The start date of an edition that was published ahead of it, and what has become of that.
pub data Announcement { starts_on: time.Date, stage: Stage = :upcoming }

// An edition starts on time, whether or not that has been saved yet.
pub fn Announcement.stage_at(self, now: Moment) -> Stage {
  if @stage is :upcoming and @starts_on.start_of_day() <= now { :started } else { @stage }
}

pub data AnnouncementIndexes { start: store.Due }

pub AnnouncementIndexes is store.Indexes<Int, Announcement> {
  fn add_keys(edit self, _number: Int, announced: Announcement) {
    if announced.stage is :upcoming { @start.add(announced.starts_on.start_of_day()) }
  }
}

pub type Announcements = store.Table<Int, Announcement, store.InMemory, AnnouncementIndexes>

pub type Label = Text where it.char_count() <= 60, "Keep the label to 60 characters."

// `edition` is the one that was in force when this was saved.
pub data SavedZipper { combination: Combination, edition: Int, label: Label = "" }

pub const max_saved = 100

pub data Shortlist { zippers: List<SavedZipper> = [] } where zippers.size <= max_saved

// The key and the owner of the one rulebook.
pub const plant = "plant"

pub type State {
  // By user id. Show these to others, and not email addresses.
  pub names: store.Table<Text, UserName> = store.Table(),

  // For each invitation to a role above buyer, the id of the admin whom it rests on, by the invited
  // member's id. Older invitations have none, and a row means nothing once its member has accepted.
  pub sponsors: store.Table<Text, Text> = store.Table(),

  // The whole draft is one row, since a table's keys aren't private and would give its codes away.
  pub rulebook: store.Table<Text, Private<Rulebook>> = store.Table(),

  // By number, from 1, so the newest one's number is the table's size.
  pub editions: store.Table<Int, Edition, store.InMemory, EditionIndexes> = store.Table(),

  // By edition's number. An edition that has none started when it was published.
  pub announcements: Announcements = store.Table(),
  pub shortlists: store.Table<Text, Private<Shortlist>> = store.Table(),  // by user id
}

pub State is store.Tables

// This asks nobody's permission. main.stet lists the functions that may call it.
pub fn State.unguarded_draft(self) -> Rulebook {
  stored = @rulebook.get(plant) else return Rulebook {}
  copy stored.read(private_rows.read_as(stored.owner)) else never
}

pub const database = saved_state.Database<State>.new()

// Users sign in with an email address that they've shown is theirs. Their session is in a cookie.
pub const store_options: saved_state.Options = saved_state.Options {
  members: members.Options {
    token_transport: :cookie,
    names: :confirmed_emails,
    // So that an admin who leaves can be removed by another. Any admin can then demote or disable
    // the rest.
    top_role: Role.admin.rank(),
  },
}

pub State is saved_state.Stored {
  keeps_members = true
  keeps_jobs = true
  staff_role = Role.staff.rank()  // The lowest rank for an export that takes `Staff`.

  // This runs after every change, and on the saved rows when a new build starts.
  fn invariants(before: State, after: State, edit checks: saved_state.Checks) {
    checks.guard_rule(
      "the editions are numbered from 1, with no gaps",
      after.is_numbered_in_order(),
    )
    checks.guard_rule(
      "the first edition starts at once, and only the newest can be upcoming",
      after.are_announcements_in_place(),
    )
    proved require if before.is_valid() and checks.have_passed() { after.is_valid() }
  }

  // This runs after every change, whichever mutation, job or sign-up made it. If a rule is broken,
  // nothing is saved. state.tests breaks each of them on purpose.
  fn rules(before: State, after: State, edit tx: saved_state.Tx) {
    // A new table won't compile until it's listed here. Give it a function in state/rules.stet.
    State { names: _, sponsors: _, rulebook: _, editions: _, announcements: _, shortlists: _ } =
      after

    check_names(before, after, edit tx)
    check_sponsors(before, after, edit tx)
    check_rulebook(before, after, edit tx)
    check_editions(before, after, edit tx)
    check_announcements(before, after, edit tx)
    check_shortlists(before, after, edit tx)

    // Each route has to prove those functions' `proved require` lines, but they only get past a
    // function that has one of its own (stet doc SPEC.18.2).
    proved require true
  }
}
