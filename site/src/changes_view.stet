// What's gained and lost from one edition to the next.
import unicode
import ../../share/catalog { Catalog, combination_count }
import ../../share/choices { Choice, Details }
import ../../share/naming { single_spaced }
import ../../src/changes { Changes, Rewording }
import ./loss_summary { LossSummary }
import ./rows_table { Named, RowsTable }

pub fn zippers_in(listing: Catalog) -> Text {
  combination_count(listing.rows).with_noun("zipper", "zippers")
}

// If it's given the table that the changes lead to, it sums up the losses above their rows.
pub view ChangesView(difference: Changes, offered: Catalog? = none) {
  live choice_changes = difference.added.size + difference.dropped.size + difference.reworded.size

  if @choice_changes + difference.lost.rows.size + difference.gained.rows.size == 0 {
    <p class="muted">
      "The same zippers are on offer. Only the order of the choices is different."
    </p>
  }
  if not difference.lost.rows.is_empty() {
    <section class="change lost">
      <h2>"{zippers_in(difference.lost)} lost"</h2>
      if offered is some(table) { <LossSummary lost={difference.lost} offered={table}/> }
      <RowsTable listing={difference.lost} label="Lost"/>
    </section>
  }
  if not difference.gained.rows.is_empty() {
    <section class="change gained">
      <h2>"{zippers_in(difference.gained)} gained"</h2>
      <RowsTable listing={difference.gained} label="Gained"/>
    </section>
  }
  if @choice_changes > 0 {
    <section>
      <h2>"Changes to the choices"</h2>
      <dl class="choice-lists">
        <ChoiceList label="New" listed={difference.added}/>
        <ChoiceList label="Dropped" listed={difference.dropped}/>
        for change in difference.reworded key change.after.code { <Reworded change={change}/> }
      </dl>
    </section>
  }
}

// One line of a `choice-lists`, which is left out if it has no choices.
pub view ChoiceList(label: Str, listed: List<Choice>) {
  if not listed.is_empty() {
    <dt>{label}</dt>
    <dd aria-label={label}>
      for choice in listed { <Named choice={choice}/> }
    </dd>
  }
}

// Whether the names or the descriptions still differ once they're both tidied in this way.
fn differ(a: Details, b: Details, tidy: fn(Str) -> Text) -> Bool {
  tidy(a.name) != tidy(b.name) or tidy(a.description) != tidy(b.description)
}

view Reworded(change: Rewording) {
  live before = change.before.details
  live after = change.after.details

  <dt>"Edited"</dt>
  <dd aria-label="Edited">
    // A reader can't see how words are spaced, or how an accent is typed.
    if differ(@before, @after, words => unicode.nfc(single_spaced(words))) {
      <Described choice={change.before}/>
      <span class="muted">" becomes "</span>
      <Described choice={change.after}/>
    } else {
      <Named choice={change.after}/>
      if differ(@before, @after, unicode.nfc) {
        <span>" The spacing of its words has changed."</span>
      }
      if differ(@before, @after, single_spaced) {
        <span>" An accent is typed in another way."</span>
      }
    }
    if @before.look != @after.look {
      <span>" Its picture has changed from {@before.look.label} to {@after.look.label}."</span>
    }
  </dd>
}

view Described(choice: Choice) {
  <span class="row">
    <Named choice={choice}/>
    if not choice.details.description.is_blank() {
      <small>" “{choice.details.description}”"</small>
    }
  </span>
}
