// What's gained and lost from one edition to the next.
import unicode
import ../../share/catalog { Catalog, combination_count }
import ../../share/choices { Choice, Details }
import ../../share/naming { single_spaced }
import ../../src/changes { Changes, Rewording }
import ./loss_summary { LossSummary }
import ./rows_table { Named, RowsTable }

pub fn zippers_in(listing: Catalog) -> Text {
  combination_count(listing.rows).with_noun("zipper", "zippers")
}

// If it's given the table that the changes lead to, it sums up the losses above their rows.
pub view ChangesView(difference: Changes, offered: Catalog? = none) {
  live choice_changes = difference.added.size + difference.dropped.size + difference.reworded.size

  if @choice_changes + difference.lost.rows.size + difference.gained.rows.size == 0 {
    <p class="muted">
      "The same zippers are on offer. Only the order of the choices is different."
    </p>
  }
  if not difference.lost.rows.is_empty() {
    <section class="change lost">
      <h2>"{zippers_in(difference.lost)} lost"</h2>
      if offered is some(table) { <LossSummary lost={difference.lost} offered={table}/> }
      <RowsTable listing={difference.lost} label="Lost"/>
    </section>
  }
  if not difference.gained.rows.is_empty() {
    <section class="change gained">
      <h2>"{zippers_in(difference.gained)} gained"</h2>
      <RowsTable listing={difference.gained} label="Gained"/>
    </section>
  }
  if @choice_changes > 0 {
    <section>
      <h2>"Changes to the choices"</h2>
      <dl class="choice-lists">
        <ChoiceList label="New" listed={difference.added}/>
        <ChoiceList label="Dropped" listed={difference.dropped}/>
        for change in difference.reworded key change.after.code { <Reworded change={change}/> }
      </dl>
    </section>
  }
}

// One line of a `choice-lists`, which is left out if it has no choices.
pub view ChoiceList(label: Str, listed: List<Choice>) {
  if not listed.is_empty() {
    <dt>{label}</dt>
    <dd aria-label={label}>
      for choice in listed { <Named choice={choice}/> }
    </dd>
  }
}

// A reader can't see how words are spaced, or how an accent is typed, so those are told in words.
type TextChange = visible | unseen(is_respaced: Bool, is_reaccented: Bool)

fn text_change(before: Details, after: Details) -> TextChange {
  if differ(before, after, words => unicode.nfc(single_spaced(words))) { return :visible }

  // Only those two can differ now, so whatever is left once one is evened out must be the other.
  differs_apart_from_accents = differ(before, after, unicode.nfc)
  differs_apart_from_spacing = differ(before, after, single_spaced)
  :unseen(is_respaced: differs_apart_from_accents, is_reaccented: differs_apart_from_spacing)
}

// Whether the names or the descriptions still differ once they're both evened out in this way.
fn differ(a: Details, b: Details, even_out: fn(Str) -> Text) -> Bool {
  even_out(a.name) != even_out(b.name) or even_out(a.description) != even_out(b.description)
}

view Reworded(change: Rewording) {
  live before = change.before.details
  live after = change.after.details

  <dt>"Edited"</dt>
  <dd aria-label="Edited">
    match text_change(@before, @after) {
      :visible => {
        <Described choice={change.before}/>
        <span class="muted">" becomes "</span>
        <Described choice={change.after}/>
      }
      :unseen(is_respaced, is_reaccented) => {
        <Named choice={change.after}/>
        if is_respaced { <span>" The spacing of its words has changed."</span> }
        if is_reaccented { <span>" An accent is typed in another way."</span> }
      }
    }
    if @before.look != @after.look {
      <span>" Its picture has changed from {@before.look.label} to {@after.look.label}."</span>
    }
  </dd>
}

view Described(choice: Choice) {
  <span class="row">
    <Named choice={choice}/>
    if not choice.details.description.is_blank() {
      <small>" “{choice.details.description}”"</small>
    }
  </span>
}
