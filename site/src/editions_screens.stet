// The list of editions, and what changed in each.
import ../../share/dates { moment_text }
import ../../src/editions
import ./cancel_button { CancelButton }
import ./changes_view { ChangesView }
import ./edition_status { Signpost, StatusLine }
import ./layout { Shell }
import ./table_screen { NothingPublished, Sheet }

view EditionsScreen() at "/editions" in Shell {
  live history = await Server.editions.history()

  <title>"Editions"</title>
  if @history.is_empty() {
    <NothingPublished/>
  } else {
    <header>
      <hgroup>
        <h1>"Editions"</h1>
        <p>
          "Every table that we've published, and what changed. Please order from the one in force."
        </p>
      </hgroup>
    </header>
    <ol class="list">
      for summary in @history { <EditionRow summary={summary}/> }
    </ol>
  }
}

view EditionRow(summary: editions.Summary) {
  <li>
    <div>
      <h2><a href="/editions/{summary.number}">"Edition {summary.number}"</a></h2>
      <p><StatusLine status={summary.status} starts_on={summary.starts_on}/></p>
      if not summary.note.is_blank() { <p class="note">{summary.note}</p> }
      <small>
        "{summary.zipper_count.with_noun("zipper", "zippers")} · published {moment_text(summary.published_at)}"
        if summary.publisher is some(name) { " · by {name}" }
      </small>
      if summary.may_cancel { <p><CancelButton number={summary.number}/></p> }
    </div>
    if summary.gained > 0 {
      <span class="badge success">"{summary.gained.with_commas()} gained"</span>
    }
    if summary.lost > 0 {
      <span class="badge danger">"{summary.lost.with_commas()} lost"</span>
    }
  </li>
}

view ChangesScreen(number: Int) at "/editions/{number}" in Shell {
  live record = await Server.editions.numbered(number)

  <title>"Edition {number}"</title>
  <header>
    <hgroup>
      <h1>"Changes in edition {number}"</h1>
      <p>
        "Published {moment_text(@record.edition.published_at)}"
        if @record.compared_with is some(earlier) { " · compared with edition {earlier}" }
      </p>
      <p><StatusLine status={@record.edition.status} starts_on={@record.edition.starts_on}/></p>
    </hgroup>
    <a class="button screen-only" href="/editions/{number}/table">"See its whole table"</a>
  </header>
  <Signpost edition={@record.edition}/>
  if not @record.note.is_blank() { <blockquote class="note">{@record.note}</blockquote> }
  <ChangesView difference={@record.changes} offered={@record.edition.catalog}/>
}

view EditionTable(number: Int) at "/editions/{number}/table" in Shell {
  live record = await Server.editions.numbered(number)

  <title>"Ordering table, edition {number}"</title>
  <Sheet edition={@record.edition}/>
}
