// The list of editions, and what changed in each.
import ../../share/dates { moment_text }
import ../../src/editions
import ./cancel_button { CancelButton }
import ./changes_view { ChangesView }
import ./edition_status { Signpost, StatusLine }
import ./layout { Shell }
import ./table_screen { NothingPublished, Sheet }

view EditionsScreen() at "/editions" in Shell {
  live history = await Server.editions.history()

  <title>"Editions"</title>
  if @history.is_empty() {
    <NothingPublished/>
  } else {
    <header>
      <hgroup>
        <h1>"Editions"</h1>
        <p>
          "Every table that we've published, and what changed. Please order from the one in force."
        </p>
      </hgroup>
    </header>
    <ol class="list">
      for listed in @history { <EditionRow listed={listed}/> }
    </ol>
  }
}

view EditionRow(listed: editions.ListedEdition) {
  <li>
    <div>
      <h2><a href="/editions/{listed.number}">"Edition {listed.number}"</a></h2>
      <p><StatusLine status={listed.status} starts_on={listed.starts_on}/></p>
      if not listed.note.is_blank() { <p class="note">{listed.note}</p> }
      <small>
        "{listed.zipper_count.with_noun("zipper", "zippers")} · published {moment_text(listed.published_at)}"
        if listed.publisher is some(name) { " · by {name}" }
      </small>
      if listed.may_cancel { <p><CancelButton number={listed.number}/></p> }
    </div>
    if listed.gained > 0 {
      <span class="badge success">"{listed.gained.with_commas()} gained"</span>
    }
    if listed.lost > 0 {
      <span class="badge danger">"{listed.lost.with_commas()} lost"</span>
    }
  </li>
}

view ChangesScreen(number: Int) at "/editions/{number}" in Shell {
  live record = await Server.editions.numbered(number)

  <title>"Edition {number}"</title>
  <header>
    <hgroup>
      <h1>"Changes in edition {number}"</h1>
      <p>
        "Published {moment_text(@record.edition.published_at)}"
        if @record.compared_with is some(earlier) { " · compared with edition {earlier}" }
      </p>
      <p><StatusLine status={@record.edition.status} starts_on={@record.edition.starts_on}/></p>
    </hgroup>
    <a class="button screen-only" href="/editions/{number}/table">"See its whole table"</a>
  </header>
  <Signpost edition={@record.edition}/>
  if not @record.note.is_blank() { <blockquote class="note">{@record.note}</blockquote> }
  <ChangesView difference={@record.changes} offered={@record.edition.catalog}/>
}

view EditionTable(number: Int) at "/editions/{number}/table" in Shell {
  live record = await Server.editions.numbered(number)

  <title>"Ordering table, edition {number}"</title>
  <Sheet edition={@record.edition}/>
}
