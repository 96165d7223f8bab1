// The list of editions, and what changed in each.
import locale
import ../../src/editions
import ./changes_view { ChangesView }
import ./layout { Shell }
import ./table_screen { NothingPublished, Sheet }

view EditionsScreen() at "/editions" in Shell {
  live history = await Server.editions.history()

  <title>"Editions"</title>
  if @history.is_empty() {
    <NothingPublished/>
  } else {
    <header>
      <hgroup>
        <h1>"Editions"</h1>
        <p>"Every table that we've published, and what changed. Please order from the latest."</p>
      </hgroup>
    </header>
    <ol class="list">
      for at, summary in @history { <EditionRow summary={summary} is_latest={at == 0}/> }
    </ol>
  }
}

view EditionRow(summary: editions.Summary, is_latest: Bool) {
  <li>
    <div>
      <h2 class="row">
        <a href="/editions/{summary.number}">"Edition {summary.number}"</a>
        if is_latest { <span class="badge primary">"Latest"</span> }
      </h2>
      if not summary.note.is_blank() { <p class="note">{summary.note}</p> }
      <small>
        "{summary.zipper_count.with_noun("zipper", "zippers")} · {locale.date_time(summary.published_at)}"
        if summary.publisher is some(name) { " · by {name}" }
      </small>
    </div>
    if summary.gained > 0 {
      <span class="badge success">"{summary.gained.with_commas()} gained"</span>
    }
    if summary.lost > 0 {
      <span class="badge danger">"{summary.lost.with_commas()} lost"</span>
    }
  </li>
}

view ChangesScreen(number: Int) at "/editions/{number}" in Shell {
  live record = await Server.editions.numbered(number)

  <title>"Edition {number}"</title>
  <header>
    <hgroup>
      <h1>"What changed in edition {number}"</h1>
      <p>"Published {locale.date_time(@record.edition.published_at)}"</p>
    </hgroup>
    <a class="button" href="/editions/{number}/table">"See its whole table"</a>
  </header>
  if not @record.note.is_blank() { <blockquote class="note">{@record.note}</blockquote> }
  <ChangesView difference={@record.changes}/>
}

view EditionTable(number: Int) at "/editions/{number}/table" in Shell {
  live record = await Server.editions.numbered(number)

  <title>"Ordering table, edition {number}"</title>
  if number < @record.latest_number {
    <p class="alert warning">
      <span>
        "This edition has been replaced. Please order from "
        <a href="/table">"edition {@record.latest_number}"</a>"."
      </span>
    </p>
  }
  <Sheet edition={@record.edition}/>
}
