// The ordering table, laid out to be read on a screen or printed.
import icons { Icon }
import ../../share/catalog { combination_count }
import ../../share/choices { Part }
import ../../share/dates { moment_text }
import ../../src/editions { PublicEdition }
import ./edition_status { Signpost, StatusLine }
import ./layout { Shell }
import ./rows_table { Named, RowsTable }

view TableScreen() at "/table" in Shell {
  live in_force = await Server.editions.latest()

  <title>"Ordering table"</title>
  if @in_force is some(edition) { <Sheet edition={edition}/> } else { <NothingPublished/> }
}

pub view NothingPublished(children: view()) {
  <div class="empty">
    <Icon name={icons.book_open}/>
    <h1>"The first edition is on its way"</h1>
    <p>"The plant hasn't published its ordering table yet."</p>
    children()
  </div>
}

pub view Sheet(edition: PublicEdition) {
  live listing = edition.catalog
  live zippers = combination_count(@listing.rows).with_noun("zipper", "zippers")

  <header>
    <hgroup>
      <h1>"Zipper ordering table"</h1>
      <p>
        "Edition {edition.number} · published {moment_text(edition.published_at)} · "
        "{@zippers} in {@listing.rows.size.with_noun("row", "rows")}"
      </p>
      <p><StatusLine status={edition.status} starts_on={edition.starts_on}/></p>
    </hgroup>
    <button class="screen-only" on.click={Window.print()}>
      <Icon name={icons.printer}/>"Print"
    </button>
  </header>
  <Signpost edition={edition}/>
  <p class="how-to">
    <strong>"Stay within one row, and take one choice from each column. "</strong>
    if edition.status is :in_force {
      "We can make every zipper that you get that way, and no others. To order, join the four codes"
    } else {
      "This edition lists every zipper that you get that way, and no others. An order code joins the four codes"
    }
    if @listing.rows.first()?.combinations().first() is some(example) {
      ", as in "<code>{example.order_code()}</code>
    }
    "."
  </p>
  <RowsTable listing={@listing} label="Ordering table" is_edition/>
  <section class="key">
    <h2>"About the choices"</h2>
    <div class="columns">
      for part in Part.all {
        <div>
          <h3>{part.label}</h3>
          <dl>
            for choice in @listing.choices if choice.part == part {
              <dt><Named choice={choice}/></dt>
              <dd>{choice.details.description}</dd>
            }
          </dl>
        </div>
      }
    </div>
  </section>
}
