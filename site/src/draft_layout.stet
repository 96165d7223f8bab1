// What goes around the screens that work on the draft.
import icons { Icon }
import router
import ../../src/publishing
import ./layout { Shell }
import ../../src/draft

pub view DraftLayout(children: view()) in Shell {
  // Anyone but staff is refused here, before any of this is drawn.
  live overview = await Server.draft.overview()
  live totals = Server.publishing.totals()
  live step = router.segments().get(1) else ""

  <header>
    <hgroup>
      <h1>"The next edition"</h1>
      <p class="private">
        <Icon name={icons.lock}/>"Buyers see none of this until a manager publishes it."
      </p>
    </hgroup>
    if @totals is some(totals) {
      <p class="totals row" role="status">
        <strong>
          "{totals.zippers.with_noun("zipper", "zippers")} in {totals.rows.with_noun("row", "rows")}"
        </strong>
        if totals.gained > 0 {
          <span class="badge success">"{totals.gained.with_commas()} gained"</span>
        }
        if totals.lost > 0 {
          <span class="badge danger">"{totals.lost.with_commas()} lost"</span>
        }
      </p>
    }
  </header>
  <nav class="steps" aria-label="Draft">
    <a href="/draft" aria-current={if @step == "" { "page" }}>
      "Choices" <span class="badge">"{@overview.choices.size}"</span>
    </a>
    <a href="/draft/clashes" aria-current={if @step == "clashes" { "page" }}>
      "Clashes" <span class="badge">"{@overview.clashes.size}"</span>
    </a>
    <a href="/draft/demand" aria-current={if @step == "demand" { "page" }}>
      "Buyers' lists"
    </a>
    <a href="/draft/review" aria-current={if @step == "review" { "page" }}>
      <span>"Review"<span class="wide-only">" and publish"</span></span>
    </a>
  </nav>
  children()
}
