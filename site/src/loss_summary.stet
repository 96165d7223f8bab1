// The choices and pairs that an edition has lost, in a line each. Each choice has its code, since
// a new one may have taken its name.
import ../../share/catalog { Catalog, combination_count }
import ../../share/losses { Loss }
import ../../share/naming { Names }

pub view LossSummary(lost: Catalog, offered: Catalog) {
  live lines = losses.summary(lost, offered)
  live names = Names.among(lost.choices, beside: offered.choices)

  <div class="loss-summary">
    <h3>"Not in this edition"</h3>
    <ul class="list">
      for at, Loss { gone, count } in @lines key at {
        <li>
          <span>
            for position, choice in gone.choices() {
              if position > 0 { " with " }
              "{@names.of(choice.code)} "<code>{choice.code}</code>
            }
          </span>
          <span class="number">{count.with_noun("zipper", "zippers")}</span>
        </li>
      }
    </ul>
    if @lines.sum(line => line.count) > combination_count(lost.rows) {
      which = if @lines.size == 2 { "both lines" } else { "more than one line" }
      <p class="muted">"A zipper may be counted under {which}."</p>
    }
  </div>
}
