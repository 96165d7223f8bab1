// Where staff mark the pairs that don't work together.
import icons { Icon }
import widgets/dialog
import ../../share/choices { Part }
import ../../share/clashes { Pair }
import ../../share/naming { Names }
import ../../src/draft { Clash }
import ../../src/rulebook { Entry }
import ./clash_reasons { ClashReasons }
import ./draft_layout { DraftLayout }
import ./pictures { Swatch }

view ClashesScreen() at "/draft/clashes" in DraftLayout {
  live overview = await Server.draft.overview()
  live entries = @overview.choices.map(listed => listed.entry)
  live choices = @entries.map(entry => entry.choice)
  live names = Names.among(@choices)
  live grids = grids_for(@entries)

  <title>"Clashes"</title>
  if @grids.is_empty() {
    <p class="empty">"Add choices for two or more parts, and their pairs will show here."</p>
  } else {
    <p class="muted">
      "Press a square to cross out a pair that doesn't work together. Every other pair is taken to work."
    </p>
    <div class="grids">
      for (down, across) in @grids key (down, across) {
        <Grid
          down={down}
          across={across}
          entries={@entries}
          names={@names}
          clashes={@overview.clashes}
        />
      }
    </div>
    <ClashReasons clashes={@overview.clashes} choices={@choices} names={@names}/>
  }
}

// There's a grid for each two parts that both have choices.
fn grids_for(entries: [Entry]) -> List<(Part, Part)> {
  parts = Part.all.filter(part => entries.any(entry => entry.choice.part == part))
  parts.flat_map(down => parts.filter(it => Int(it) > Int(down)).map(across => (down, across)))
}

view Grid(down: Part, across: Part, entries: List<Entry>, names: Names, clashes: List<Clash>) {
  live columns = entries.filter(entry => entry.choice.part == across)

  <section class="card">
    <h2>"{down.label} and {across.name}"</h2>
    <table aria-label="{down.label} and {across.name}">
      <thead>
        <tr>
          <td></td>
          for column in @columns key column.choice.code {
            <th scope="col"><Heading entry={column}/></th>
          }
        </tr>
      </thead>
      <tbody>
        for row in entries if row.choice.part == down key row.choice.code {
          <tr>
            <th scope="row"><Heading entry={row}/></th>
            for column in @columns key column.choice.code {
              pair = Pair(row.choice.code, column.choice.code)
              <td>
                <Square
                  pair={pair}
                  names="{names.of(row.choice.code)} and {names.of(column.choice.code)}"
                  saved={clashes.first_where(clash => clash.pair == pair)}
                />
              </td>
            }
          </tr>
        }
      </tbody>
    </table>
  </section>
}

view Heading(entry: Entry) {
  <span class="heading" class.warning={not entry.is_ready}>
    <span>
      {entry.choice.details.name}
      if not entry.is_ready { <small>"Drafting"</small> }
    </span>
    <Swatch look={entry.choice.details.look}/>
  </span>
}

view Square(pair: Pair, names: Str, saved: Clash?) {
  live is_clash = Server.draft.set_clash.pending_for(pair)?.is_clash else (saved is not none)
  live reason = saved?.reason else ""

  // A slip of the finger shouldn't lose what a colleague wrote.
  action toggle() {
    skip if running

    (was_clash, seen_reason) = (@is_clash, copy @reason)
    if was_clash and not seen_reason.is_blank() {
      detail = "They were said to clash because: {seen_reason}"
      if not await dialog.confirm("Allow {names}?", detail: detail, accept: "Allow") { return }
    }

    Server.draft.set_clash(pair, not was_clash, seen_reason)
  }

  <button
    class="plain square"
    aria-label="{names} clash"
    aria-pressed={@is_clash}
    data-tip={if @reason.is_blank() { "{names}" } else { "{names}: {@reason}" }}
    on.click={toggle()}
  >
    <Icon name={if @is_clash { icons.x } else { icons.dot }}/>
  </button>
}
