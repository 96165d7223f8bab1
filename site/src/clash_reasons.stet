// The list of clashes, where staff note why each pair doesn't work.
import editing { Draft }
import fields
import icons { Icon }
import extra/data_table
import widgets/dialog
import ../../share/choices { Choice }
import ../../share/clashes { Pair }
import ../../share/naming { Names }
import ../../src/draft { Clash }

data Line { id: Text, names: Text, reason: Text }

Line is fields.Fields

fn id_of(pair: Pair) -> Text { "{pair.first}-{pair.second}" }

// The names go in the order of their parts, as they do in the grids.
fn names_of(pair: Pair, choices: [Choice], names: Names) -> Text {
  both = choices.filter(choice => pair.has(choice.code)).sorted_by(choice => Int(choice.part))
  both.map(choice => names.of(choice.code)).join(" and ")
}

pub view ClashReasons(clashes: List<Clash>, choices: List<Choice>, names: Names) {
  var editing_id: Text? = none
  live edited = clashes.first_where(clash => id_of(clash.pair) == @editing_id)
  live lines = clashes.map(clash => Line {
    id: id_of(clash.pair),
    names: names_of(clash.pair, choices, names),
    reason: clash.reason,
  })

  live columns = [
    data_table.column("names", "Pair"),
    data_table.column("reason", "Why they clash", cell_class: "wrap"),
    data_table.actions_column("Edit"),
  ]

  live table = data_table.table(@lines, line => line.id, @columns, default_sort: "names")

  // Otherwise the editor would open by itself if a clash that was cleared came back.
  task forget_cleared {
    run while @editing_id is not none and @edited is none

    @editing_id = none
  }

  <section class="stack">
    <header class="row">
      <h2>"Reasons"</h2>
      <div class="end"><data_table.Search table={@table}/></div>
    </header>
    <data_table.Table table={@table} label="Reasons" empty="No pairs clash yet.">
      view cell(line, field) {
        match field {
          "names" => "{line.names}"
          "reason" if line.reason.is_blank() => <span class="muted">"No reason yet"</span>
          "reason" => "{line.reason}"
          else => {
            <button
              class="ghost icon small"
              aria-label="Edit the reason for {line.names}"
              on.click={@editing_id = line.id}
            >
              <Icon name={icons.pencil}/>
            </button>
          }
        }
      }
    </data_table.Table>
    if @table.page_count > 1 { <data_table.Footer table={@table}/> }
  </section>
  if @edited is some(clash) {
    <ReasonEditor
      clash={clash}
      names={names_of(clash.pair, choices, names)}
      on.close={@editing_id = none}
    />
  }
}

view ReasonEditor(clash: Clash, names: Str, on.close) {
  var draft = Draft.of(clash.reason)

  <dialog.Dialog aria-label={names} on.close={on.close()}>
    <h2>{names}</h2>
    <form
      edits={edit @draft}
      key={id_of(clash.pair)}
      on.submit={
        await Server.draft.explain_clash(clash.pair, form)
        on.close()
      }
    >
      <div>
        <label>
          "Reason"
          <input aria-label="Reason" value={edit @draft} autofocus/>
          <small>"Only the plant's staff can read this."</small>
        </label>
      </div>
      <footer>
        <button type="button" on.click={on.close()}>"Cancel"</button>
        <button class="primary">"Save"</button>
      </footer>
    </form>
  </dialog.Dialog>
}
