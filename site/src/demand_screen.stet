// Shows staff what buyers have saved, and what the draft would do to it.
import fields
import extra/data_table { DataTable, FilterOption }
import ../../src/demand { Outlook }
import ./draft_layout { DraftLayout }

data Line { order_code: Text, names: Text, savers: Int, outlook: Outlook, why: Text }

Line is fields.Fields

table words_for(outlook: Outlook) -> Str {
  :lost              => "Would be lost"
  :gained            => "Would be gained"
  :still_unavailable => "Still unavailable"
  :still_offered     => "Still offered"
}

view DemandScreen() at "/draft/demand" in DraftLayout {
  live wanted = await Server.demand.wanted()
  live lines = @wanted.map(it => Line {
    order_code: it.order_code,
    names: it.names,
    savers: it.savers,
    outlook: it.outlook,
    why: it.causes.map(cause => "{cause.what}. {cause.reason}").join(" "),
  })

  live outlooks = Outlook.all.map(it => FilterOption { value: it.name, label: words_for(it) })
  live columns = [
    data_table.column("order_code", "Zipper", cell_class: "wrap", also_shows: ["names"]),
    data_table.column("savers", "Saved by"),
    data_table.column("outlook", "Next edition", options: @outlooks),
    data_table.column("why", "What's in the way", sortable: false, cell_class: "wrap"),
  ]

  live table =
    data_table.table(@lines, line => line.order_code, @columns, default_sort: "outlook,-savers")

  <title>"Buyers' lists"</title>
  <p class="muted">"The zippers that buyers have saved, including those that they wish we made."</p>
  <DataTable table={@table} label="Saved zippers" empty="Nobody has saved a zipper yet.">
    view cell(line, field) {
      match field {
        "order_code" => <div>
          <strong>{line.order_code}</strong><div class="muted">{line.names}</div>
        </div>
        "outlook" => {
          <span
            class="badge"
            class.danger={line.outlook is :lost}
            class.success={line.outlook is :gained}
          >
            {words_for(line.outlook)}
          </span>
        }
        else => "{@table.cell_text(line, field)}"
      }
    }
  </DataTable>
}
