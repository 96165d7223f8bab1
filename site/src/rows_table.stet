// Draws a table of rows, whether it's published, proposed, gained or lost.
import fields
import extra/data_table
import ../../share/catalog { Catalog }
import ../../share/choices { Choice, Part }
import ./pictures { Swatch }

// The texts are what a search looks in.
data Line { number: Int, teeth: Text, tape: Text, slider: Text, finish: Text, count: Int }

Line is fields.Fields

// A table that's longer than one page isn't paged, since a printout needs all of it. It scrolls in
// a box instead, and only the rows in view are drawn.
const one_page = data_table.Query {}.page_size

fn lines_of(listing: Catalog) -> List<Line> {
  var lines = List<Line>()
  for at, row in listing.rows {
    words = Part.all.map(part => {
      listing.choices_in(row, part).map(choice => "{choice.details.name} {choice.code}").join(" ")
    })

    lines.push(Line {
      number: at + 1,
      teeth: words[0],
      tape: words[1],
      slider: words[2],
      finish: words[3],
      count: row.combination_count(),
    })
  }

  lines
}

// Only an edition's own rows have numbers that are worth quoting.
pub view RowsTable(listing: Catalog, label: Str, is_edition: Bool = false) {
  live lines = lines_of(listing)
  live is_long = @lines.size > one_page
  live columns = [
    data_table.column(
      "number",
      "Row",
      sortable: false,
      hidden: not is_edition,
      width: 56,
      cell_class: "row-number",
      searchable: false,
    ),
  ]
    + Part.all.map(
      part => data_table.column(
        part.name,
        part.label,
        sortable: false,
        width: if @is_long { 240 } else { none },
        cell_class: "wrap",
      )
    )
    + [data_table.column("count", "Zippers", sortable: false, searchable: false)]
  live table = data_table.table(@lines, line => "{line.number}", @columns, is_paged: not @is_long)

  if is_edition {
    <div class="row-search"><data_table.Search table={@table} label="Find a choice"/></div>
  }
  <data_table.Table table={@table} label={label} class="rows-table" class.long={@is_long}>
    view cell(line, field) {
      if Part.from_name(field) is some(part) and listing.rows.get(line.number - 1) is some(row) {
        <ul class="cell">
          for choice in listing.choices_in(row, part) { <li><Named choice={choice}/></li> }
        </ul>
      } else {
        if field == "number" { <span class="narrow-only">"Row "</span> }
        "{@table.cell_text(line, field)}"
      }
    }
  </data_table.Table>
}

// A choice's picture, name and code.
pub view Named(choice: Choice) {
  <span class="named">
    <Swatch look={choice.details.look}/>
    <span>"{choice.details.name} "<code>{choice.code}</code></span>
  </span>
}
