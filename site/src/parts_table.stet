// A plan's parts, to check against the drawing of what's being made.
import fields
import extra/data_table
import ../../share/layouts { Part, letter }

data Row { letter: Text, name: Text, grain: Text, size: Text, corner: Text }

Row is fields.Fields

fn Row.new(position: Int, part: Part) -> Row {
  Row {
    letter: letter(position),
    name: part.name,
    grain: part.grain.label,
    size: part.rect().size_text(),
    corner: "{part.x}, {part.y}",
  }
}

pub view PartsTable(parts: List<Part>) {
  live rows = List.filled_by(parts.size, position => Row(position, parts[position]))
  live columns = [
    data_table.column("name", "Part", sortable: false, cell_class: "wrap"),
    data_table.column("size", "Size (mm)", sortable: false, numeric: true),
    data_table.column("corner", "Left, top", sortable: false, numeric: true),
  ]
  live table = data_table.table(@rows, row => row.letter, @columns, is_paged: false)

  <data_table.Table table={@table} label="Parts" cards={false}>
    view cell(row, field) {
      if field == "name" { <strong>"{row.letter} "</strong> }
      {@table.cell_text(row, field)}

      // A fourth column wouldn't fit on a phone, or beside the cuts.
      if field == "name" { <div><small class="muted">"Grain: {row.grain}"</small></div> }
    }
  </data_table.Table>
}
