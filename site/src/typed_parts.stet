// Reads the editor's rows as parts. A row may be half typed, and one with no name is called "?".
import editing { Draft }
import ../../share/designs { DesignPart, DesignParts, length_index, width_index }
import ../../share/layouts { Part, Parts }
import ../../share/lengths { Offset }

// The parts that have both a size and a position.
pub fn drawable_parts(rows: Draft<DesignParts>) -> Parts {
  placed = rows.filter_map(row => part_at(row, try row.x.value(), try row.y.value()))

  // Merging two devices' edits can leave too many rows. The editor then says so.
  Parts.of(placed) else []
}

// For Arrange, Turn and Copy, which need a part's size but not its position. A position that's
// missing is taken as 0.
pub fn sized_part(row: Draft<DesignPart>) -> Part? {
  part_at(row, row.x.value() else 0, row.y.value() else 0)
}

fn part_at(row: Draft<DesignPart>, x: Offset, y: Offset) -> Part? {
  Part {
    id: try row.id.value(),
    name: row.name.value() else "?",
    length: try row.size[length_index].value(),
    width: try row.size[width_index].value(),
    x,
    y,
    grain: try row.grain.value(),
  }
}
