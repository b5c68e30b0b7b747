// A plan's parts as the editor holds and sends them. Its form combines two devices' edits field by
// field, so a part's length and width have to be one field here, or it would mix two sizes.
//
// A saved `Part` becomes a `DesignPart` by `design_parts`, and the editor's fields are a `Draft` of
// that. typed_parts.stet reads those as Parts again, to draw them. Save sends the DesignParts, and
// `plans.save` turns them back by `layout_parts`.
import ./layouts { Grain, Label, Part, Parts, max_parts }
import ./lengths { Extent, Offset }

// The form takes a list whose items have no key as one field.
pub type Sides = List<Extent> where it.size == 2, "A size is a length and a width."

// Where each side is in that list.
pub const length_index = 0
pub const width_index = 1

pub fn sides_of(part: Part) -> Sides { [part.length, part.width] }

pub data DesignPart { key id: Int, name: Label, size: Sides, x: Offset, y: Offset, grain: Grain }

pub type DesignParts = List<DesignPart>
  where it.size <= max_parts, "A plan can have up to 26 parts.",
    layouts.has_distinct_ids(it.map(row => row.part())), "Each part needs an id of its own."

pub fn DesignPart.new(part: Part) -> DesignPart {
  claim result.part() == part

  Part { id, name, x, y, grain, .. } = part
  DesignPart { id, name, size: sides_of(part), x, y, grain }
}

pub fn DesignPart.part(self) -> Part {
  (length, width) = (@size[length_index], @size[width_index])
  Part { id: @id, name: @name, length, width, x: @x, y: @y, grain: @grain }
}

pub fn design_parts(parts: Parts) -> DesignParts { parts.map(part => DesignPart(part)) }
pub fn layout_parts(rows: DesignParts) -> Parts { rows.map(row => row.part()) }
