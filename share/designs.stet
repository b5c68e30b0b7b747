// A plan's parts as the editor holds and sends them. Its form combines two devices' edits field by
// field, so a part's length and width have to be one field here, or it would mix two sizes.
import ./layouts { Grain, Label, Part, Parts, max_parts }
import ./lengths { Extent, Offset }

// The length and then the width. The form takes a list whose items have no key as one field.
pub type Sides = List<Extent> where it.size == 2, "A size is a length and a width."

pub data DesignPart { key id: Int, name: Label, size: Sides, x: Offset, y: Offset, grain: Grain }

pub type DesignParts = List<DesignPart>
  where it.size <= max_parts, "A plan can have up to 26 parts.",
    layouts.has_distinct_ids(it.map(row => row.part())), "Each part needs an id of its own."

pub fn DesignPart.new(part: Part) -> DesignPart {
  claim result.part() == part

  Part { id, name, length, width, x, y, grain } = part
  DesignPart { id, name, size: [length, width], x, y, grain }
}

pub fn DesignPart.part(self) -> Part {
  Part { id: @id, name: @name, length: @size[0], width: @size[1], x: @x, y: @y, grain: @grain }
}

pub fn design_parts(parts: Parts) -> DesignParts { parts.map(part => DesignPart(part)) }
pub fn layout_parts(rows: DesignParts) -> Parts { rows.map(row => row.part()) }
