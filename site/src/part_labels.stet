// The measurements of the words on a part. drawing.stet draws by these, and arrow_spots.stet keeps
// clear of them.
import ../../share/layouts { Part }
import ./paper { Point, center }

// In units. `middle` and `outer_edge` are measured down from the middle of the part.
pub table Line | font_size: F64 | middle: F64 | outer_edge: F64 {
  title        | 1.9            | -1.1        | -2.0
  size         | 1.6            | 1.2         | 2.0
  grain        | 1.4            | 3.2         | 3.9
}

// A line's outer edge is half its height past its middle, to the nearest tenth.
expect Line.all.all(line => {
  (line.outer_edge.abs() - line.middle.abs() - line.font_size / 2.0).abs() < 0.06
})

pub fn has_room_for_name(part: Part, unit: F64) -> Bool {
  F64(part.width) >= unit * 7.5 and F64(part.length) >= unit * 3.0 + 2.0 * half_line(part, unit)
}

pub fn has_room_for_grain_words(part: Part, unit: F64) -> Bool {
  F64(part.width) >= unit * 10.0 and F64(part.length) >= unit * 11.0
}

// Half the length of a line with the part's letter and name, or with its size.
fn half_line(part: Part, unit: F64) -> F64 {
  unit * 0.55 * F64(max(2 + part.name.char_count(), part.rect().size_text().char_count()))
}

// The font size of a letter that's on its own, which shrinks to fit a small part.
pub fn letter_size(part: Part, unit: F64) -> F64 { min(unit * 2.2, largest_letter(part)) }
pub fn phone_letter_size(part: Part, unit: F64) -> F64 { min(unit * 4.5, largest_letter(part)) }

fn largest_letter(part: Part) -> F64 { F64(min(part.length, part.width)) * 0.8 }

// Whether anything within `reach` of a point, across and down, would touch the part's label. That's
// its words if it has room for them, or else the large letter that it has on a phone.
pub fn touches_label(point: Point, reach: F64, part: Part, unit: F64) -> Bool {
  middle = center(part.rect())
  (aside, below) = ((point.x - middle.x).abs(), point.y - middle.y)
  if has_room_for_name(part, unit) {
    last = if has_room_for_grain_words(part, unit) { Line.grain } else { Line.size }
    return aside < half_line(part, unit) + reach
      and Line.title.outer_edge * unit - reach < below < last.outer_edge * unit + reach
  }

  // A capital takes up about four fifths of its font size.
  half_letter = 0.4 * phone_letter_size(part, unit)
  max(aside, below.abs()) < half_letter + reach
}
