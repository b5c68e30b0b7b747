// The page that a sheet is drawn on, and points on it. number_spots.stet, part_labels.stet and
// arrow_spots.stet say where things go.
import ../../share/cut_list { Step }
import ../../share/geometry { Rect }
import ../../share/layouts { Sheet }
import ../../share/lengths { Mm }

pub data Point { x: F64, y: F64 }

// The sheet, with margins for its rulers. Lettering is sized in `unit`s, so that it looks the same
// on a sheet of any size.
pub data Paper { left: F64, top: F64, width: F64, height: F64, unit: F64 }

// A square sheet gets wider margins, so that it isn't taller than the window.
pub fn Paper.new(sheet: Sheet) -> Paper {
  (length, width) = (F64(sheet.length), F64(sheet.width))
  unit = max(length, width * 1.7) / 100.0
  Paper {
    left: length / 2.0 - 57.0 * unit,
    top: -4.0 * unit,
    width: 110.0 * unit,
    height: width + 6.0 * unit,
    unit,
  }
}

// Round lengths along one side of the sheet, and then the side's own.
pub fn ticks(side: Mm, sheet: Sheet) -> List<Mm> {
  gap: Mm = if sheet.length > 3000 { 500 } else if sheet.length > 1300 { 200 } else { 100 }
  var marks = List<Mm>(), at: Mm = 0
  while (side - at) * 5 >= gap * 3 {
    marks.push(at)
    at += gap
  }

  marks + [side]
}

pub fn center(place: Rect) -> Point {
  Point { x: F64(place.left + place.right) / 2.0, y: F64(place.top + place.bottom) / 2.0 }
}

// The point that's this share of the way along a step's cut, in the middle of the blade.
pub fn along(step: Step, share: F64) -> Point {
  (piece, middle) = (step.piece, F64(step.cut.start + step.cut.end) / 2.0)
  match step.cut.direction {
    :rip => Point { x: F64(piece.left) + F64(piece.length()) * share, y: middle }
    :crosscut => Point { x: middle, y: F64(piece.top) + F64(piece.width()) * share }
  }
}

// ## Two measures of how far apart things are

// In a straight line. Two circles overlap just when this is less than their radii together.
pub fn distance(a: Point, b: Point) -> F64 { (a.x - b.x).hypot(a.y - b.y) }

// Across or down, whichever is more. This does the same for two upright squares, so it suits a
// letter or an arrow.
pub fn axis_distance(a: Point, b: Point) -> F64 { max((a.x - b.x).abs(), (a.y - b.y).abs()) }
