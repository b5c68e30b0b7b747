// Where things go on the drawing of a sheet.
import ../../share/cut_list { Step }
import ../../share/geometry { Rect }
import ../../share/layouts { Part, Sheet }
import ../../share/lengths { Mm }

pub data Point { x: F64, y: F64 }

// In units. drawing.css makes a number 1.8 times as large on a phone.
pub const number_radius = 1.45
const phone_radius = number_radius * 1.8

// The sheet, with margins for its rulers. Lettering is sized in `unit`s, so that it looks the same
// on a sheet of any size.
pub data Paper { left: F64, top: F64, width: F64, height: F64, unit: F64 }

// A square sheet gets wider margins, so that it isn't taller than the window.
pub fn Paper.new(sheet: Sheet) -> Paper {
  (length, width) = (F64(sheet.length), F64(sheet.width))
  unit = max(length, width * 1.7) / 100.0
  Paper {
    left: length / 2.0 - 57.0 * unit,
    top: -4.0 * unit,
    width: 110.0 * unit,
    height: width + 6.0 * unit,
    unit,
  }
}

// Round lengths along one side of the sheet, and then the side's own.
pub fn ticks(side: Mm, sheet: Sheet) -> List<Mm> {
  gap: Mm = if sheet.length > 3000 { 500 } else if sheet.length > 1300 { 200 } else { 100 }
  var marks = List<Mm>(), at: Mm = 0
  while (side - at) * 5 >= gap * 3 {
    marks.push(at)
    at += gap
  }

  marks + [side]
}

pub fn center(place: Rect) -> Point {
  Point { x: F64(place.left + place.right) / 2.0, y: F64(place.top + place.bottom) / 2.0 }
}

// The point that's this share of the way along a step's cut, in the middle of the blade.
pub fn along(step: Step, share: F64) -> Point {
  (piece, middle) = (step.piece, F64(step.cut.start + step.cut.end) / 2.0)
  match step.cut.direction {
    :rip => Point { x: F64(piece.left) + F64(piece.length()) * share, y: middle }
    :crosscut => Point { x: middle, y: F64(piece.top) + F64(piece.width()) * share }
  }
}

// ## The cuts' numbers

// Where each step's number goes. A phone's are larger, so they may need other spots.
pub data NumberSpots { usual: List<Point>, on_phone: List<Point> }

// Puts each cut's number near its middle, but clear of the other numbers and the parts' letters.
pub fn Paper.number_spots(self, steps: [Step], parts: [Rect]) -> NumberSpots {
  letters = parts.map(center)
  var taken = copy letters
  for step in steps {
    choices = [0.5, 0.35, 0.65, 0.2, 0.8, 0.05, 0.95].map(share => along(step, share))
    free = choices.first_where(spot => taken.all(other => @are_apart(spot, other)))
    taken.push(free else along(step, 0.5))
  }

  usual = moved_apart(taken[parts.size..], steps, letters, 2.0 * number_radius * @unit)
  NumberSpots { usual, on_phone: moved_apart(usual, steps, letters, 2.0 * phone_radius * @unit) }
}

// Moves each number that overlaps another to a clear spot on its cut, which is off the letters too
// if it can be. A move may make room for another. No number moves twice, since none lands on it.
fn moved_apart(
  take spots: List<Point>,
  steps: [Step],
  letters: [Point],
  diameter: F64,
) -> List<Point> {
  for _ in steps {
    var has_moved = false
    for i, step in steps {
      others = spots[..i] + spots[i + 1..]
      if others.all(other => distance(spots[i], other) >= diameter) { continue }
      spots[i] = roomiest_spot(step, others + letters, diameter)
        else roomiest_spot(step, others, diameter)
        else continue
      has_moved = true
    }

    if not has_moved { break }
  }

  spots
}

// The middle of the longest stretch of a cut that's at least `clearance` from all of these points.
fn roomiest_spot(step: Step, points: [Point], clearance: F64) -> Point? {
  start = along(step, 0.0)
  length = distance(start, along(step, 1.0))
  blocked = points.filter_map(point => {
    (right, down) = (point.x - start.x, point.y - start.y)
    (ahead, aside) = if step.cut.direction is :rip { (right, down) } else { (down, right) }
    if aside.abs() >= clearance { return none }
    half = (clearance * clearance - aside * aside).sqrt()
    some((ahead - half, ahead + half))
  })

  var clear = List<(F64, F64)>(), from = 0.0
  for (first, last) in blocked.sorted_by(stretch => stretch.0) + [(length, length)] {
    to = min(first, length)
    if from <= to { clear.push((from, to)) }
    from = max(from, last)
  }

  longest = try clear.max_by(stretch => stretch.1 - stretch.0)
  along(step, (longest.0 + longest.1) / 2.0 / length)
}

fn distance(a: Point, b: Point) -> F64 { (a.x - b.x).hypot(a.y - b.y) }

fn Paper.are_apart(self, a: Point, b: Point) -> Bool { gap(a, b) >= 3.0 * @unit }

fn gap(a: Point, b: Point) -> F64 { max((a.x - b.x).abs(), (a.y - b.y).abs()) }

// ## What's drawn on a part

// Half the length of a line with the part's letter and name, or with its size.
fn half_line(part: Part, unit: F64) -> F64 {
  unit * 0.55 * F64(max(2 + part.name.char_count(), part.rect().size_text().char_count()))
}

pub fn has_room_for_name(part: Part, unit: F64) -> Bool {
  F64(part.width) >= unit * 7.5 and F64(part.length) >= unit * 3.0 + 2.0 * half_line(part, unit)
}

pub fn has_room_for_grain_words(part: Part, unit: F64) -> Bool {
  F64(part.width) >= unit * 10.0 and F64(part.length) >= unit * 11.0
}

// A grain arrow stays within `reach` of its middle, both ways.
pub data ArrowSpot { middle: Point, reach: F64 }

// An arrow goes in the top left corner, or else as near the top as it's clear of the cuts' numbers.
// It shrinks if it has to. If it can't clear a phone's larger numbers, it settles for the ordinary
// ones. A part that's too small to keep an arrow off its letter gets none.
pub fn arrow_spot(part: Part, unit: F64, numbers: NumberSpots) -> ArrowSpot? {
  (length, width) = (F64(part.length), F64(part.width))
  if min(length, width) < unit * 2.0 or max(length, width) < unit * 8.0 { return none }
  full_inset = min(min(length, width) / 2.0, unit * 1.7)

  // Each leaves a little extra for the strokes.
  for (spots, radius) in [
    (numbers.usual + numbers.on_phone, phone_radius + 0.7),
    (copy numbers.usual, number_radius + 0.3),
  ] {
    for inset in [full_inset, unit] {
      if clear_spot(part, unit, inset, spots, radius * unit) is some(spot) { return spot }
    }
  }

  corner_spot(part, full_inset)
}

fn corner_spot(part: Part, inset: F64) -> ArrowSpot {
  ArrowSpot {
    middle: Point { x: F64(part.x) + inset, y: F64(part.y) + inset },
    reach: inset * 0.75,
  }
}

fn clear_spot(part: Part, unit: F64, inset: F64, numbers: [Point], radius: F64) -> ArrowSpot? {
  corner = corner_spot(part, inset)
  step = unit / 4.0
  for down in 0..=steps_within(F64(part.width) - 2.0 * inset, step) {
    for across in 0..=steps_within(F64(part.length) - 2.0 * inset, step) {
      (x, y) = (corner.middle.x + F64(across) * step, corner.middle.y + F64(down) * step)
      spot = ArrowSpot { ..corner, middle: Point { x, y } }
      if spot != corner and touches_label(spot, part, unit) { continue }
      if numbers.all(number => gap(spot.middle, number) >= spot.reach + radius) { return spot }
    }
  }

  none
}

// The label is the part's words, or the large letter that it has on a phone.
fn touches_label(spot: ArrowSpot, part: Part, unit: F64) -> Bool {
  (middle, reach) = (center(part.rect()), spot.reach)
  (aside, below) = ((spot.middle.x - middle.x).abs(), spot.middle.y - middle.y)
  if has_room_for_name(part, unit) {
    depth = if has_room_for_grain_words(part, unit) { 3.9 } else { 2.0 }
    return aside < half_line(part, unit) + reach
      and -2.0 * unit - reach < below < depth * unit + reach
  }

  half_letter = 0.4 * min(unit * 4.5, F64(min(part.length, part.width)) * 0.8)
  max(aside, below.abs()) < half_letter + reach
}

fn steps_within(room: F64, step: F64) -> Int {
  (room / step).floor().to_int() else panic("a sheet has a size")
}
