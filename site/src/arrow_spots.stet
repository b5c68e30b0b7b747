// Where each part's grain arrow goes on the drawing.
import ../../share/layouts { Part }
import ./number_spots { NumberSpots, number_radius, phone_radius }
import ./paper { Point, axis_distance }
import ./part_labels { touches_label }

// A grain arrow stays within `reach` of its middle, both ways.
pub data ArrowSpot { middle: Point, reach: F64 }

// An arrow goes in the top left corner, or else as near the top as it's clear of the cuts' numbers.
// It shrinks if it has to. If it can't clear a phone's larger numbers, it settles for the ordinary
// ones. A part that's too small to keep an arrow off its letter gets none.
pub fn arrow_spot(part: Part, unit: F64, numbers: NumberSpots) -> ArrowSpot? {
  (length, width) = (F64(part.length), F64(part.width))
  if min(length, width) < unit * 2.0 or max(length, width) < unit * 8.0 { return none }
  full_inset = min(min(length, width) / 2.0, unit * 1.7)

  // Each leaves a little extra for the strokes.
  for (spots, radius) in [
    (numbers.usual + numbers.on_phone, phone_radius + 0.7),
    (copy numbers.usual, number_radius + 0.3),
  ] {
    for inset in [full_inset, unit] {
      if clear_spot(part, unit, inset, spots, radius * unit) is some(spot) { return spot }
    }
  }

  corner_spot(part, full_inset)
}

fn corner_spot(part: Part, inset: F64) -> ArrowSpot {
  ArrowSpot {
    middle: Point { x: F64(part.x) + inset, y: F64(part.y) + inset },
    reach: inset * 0.75,
  }
}

// Searches the part row by row from its corner, for a spot that's clear of numbers of this radius.
// Only the corner itself may touch the label.
fn clear_spot(part: Part, unit: F64, inset: F64, numbers: [Point], radius: F64) -> ArrowSpot? {
  corner = corner_spot(part, inset)
  stride = unit / 4.0
  for down in 0..=strides_within(F64(part.width) - 2.0 * inset, stride) {
    for across in 0..=strides_within(F64(part.length) - 2.0 * inset, stride) {
      (x, y) = (corner.middle.x + F64(across) * stride, corner.middle.y + F64(down) * stride)
      spot = ArrowSpot { ..corner, middle: Point { x, y } }
      if spot != corner and touches_label(spot.middle, spot.reach, part, unit) { continue }
      if numbers.all(number => axis_distance(spot.middle, number) >= spot.reach + radius) {
        return spot
      }
    }
  }

  none
}

fn strides_within(room: F64, stride: F64) -> Int {
  (room / stride).floor().to_int() else panic("a sheet has a size")
}
