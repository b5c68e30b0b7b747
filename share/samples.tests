// Rectangles, parts and layouts for any test to use.
import random
import ./geometry { Rect }
import ./layouts { Grain, Layout, Part, Parts, Sheet }
import ./lengths { BladeWidth, Extent, Mm }

pub fn rect(x: Mm, y: Mm, length: Mm, width: Mm) -> Rect {
  Rect { left: x, top: y, right: x + length, bottom: y + width }
}

pub fn parts_at(rects: [Rect], grain: Grain = :either_way) -> Parts {
  List.filled_by(rects.size, id => {
    place = rects[id]
    Part {
      id,
      name: "Part {id + 1}",
      length: place.length(),
      width: place.width(),
      x: place.left,
      y: place.top,
      grain,
    }
  })
}

pub fn layout_of(
  rects: [Rect],
  length: Extent = 1000,
  width: Extent = 500,
  blade: BladeWidth = 3,
  grain: Grain = :either_way,
) -> Layout {
  Layout {
    sheet: Sheet { id: "ply", name: "Ply", length, width },
    blade,
    parts: parts_at(rects, grain: grain),
  }
}

// Four parts that chase each other round a square, with room for a 3 mm blade between any two.
pub fn pinwheel(x: Mm = 0) -> List<Rect> {
  [
    rect(x, 0, 200, 100),
    rect(x + 203, 0, 100, 200),
    rect(x + 103, 203, 200, 100),
    rect(x, 103, 100, 200),
  ]
}

// ## Generated layouts

// Scatters parts on a tiny sheet. Most of those that crowd another are dropped, so that the verdict
// usually turns on the cuts.
pub fn scattered(seed: Int) -> Layout {
  var dice = random.new(u64(seed)), parts = List<Rect>()
  blade = Mm(1 + dice.below(2))
  for _ in 0..40 {
    (length, width) = (1 + dice.below(7), 1 + dice.below(7))
    part = rect(Mm(dice.below(13 - length)), Mm(dice.below(13 - width)), Mm(length), Mm(width))
    if parts.all(other => other.gap_to(part) >= blade) or dice.below(400) == 0 { parts.push(part) }
  }

  layout_of(parts, length: 12, width: 12, blade: blade)
}

// Divides a sheet by up to 25 edge-to-edge cuts, and puts a part in each piece.
pub fn sawable(length: Extent, width: Extent, blade: BladeWidth, seed: u32) -> Layout {
  var dice = random.new(seed), pieces: List<Rect> = [rect(0, 0, length, width)]
  for _ in 0..dice.below(60) {
    if pieces.size == 26 { break }
    (position, is_rip) = (dice.below(pieces.size), dice.below(2) == 0)
    piece = pieces[position]
    room = (if is_rip { piece.width() } else { piece.length() }) - blade - 2
    if room < 0 { continue }
    kept = Mm.units(dice.below(room.units + 1)) + 1
    (near, far) = if is_rip {
      (Rect { ..piece, bottom: piece.top + kept }, Rect { ..piece, top: piece.top + kept + blade })
    } else {
      (
        Rect { ..piece, right: piece.left + kept },
        Rect { ..piece, left: piece.left + kept + blade },
      )
    }

    pieces[position] = near
    pieces.push(far)
  }

  for edit piece in pieces {
    piece.left += waste(edit dice, piece.length(), blade)
    piece.right -= waste(edit dice, piece.length(), blade)
    piece.top += waste(edit dice, piece.width(), blade)
    piece.bottom -= waste(edit dice, piece.width(), blade)
  }

  layout_of(pieces, length: length, width: width, blade: blade)
}

// The waste beside one edge of a part: none, a sliver, just the blade's width or a real offcut.
fn waste(edit dice: random.Rng, side: Mm, blade: Mm) -> Mm {
  choices = [0, 0, dice.below(blade.units), blade.units, dice.below(side.units)]
  min(Mm.units(choices[dice.below(5)]), side - 1)
}
