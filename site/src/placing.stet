// Helps a student put parts exactly a blade's width apart.
import ../../share/geometry { Direction, Rect }
import ../../share/layouts { Layout, Part, Parts }
import ../../share/lengths { Mm, Offset }
import ../../share/verdicts { judge_cuts }
import ./paper { Point }

// Moves a new part to the first free spot, preferring one where the parts can then be sawn. If
// there's no room it's left where it is, and the verdict says what's wrong.
pub fn in_free_spot(layout: Layout, part: Part) -> Part {
  (sheet, others) = (layout.sheet.rect(), layout.rects())
  var first_free: Part? = none
  for y in spots_after(others, :rip, layout.blade) {
    for x in spots_after(others, :crosscut, layout.blade) {
      moved = Part { ..part, x, y }
      place = moved.rect()
      if not sheet.contains(place) or others.any(other => other.gap_to(place) < layout.blade) {
        continue
      }

      parts = Parts.of((copy layout.parts) + [moved]) else return part
      if judge_cuts(Layout { ..layout, parts }) is :passed(_) { return moved }
      if first_free is none { first_free = moved }
    }
  }

  first_free else part
}

// The sheet's edge, and a blade's width past each part.
fn spots_after(others: [Rect], direction: Direction, blade: Mm) -> List<Offset> {
  var spots = others.filter_map(other => Offset.of(other.end(direction) + blade))
  spots.push(0)
  spots.sorted()
}

// Where a dragged part lands. It stays on the sheet, and snaps into line with the other parts.
pub fn dragged(layout: Layout, part: Part, shift: Point) -> Part {
  Part {
    ..part,
    x: landing(layout, part, :crosscut, shift.x),
    y: landing(layout, part, :rip, shift.y),
  }
}

fn landing(layout: Layout, part: Part, direction: Direction, shift: F64) -> Offset {
  start = part.rect().start(direction)
  size = part.rect().end(direction) - start
  room = max(0, layout.sheet.rect().end(direction) - size)
  wanted = (start + Mm(shift.round().to_int_clamped(-5000, 5000))).clamp(0, room)

  var guides: List<Mm> = [0, room]
  for other in layout.parts {
    if other.id == part.id { continue }
    (near, far) = (other.rect().start(direction), other.rect().end(direction))
    guides.extend([far + layout.blade, near - layout.blade - size, near, far - size])
  }

  in_reach = guides.filter(
    guide => 0 <= guide <= room and (guide - wanted).abs() * 80 <= layout.sheet.length
  )
  in_reach.min_by(guide => (guide - wanted).abs()) else (wanted - wanted % 5)
}
