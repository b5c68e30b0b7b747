// What the brief means by "edge-to-edge cuts, allowing for the blade's width, free every part at
// its stated size", and what it means for a part's grain to be right. Nothing here runs. The claims
// in sawing.stet and verdicts.stet hold the code to it.
import ./geometry { Cut, Rect }
import ./layouts { Part }
import ./lengths { Mm }
import ./sawing { Sawing }

// Whether sawing `piece` in this way leaves a piece that's exactly `part`.
pub spec fn frees(cuts: Sawing, piece: Rect, blade: Mm, part: Rect) -> Bool {
  match cuts {
    :whole => piece == part
    :cut(cut, before, beyond) => cut.end.units - cut.start.units == blade.units
      and (frees(before, piece.before(cut), blade, part)
        or frees(beyond, piece.beyond(cut), blade, part))
  }
}

pub spec fn frees_all(cuts: Sawing, piece: Rect, blade: Mm, parts: [Rect]) -> Bool {
  every part in parts { frees(cuts, piece, blade, part) }
}

// One piece of wood can't count as two parts.
pub spec fn are_distinct(parts: [Rect]) -> Bool {
  every second in 0..parts.size {
    every first in 0..second { parts[first] != parts[second] }
  }
}

pub spec fn lies_within(part: Rect, piece: Rect) -> Bool {
  piece.left <= part.left
    and part.right <= piece.right
    and piece.top <= part.top
    and part.bottom <= piece.bottom
}

pub spec fn blade_fits_between(a: Rect, b: Rect, blade: Mm) -> Bool {
  a.right.units + blade.units <= b.left.units
    or b.right.units + blade.units <= a.left.units
    or a.bottom.units + blade.units <= b.top.units
    or b.bottom.units + blade.units <= a.top.units
}

// The side that the part names is the one that runs left to right.
pub spec fn follows_grain(part: Part) -> Bool {
  (part.grain is not :long_side or part.length == max(part.length, part.width))
    and (part.grain is not :short_side or part.length == min(part.length, part.width))
}

// Whether a cut has some of the parts on each side of it, and saws into none.
pub spec fn passes_between(cut: Cut, parts: [Rect], blade: Mm) -> Bool {
  cut.end.units - cut.start.units == blade.units
    and (every part in parts { part.is_before(cut) or part.is_beyond(cut) })
    and (any part in parts { part.is_before(cut) })
    and any part in parts { part.is_beyond(cut) }
}

pub proof fn freed_part_lies_within(cuts: Sawing, piece: Rect, blade: Mm, part: Rect) {
  claim if frees(cuts, piece, blade, part) { lies_within(part, piece) }

  if cuts is :cut(cut, before, beyond) {
    freed_part_lies_within(before, piece.before(cut), blade, part)
    freed_part_lies_within(beyond, piece.beyond(cut), blade, part)
  }
}

pub proof fn freed_parts_are_apart(cuts: Sawing, piece: Rect, blade: Mm, a: Rect, b: Rect) {
  claim if a != b and frees(cuts, piece, blade, a) and frees(cuts, piece, blade, b) {
    blade_fits_between(a, b, blade)
  }

  if cuts is :cut(cut, before, beyond) {
    freed_parts_are_apart(before, piece.before(cut), blade, a, b)
    freed_parts_are_apart(beyond, piece.beyond(cut), blade, a, b)
    freed_part_lies_within(before, piece.before(cut), blade, a)
    freed_part_lies_within(before, piece.before(cut), blade, b)
    freed_part_lies_within(beyond, piece.beyond(cut), blade, a)
    freed_part_lies_within(beyond, piece.beyond(cut), blade, b)
  }
}
