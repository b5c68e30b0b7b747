// Finds the cuts that free some parts from a piece of plywood.
//
// A cut that misses every part never makes the rest of the job harder, so there's no need to search
// or to go back. Each step takes the most useful cut there is, and goes on with the two pieces.
import ./freeing { freed_part_lies_within, frees, frees_all, lies_within, passes_between }
import ./geometry { Cut, Direction, Rect }
import ./lengths { BladeWidth, Mm }

// What's done to a piece: it's left whole, or it's cut in two, and something is done to each half.
pub type Sawing = whole | cut(cut: Cut, before: Sawing, beyond: Sawing)

// A knot is a group of parts that no edge-to-edge cut can pass between.
pub type Outcome = sawn(Sawing) | stuck(knots: List<List<Rect>>)

pub fn saw(piece: Rect, parts: [Rect], blade: BladeWidth) -> Outcome {
  proved require every part in parts { part.has_area() and lies_within(part, piece) }
  claim if result is :sawn(cuts) { frees_all(cuts, piece, blade, parts) }
  claim if result is :sawn(cuts) { follows_edges(cuts, piece, parts, blade) }

  // It only gives up if no cuts at all would do, even from another piece.
  claim if result is :stuck(_) {
    every cuts: Sawing {
      every other: Rect { not frees_all(cuts, other, blade, parts) }
    }
  }

  claim if result is :stuck(knots) {
    not knots.is_empty() and every knot in knots { is_knot(knot, parts, blade) }
  }

  claim terminates
  decreases max(0, piece.right.units - piece.left.units)
    + max(0, piece.bottom.units - piece.top.units)

  cut = best_cut(piece, parts, blade) else {
    if parts.all(part => part == piece) { return :sawn(:whole) }
    prove every cuts: Sawing {
      every other: Rect { not frees_all(cuts, other, blade, parts) }
    } by {
      nothing_frees_a_knot(cuts, other, piece, parts, blade)
    }

    prove every other: Cut { not passes_between(other, parts, blade) } by {
      nothing_splits_a_knot(other, piece, parts, blade)
    }

    return :stuck([copy parts])
  }

  near_parts = parts.filter(part => part.is_before(cut))
  far_parts = parts.filter(part => part.is_beyond(cut))

  // allow(deep-input): Each cut finishes an edge, and a layout's 26 parts have 104 of those.
  before = saw(piece.before(cut), near_parts, blade)
  beyond = saw(piece.beyond(cut), far_parts, blade)
  if before is :sawn(first) and beyond is :sawn(second) {
    proof follows_edges_of_more(first, piece.before(cut), near_parts, parts, blade)
    proof follows_edges_of_more(second, piece.beyond(cut), far_parts, parts, blade)
    return :sawn(:cut(cut, first, second))
  }

  :stuck(before.knots() + beyond.knots())
}

fn Outcome.knots(self) -> List<List<Rect>> {
  if self is :stuck(knots) { knots } else { [] }
}

// Prefers the cut along the longest row of parts, which would take several passes if the row were
// split first. Of those it takes the shortest, which tends to leave the offcut in one large piece.
fn best_cut(piece: Rect, parts: [Rect], blade: BladeWidth) -> Cut? {
  claim if result is some(cut) {
    is_usable(cut, piece, parts) and cut.end.units - cut.start.units == blade.units
  }

  claim if result is some(cut) {
    any part in parts { runs_along(cut, part) }
  }

  claim if result is none { has_no_cut(piece, parts, blade) }

  along_edges = parts.flat_map(part => cuts_around(part, blade))
  usable = along_edges.filter(cut => is_usable(cut, piece, parts))
  usable.min_by(cut => (-longest_row(cut, parts), length_of(cut, piece), cut.start))
}

// The four cuts that have the blade just outside one of a part's edges.
fn cuts_around(part: Rect, blade: BladeWidth) -> List<Cut> {
  [
    cut_ahead_of(part, :rip, blade),
    cut_after(part, :rip, blade),
    cut_ahead_of(part, :crosscut, blade),
    cut_after(part, :crosscut, blade),
  ]
}

fn cut_ahead_of(part: Rect, direction: Direction, blade: BladeWidth) -> Cut {
  Cut { direction, start: part.start(direction) - blade, end: part.start(direction) }
}

fn cut_after(part: Rect, direction: Direction, blade: BladeWidth) -> Cut {
  Cut { direction, start: part.end(direction), end: part.end(direction) + blade }
}

// A cut has to take some wood from the piece, and none from a part.
fn is_usable(cut: Cut, piece: Rect, parts: [Rect]) -> Bool {
  cut.end > piece.start(cut.direction)
    and cut.start < piece.end(cut.direction)
    and parts.all(part => part.is_before(cut) or part.is_beyond(cut))
}

// How many parts have an edge along a cut, on whichever side has more.
fn longest_row(cut: Cut, parts: [Rect]) -> Int {
  max(
    parts.count(part => part.end(cut.direction) == cut.start),
    parts.count(part => part.start(cut.direction) == cut.end),
  )
}

fn length_of(cut: Cut, piece: Rect) -> Mm {
  if cut.direction is :rip { piece.length() } else { piece.width() }
}

// ## Why every cut can be measured from a part

// Each cut takes some wood from its piece, right beside a part that's in that piece.
pub spec fn follows_edges(cuts: Sawing, piece: Rect, parts: [Rect], blade: Mm) -> Bool {
  :cut(cut, before, beyond) = cuts else return true
  cut.end.units - cut.start.units == blade.units
    and cut.end > piece.start(cut.direction)
    and cut.start < piece.end(cut.direction)
    and (any part in parts { lies_within(part, piece) and runs_along(cut, part) })
    and follows_edges(before, piece.before(cut), parts, blade)
    and follows_edges(beyond, piece.beyond(cut), parts, blade)
}

spec fn runs_along(cut: Cut, part: Rect) -> Bool {
  part.end(cut.direction) == cut.start or part.start(cut.direction) == cut.end
}

proof fn follows_edges_of_more(cuts: Sawing, piece: Rect, few: [Rect], more: [Rect], blade: Mm) {
  require every part in few { more.has(part) }
  claim if follows_edges(cuts, piece, few, blade) { follows_edges(cuts, piece, more, blade) }

  if cuts is :cut(cut, before, beyond) {
    follows_edges_of_more(before, piece.before(cut), few, more, blade)
    follows_edges_of_more(beyond, piece.beyond(cut), few, more, blade)
  }
}

// ## Why a knot can't be undone

// Some of the parts, which no cuts would free even if the others weren't there.
pub spec fn is_knot(knot: [Rect], parts: [Rect], blade: Mm) -> Bool {
  (every part in knot { parts.has(part) })
    and (every cuts: Sawing {
      every piece: Rect { not frees_all(cuts, piece, blade, knot) }
    })
    and every cut: Cut { not passes_between(cut, knot, blade) }
}

spec fn has_no_cut(piece: Rect, parts: [Rect], blade: BladeWidth) -> Bool {
  every part in parts {
    every direction: Direction {
      not is_usable(cut_ahead_of(part, direction, blade), piece, parts)
        and not is_usable(cut_after(part, direction, blade), piece, parts)
    }
  }
}

// Some cut has to be the first to pass between the parts. Slide it back until it touches one, and
// it's a cut that `best_cut` would have found.
proof fn nothing_frees_a_knot(
  cuts: Sawing,
  other: Rect,
  piece: Rect,
  parts: [Rect],
  blade: BladeWidth,
) {
  require every part in parts { part.has_area() and lies_within(part, piece) }
  require has_no_cut(piece, parts, blade)
  require any part in parts { part != piece }
  claim not frees_all(cuts, other, blade, parts)

  if not frees_all(cuts, other, blade, parts) { return }
  match cuts {
    :whole => {
      prove every direction: Direction {
        not is_usable(cut_ahead_of(other, direction, blade), piece, parts)
          and not is_usable(cut_after(other, direction, blade), piece, parts)
      }
    }
    :cut(cut, before, beyond) => {
      nothing_frees_a_knot(before, other.before(cut), piece, parts, blade)
      nothing_frees_a_knot(beyond, other.beyond(cut), piece, parts, blade)
      prove every part in parts {
        if part.is_before(cut) {
          frees(before, other.before(cut), blade, part)
        } else {
          part.is_beyond(cut) and frees(beyond, other.beyond(cut), blade, part)
        }
      } by {
        freed_part_lies_within(before, other.before(cut), blade, part)
        freed_part_lies_within(beyond, other.beyond(cut), blade, part)
      }

      if parts.filter(part => part.is_before(cut)).max_by(part => part.end(cut.direction))
          is some(nearest) {
        prove is_usable(cut_after(nearest, cut.direction, blade), piece, parts)
      }
    }
  }
}

// In the same way, no single cut can even split a knot in two.
proof fn nothing_splits_a_knot(cut: Cut, piece: Rect, parts: [Rect], blade: BladeWidth) {
  require every part in parts { part.has_area() and lies_within(part, piece) }
  require has_no_cut(piece, parts, blade)
  claim not passes_between(cut, parts, blade)

  if passes_between(cut, parts, blade)
      and parts.filter(part => part.is_before(cut)).max_by(part => part.end(cut.direction))
        is some(nearest) {
    prove is_usable(cut_after(nearest, cut.direction, blade), piece, parts)
  }
}
