// Finds the cuts that free some parts from a piece of plywood.
//
// A cut that misses every part never makes the rest of the job harder, so there's no need to search
// or to go back. Each step takes the most useful cut there is, and goes on with the two pieces.
import ./geometry { Cut, Direction, Rect }
import ./lengths { BladeWidth, Mm }

// What's done to a piece: it's left whole, or it's cut in two, and something is done to each half.
pub type Sawing = whole | cut(cut: Cut, before: Sawing, beyond: Sawing)

// A knot is a group of parts that no edge-to-edge cut can pass between.
pub type Outcome = sawn(Sawing) | stuck(knots: List<List<Rect>>)

pub fn saw(piece: Rect, parts: [Rect], blade: BladeWidth) -> Outcome {
  cut = best_cut(piece, parts, blade) else {
    return if parts.all(part => part == piece) { :sawn(:whole) } else { :stuck([copy parts]) }
  }

  before = saw(piece.before(cut), parts.filter(part => part.is_before(cut)), blade)
  beyond = saw(piece.beyond(cut), parts.filter(part => part.is_beyond(cut)), blade)
  if before is :sawn(first) and beyond is :sawn(second) { return :sawn(:cut(cut, first, second)) }
  :stuck(before.knots() + beyond.knots())
}

fn Outcome.knots(self) -> List<List<Rect>> {
  if self is :stuck(knots) { knots } else { [] }
}

// Prefers the cut that finishes the most edges, so that a row of parts is ripped in one pass. Of
// those it takes the shortest, which leaves the offcut in one large piece.
fn best_cut(piece: Rect, parts: [Rect], blade: BladeWidth) -> Cut? {
  along_edges = parts.flat_map(part => cuts_around(part, blade))
  usable = along_edges.filter(cut => is_usable(cut, piece, parts))
  usable.min_by(
    cut => (-parts.count(part => finishes_edge(cut, part)), length_of(cut, piece), cut.start)
  )
}

// The four cuts that have the blade just outside one of a part's edges.
fn cuts_around(part: Rect, blade: BladeWidth) -> List<Cut> {
  [
    Cut { direction: :rip, start: part.top - blade, end: part.top },
    Cut { direction: :rip, start: part.bottom, end: part.bottom + blade },
    Cut { direction: :crosscut, start: part.left - blade, end: part.left },
    Cut { direction: :crosscut, start: part.right, end: part.right + blade },
  ]
}

// A cut has to take some wood from the piece, and none from a part.
fn is_usable(cut: Cut, piece: Rect, parts: [Rect]) -> Bool {
  cut.end > piece.start(cut.direction)
    and cut.start < piece.end(cut.direction)
    and parts.all(part => part.is_before(cut) or part.is_beyond(cut))
}

fn finishes_edge(cut: Cut, part: Rect) -> Bool {
  part.end(cut.direction) == cut.start or part.start(cut.direction) == cut.end
}

fn length_of(cut: Cut, piece: Rect) -> Mm {
  if cut.direction is :rip { piece.length() } else { piece.width() }
}
