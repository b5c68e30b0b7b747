// What happens when a student follows the numbered steps at the saw. They go by a step's mark and
// by the side of it that the blade runs on, and never by its Cut's position. Nothing here runs. The
// claims in cut_list.stet hold the steps to it.
import ./cut_list { Step }
import ./freeing { lies_within }
import ./geometry { Rect }
import ./layouts { Layout }
import ./lengths { Mm }

// Where the pencil line is on the sheet, in tenths of a millimetre.
spec fn line(step: Step) -> Int {
  edge = if step.cut.direction is :rip { step.piece.top } else { step.piece.left }
  edge.units + step.mark.units
}

// The two sides of the strip that the blade turns into sawdust.
spec fn kerf_start(step: Step, blade: Mm) -> Int {
  if step.is_blade_past_mark { line(step) } else { line(step) - blade.units }
}

spec fn kerf_end(step: Step, blade: Mm) -> Int { kerf_start(step, blade) + blade.units }

// Whether `half` is one of the two pieces that a step leaves.
pub spec fn leaves(step: Step, blade: Mm, half: Rect) -> Bool {
  Rect { left, top, right, bottom } = step.piece
  (start, end) = (kerf_start(step, blade), kerf_end(step, blade))
  match step.cut.direction {
    :rip => half.left == left
      and half.right == right
      and ((half.top == top and half.bottom.units == start)
        or (half.top.units == end and half.bottom == bottom))
    :crosscut => half.top == top
      and half.bottom == bottom
      and ((half.left == left and half.right.units == start)
        or (half.left.units == end and half.right == right))
  }
}

// The bench starts with just the sheet. Each step takes its piece away, and leaves two others.
pub spec fn is_on_bench(piece: Rect, layout: Layout, done: [Step]) -> Bool {
  last = done.last() else return piece == layout.sheet.rect()
  leaves(last, layout.blade, piece)
    or (piece != last.piece and is_on_bench(piece, layout, done[..done.size - 1]))
}

// The steps are numbered from 1, and each is for a piece that's on the bench when its turn comes.
pub spec fn can_be_followed(steps: [Step], layout: Layout) -> Bool {
  last = steps.last() else return true
  earlier = steps[..steps.size - 1]
  last.number == steps.size
    and is_on_bench(last.piece, layout, earlier)
    and can_be_followed(earlier, layout)
}

pub spec fn is_sound(step: Step, parts: [Rect], blade: Mm) -> Bool {
  (every part in parts { spares(step, blade, part) })
    and (any part in parts { is_marked_from(step, part) })
    and is_drawn_where_sawn(step, blade)
    and names_what_it_frees(step, parts, blade)
}

// Whether the blade takes no wood from a part.
spec fn spares(step: Step, blade: Mm, part: Rect) -> Bool {
  direction = step.cut.direction
  are_disjoint(part, step.piece)
    or part.end(direction).units <= kerf_start(step, blade)
    or part.start(direction).units >= kerf_end(step, blade)
}

pub spec fn are_disjoint(a: Rect, b: Rect) -> Bool {
  a.right <= b.left or b.right <= a.left or a.bottom <= b.top or b.bottom <= a.top
}

// The line can be drawn on the piece. It's an edge of this part, and the blade runs outside the
// part.
spec fn is_marked_from(step: Step, part: Rect) -> Bool {
  direction = step.cut.direction
  edge = if step.is_blade_past_mark { part.end(direction) } else { part.start(direction) }
  step.mark > 0
    and line(step) < step.piece.end(direction).units
    and lies_within(part, step.piece)
    and edge.units == line(step)
}

// The drawing goes by a step's Cut, so that has to be where the blade really runs.
pub spec fn is_drawn_where_sawn(step: Step, blade: Mm) -> Bool {
  step.cut.start.units == kerf_start(step, blade) and step.cut.end.units == kerf_end(step, blade)
}

pub spec fn names_what_it_frees(step: Step, parts: [Rect], blade: Mm) -> Bool {
  (every position in step.freed { 0 <= position < parts.size })
    and every position, part in parts { step.freed.has(position) == leaves(step, blade, part) }
}
