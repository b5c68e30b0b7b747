// Rectangles, and the cuts that divide them. Everything is measured from the sheet's top left
// corner, with its length running to the right.
import ./lengths { Mm }

pub data Rect { left: Mm, top: Mm, right: Mm, bottom: Mm }

// A rip runs along the sheet's length, and a crosscut across it.
pub type Direction = rip | crosscut

// A cut runs right across a piece, and turns the strip from `start` to `end` into sawdust.
pub data Cut { direction: Direction, start: Mm, end: Mm }

pub fn Rect.length(self) -> Mm { @right - @left }
pub fn Rect.width(self) -> Mm { @bottom - @top }
pub fn Rect.size_text(self) -> Text { "{@length()} × {@width()}" }

// The first and the last of the two edges that lie parallel to a cut in this direction.
pub fn Rect.start(self, direction: Direction) -> Mm {
  if direction is :rip { @top } else { @left }
}

pub fn Rect.end(self, direction: Direction) -> Mm {
  if direction is :rip { @bottom } else { @right }
}

pub fn Rect.contains(self, inner: Rect) -> Bool {
  @left <= inner.left and inner.right <= @right and @top <= inner.top and inner.bottom <= @bottom
}

// The widest straight strip that fits between two rectangles. It's negative if they overlap.
pub fn Rect.gap_to(self, other: Rect) -> Mm {
  max(max(other.left - @right, @left - other.right), max(other.top - @bottom, @top - other.bottom))
}

// The piece that a cut leaves above it, or to its left. If the blade hangs over that edge, nothing
// is left, and the result has no area.
pub fn Rect.before(self, cut: Cut) -> Rect {
  claim every inner: Rect {
    result.contains(inner) == (@contains(inner) and inner.is_before(cut))
  }

  match cut.direction {
    :rip => Rect { ..self, bottom: min(@bottom, cut.start) }
    :crosscut => Rect { ..self, right: min(@right, cut.start) }
  }
}

// The piece on the cut's other side.
pub fn Rect.beyond(self, cut: Cut) -> Rect {
  claim every inner: Rect {
    result.contains(inner) == (@contains(inner) and inner.is_beyond(cut))
  }

  match cut.direction {
    :rip => Rect { ..self, top: max(@top, cut.end) }
    :crosscut => Rect { ..self, left: max(@left, cut.end) }
  }
}

pub fn Rect.has_area(self) -> Bool { @left < @right and @top < @bottom }
pub fn Rect.is_before(self, cut: Cut) -> Bool { @end(cut.direction) <= cut.start }
pub fn Rect.is_beyond(self, cut: Cut) -> Bool { @start(cut.direction) >= cut.end }
