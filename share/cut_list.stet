// Turns the cuts that free a layout's parts into numbered steps to follow at the saw.
import ./geometry { Cut, Direction, Rect }
import ./layouts { Layout }
import ./lengths { Mm }
import ./sawing { Sawing }
import ./verdicts { Verdict }

pub data Step {
  key number: Int,
  piece: Rect,
  cut: Cut,

  // Where to draw the pencil line, from the piece's top or left edge. The line is always a part's
  // edge, so it matters which side of it the blade runs.
  mark: Mm,
  is_blade_past_mark: Bool,
  freed: List<Int>,  // The positions of the parts that this cut finishes.
}

// A layout that fails has no steps.
pub fn steps(layout: Layout, verdict: Verdict) -> List<Step> {
  :passed(cuts) = verdict else return []
  var listed = List<Step>()
  add_steps(edit listed, cuts, layout.sheet.rect(), layout.rects())
  listed
}

// Each piece is finished before the next is picked up.
fn add_steps(edit listed: List<Step>, cuts: Sawing, piece: Rect, parts: [Rect]) {
  :cut(cut, before, beyond) = cuts else return
  (near, far, direction) = (piece.before(cut), piece.beyond(cut), cut.direction)
  is_blade_past_mark = parts.any(part => near.contains(part) and part.end(direction) == cut.start)
  line = if is_blade_past_mark { cut.start } else { cut.end }
  listed.push(Step {
    number: listed.size + 1,
    piece,
    cut,
    mark: line - piece.start(direction),
    is_blade_past_mark,
    freed: [near, far].filter_map(half => parts.find(half)),
  })

  add_steps(edit listed, before, near, parts)
  add_steps(edit listed, beyond, far, parts)
}

pub fn Step.instruction(self) -> Text {
  match @cut.direction {
    :rip => "Rip {@mark} mm from the top"
    :crosscut => "Crosscut {@mark} mm from the left"
  }
}

pub fn Step.detail(self) -> Text {
  piece = if @number == 1 { "Whole sheet" } else { "{@piece.size_text()} piece" }
  "{piece}, blade {blade_side(@cut.direction, @is_blade_past_mark)} the line"
}

table blade_side(direction: Direction, is_past_mark: Bool) -> Str {
  :rip      | true  => "below"
  :rip      | false => "above"
  :crosscut | true  => "right of"
  :crosscut | false => "left of"
}
