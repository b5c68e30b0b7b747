// Turns the cuts that free a layout's parts into numbered steps to follow at the saw.
import ./following {
  are_disjoint, can_be_followed, is_drawn_where_sawn, is_on_bench, is_sound, leaves,
  names_what_it_frees,
}
import ./freeing { are_distinct, freed_part_lies_within, frees, frees_all, lies_within }
import ./geometry { Cut, Direction, Rect }
import ./layouts { Layout }
import ./lengths { Mm }
import ./sawing { Sawing, follows_edges }
import ./verdicts { Verdict, judge }

pub data Step {
  key number: Int,
  piece: Rect,
  cut: Cut,

  // Where to draw the pencil line, from the piece's top or left edge. The line is always a part's
  // edge, so it matters which side of it the blade runs.
  mark: Mm,
  is_blade_past_mark: Bool,
  freed: List<Int>,  // The positions of the parts that this cut finishes.
}

// These are worked out together, so that the steps can't come from another layout's verdict.
pub data Assessment { verdict: Verdict, steps: List<Step> }

pub fn assess(layout: Layout) -> Assessment {
  claim result.verdict == judge(layout)
  claim if result.verdict is :failed(_) { result.steps.is_empty() }

  // A student who follows the steps in order ends up with every part, at exactly its size.
  claim can_be_followed(result.steps, layout)
  claim if result.verdict is :passed(_) {
    every part in layout.rects() { is_on_bench(part, layout, result.steps) }
  }

  // No step saws into a part, or has a line that can't be drawn on its piece.
  claim every step in result.steps { is_sound(step, layout.rects(), layout.blade) }

  verdict = judge(layout)
  var steps = List<Step>()
  if verdict is :passed(cuts) {
    add_steps(edit steps, cuts, layout.sheet.rect(), layout.rects(), layout)
  }

  Assessment { verdict, steps }
}

// Each piece is finished before the next is picked up. Only the claims use `layout`.
fn add_steps(edit listed: List<Step>, cuts: Sawing, piece: Rect, parts: [Rect], layout: Layout) {
  proved require follows_edges(cuts, piece, parts, layout.blade)
  proved require every part in parts {
    part.has_area() and (frees(cuts, piece, layout.blade, part) or are_disjoint(part, piece))
  }

  proved require are_distinct(parts)
  proved require can_be_followed(listed, layout)
  proved require if piece.has_area() { is_on_bench(piece, layout, listed) }
  proved require every step in listed { is_sound(step, parts, layout.blade) }
  claim can_be_followed(listed, layout)
  claim every step in listed { is_sound(step, parts, layout.blade) }
  claim every part in parts {
    if frees(cuts, piece, layout.blade, part) { is_on_bench(part, layout, listed) }
  }

  // The rest of the bench is left alone.
  claim every other: Rect {
    if is_on_bench(other, layout, old listed) and not lies_within(other, piece) {
      is_on_bench(other, layout, listed)
    }
  }

  :cut(cut, before, beyond) = cuts else return
  (near, far, direction) = (piece.before(cut), piece.beyond(cut), cut.direction)
  is_blade_past_mark = parts.any(part => near.contains(part) and part.end(direction) == cut.start)
  line = if is_blade_past_mark { cut.start } else { cut.end }
  step = Step {
    number: listed.size + 1,
    piece,
    cut,
    mark: line - piece.start(direction),
    is_blade_past_mark,
    freed: [near, far].filter_map(half => parts.find(half)),
  }

  // Each of this piece's parts is on one side of the cut, so the blade misses it.
  prove every part in parts {
    if frees(before, near, layout.blade, part) { lies_within(part, near) }
  } by {
    freed_part_lies_within(before, near, layout.blade, part)
  }

  prove every part in parts {
    if frees(beyond, far, layout.blade, part) { lies_within(part, far) }
  } by {
    freed_part_lies_within(beyond, far, layout.blade, part)
  }

  // Sawing by the mark leaves just `near` and `far`.
  prove is_drawn_where_sawn(step, layout.blade)
  prove every half: Rect {
    leaves(step, layout.blade, half) == (half == near or half == far)
  }

  prove names_what_it_frees(step, parts, layout.blade)
  listed.push(step)
  prove is_on_bench(near, layout, listed) and is_on_bench(far, layout, listed)

  add_steps(edit listed, before, near, parts, layout)
  add_steps(edit listed, beyond, far, parts, layout)
}

pub fn Step.instruction(self) -> Text {
  match @cut.direction {
    :rip => "Rip {@mark} mm from the top"
    :crosscut => "Crosscut {@mark} mm from the left"
  }
}

pub fn Step.detail(self) -> Text {
  piece = if @number == 1 { "Whole sheet" } else { "{@piece.size_text()} piece" }
  "{piece}, blade {blade_side(@cut.direction, @is_blade_past_mark)} the line"
}

table blade_side(direction: Direction, is_past_mark: Bool) -> Str {
  :rip      | true  => "below"
  :rip      | false => "above"
  :crosscut | true  => "right of"
  :crosscut | false => "left of"
}
