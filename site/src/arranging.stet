// Lays out all of a plan's parts. packing.stet proposes the places, and this takes from it only
// where each part goes and whether it's turned.
import ../../share/freeing { follows_grain }
import ../../share/geometry { Rect }
import ../../share/layouts { Layout, Part, Sheet, positions_where }
import ../../share/verdicts { passes }
import ./packing { Block, Ways, reach }

// `too_large` has the positions of the parts that can't fit even alone. `cannot_fit` means that no
// layout exists, and `not_found` that one may.
pub type Outcome = arranged(Layout) | too_large(parts: List<Int>) | cannot_fit | not_found

pub fn arrange(layout: Layout) -> Outcome {
  require not layout.parts.is_empty()
  claim if result is :arranged(arranged) { passes(arranged) and makes_the_same(layout, arranged) }

  // A student's own layout is never given up for one that's no better, since saving that would
  // cancel a signature for nothing.
  claim if passes(layout) {
    result is :arranged(arranged)
      and (arranged == layout or reach(arranged.rects()) < reach(layout.rects()))
  }

  // The parts that are named as too large are just those that fit nowhere, even alone.
  claim every position, part in layout.parts {
    fits_alone(part, layout.sheet) != (result is :too_large(named) and named.has(position))
  }

  is_passing = passes(layout)
  too_large = positions_where(layout.parts, part => ways_to_lie(part, layout.sheet).is_empty())
  if not too_large.is_empty() { return :too_large(too_large) }

  ways = layout.parts.map(part => ways_to_lie(part, layout.sheet))
  sheet = Block { length: layout.sheet.length, width: layout.sheet.width }
  places = packing.pack(ways, sheet, layout.blade) else {
    if is_passing { return :arranged(layout) }
    is_certain = layout.parts.size <= packing.max_exhaustive or needs_more_wood(layout)
    return if is_certain { :cannot_fit } else { :not_found }
  }

  proposed = moved_to(layout, places)
  if not passes(proposed) { panic("the search only proposes layouts that pass") }
  is_no_better = is_passing and reach(layout.rects()) <= reach(proposed.rects())
  :arranged(if is_no_better { layout } else { proposed })
}

// The ways that have the part's grain right, and fit the sheet. How it lies now doesn't matter.
fn ways_to_lie(part: Part, sheet: Sheet) -> Ways {
  claim result.is_empty() != fits_alone(part, sheet)

  (long, short) = (max(part.length, part.width), min(part.length, part.width))
  (along, across) = (Block { length: long, width: short }, Block { length: short, width: long })
  ways: Ways = match part.grain {
    :long_side => [along]
    :short_side => [across]
    :either_way => if long == short { [along] } else { [across, along] }
  }

  ways.filter(way => way.fits_in(Block { length: sheet.length, width: sheet.width }))
}

fn moved_to(layout: Layout, places: [Rect]) -> Layout {
  parts = List.filled_by(layout.parts.size, position => {
    (part, place) = (layout.parts[position], places[position])
    moved = Part { ..part, x: place.left, y: place.top }
    if place.length() == part.length { moved } else { moved.turned() }
  })

  Layout { ..layout, parts }
}

// Give each part, and the sheet, a blade's width more on the right and below. In a layout that
// passes the parts still don't overlap, so they can't have more area than the sheet.
fn needs_more_wood(layout: Layout) -> Bool {
  Layout { sheet, blade, parts } = layout
  parts.sum(part => (part.length + blade).units * (part.width + blade).units)
    > (sheet.length + blade).units * (sheet.width + blade).units
}

spec fn fits_alone(part: Part, sheet: Sheet) -> Bool {
  any lying in [part, Part { ..part, length: part.width, width: part.length }] {
    follows_grain(lying) and lying.length <= sheet.length and lying.width <= sheet.width
  }
}

// The same sheet and blade, and the same parts in the same order, which are only moved or turned.
spec fn makes_the_same(was: Layout, now: Layout) -> Bool {
  now.sheet == was.sheet
    and now.blade == was.blade
    and now.parts.size == was.parts.size
    and every position, part in was.parts {
      Part { id, name, length, width, grain, x: _, y: _ } = now.parts[position]
      (id, name, grain) == (part.id, part.name, part.grain)
        and ((length, width) == (part.length, part.width)
          or (width, length) == (part.length, part.width))
    }
}
