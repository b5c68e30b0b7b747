// Decides whether a layout passes. The page asks as a student types, and the server asks again
// before a plan goes any further.
import ./freeing {
  are_distinct, blade_fits_between, freed_part_lies_within, freed_parts_are_apart, follows_grain,
  frees_all, lies_within,
}
import ./geometry { Rect }
import ./layouts { Layout, Part, letter, letters, positions_where }
import ./lengths { BladeWidth, Mm }
import ./sawing { Sawing, follows_edges, is_knot, saw }

// A fault names each part by its position in the layout.
pub type Fault =
  | no_parts
  | off_sheet(part: Int)
  | overlap(first: Int, second: Int)
  | too_close(first: Int, second: Int, gap: Mm)
  | locked(parts: List<Int>)
  | wrong_grain(parts: List<Int>)

pub type Verdict = passed(Sawing) | failed(List<Fault>)

pub fn passes(layout: Layout) -> Bool {
  claim if result {
    are_distinct(layout.rects()) and any cuts: Sawing {
      frees_all(cuts, layout.sheet.rect(), layout.blade, layout.rects())
    }
  }

  claim if result {
    every part in layout.parts { follows_grain(part) }
  }

  judge(layout) is :passed(_)
}

pub fn judge(layout: Layout) -> Verdict {
  // A layout only passes with cuts that free each part, as a piece of its own.
  claim if result is :passed(cuts) {
    frees_all(cuts, layout.sheet.rect(), layout.blade, layout.rects())
      and are_distinct(layout.rects())
  }

  // Nobody is told to saw a part that isn't all on the sheet, or that the blade would bite into.
  claim if result is :passed(_) {
    is_well_spaced(layout.sheet.rect(), layout.rects(), layout.blade)
  }

  // The numbered steps are measured from the parts' edges.
  claim if result is :passed(cuts) {
    follows_edges(cuts, layout.sheet.rect(), layout.rects(), layout.blade)
  }

  // A layout that fails is given a reason, and every reason is true.
  claim if result is :failed(faults) {
    not faults.is_empty() and every fault in faults { is_true(fault, layout) }
  }

  // A part that lies the wrong way is named in the first fault, whatever else is wrong.
  claim every position, part in layout.parts {
    follows_grain(part) or (result.faults() is [:wrong_grain(named), ..] and named.has(position))
  }

  (verdict, crossed) = (judge_cuts(layout), parts_across_grain(layout.parts))
  if crossed.is_empty() {
    verdict
  } else {
    :failed([Fault.wrong_grain(crossed)] + verdict.faults())
  }
}

// The verdict that a layout would get if grain didn't matter.
pub fn judge_cuts(layout: Layout) -> Verdict {
  (sheet, parts) = (layout.sheet.rect(), layout.rects())
  if parts.is_empty() { return :failed([:no_parts]) }

  misplaced = parts_off_sheet(sheet, parts) + crowded_pairs(parts, layout.blade)
  if not misplaced.is_empty() { return :failed(misplaced) }

  match saw(sheet, parts, layout.blade) {
    :sawn(cuts) => :passed(cuts)
    :stuck(knots) => :failed(knots.map(knot => Fault.locked(positions_of(knot, parts))))
  }
}

fn parts_across_grain(parts: [Part]) -> List<Int> {
  claim every position in result { 0 <= position < parts.size }
  claim every position, part in parts { result.has(position) != follows_grain(part) }

  positions_where(parts, part => not part.is_grain_right())
}

fn positions_of(knot: [Rect], parts: [Rect]) -> List<Int> {
  claim every position in result { 0 <= position < parts.size }
  claim if every part in knot { parts.has(part) } {
    result.map(position => parts[position]) == knot
  }

  knot.filter_map(part => parts.find(part))
}

// No student is turned away with a layout that could be sawn, and has its grain right.
pub proof fn whatever_can_be_sawn_passes(layout: Layout, cuts: Sawing) {
  require not layout.parts.is_empty() and are_distinct(layout.rects())
  require frees_all(cuts, layout.sheet.rect(), layout.blade, layout.rects())
  require every part in layout.parts { follows_grain(part) }
  claim passes(layout)

  (sheet, parts, blade) = (layout.sheet.rect(), layout.rects(), layout.blade)
  prove every part in parts { lies_within(part, sheet) } by {
    freed_part_lies_within(cuts, sheet, blade, part)
  }

  prove every second in 0..parts.size {
    every first in 0..second { blade_fits_between(parts[first], parts[second], blade) }
  } by {
    freed_parts_are_apart(cuts, sheet, blade, parts[first], parts[second])
  }
}

spec fn is_true(fault: Fault, layout: Layout) -> Bool {
  (sheet, parts, blade) = (layout.sheet.rect(), layout.rects(), layout.blade)
  match fault {
    :no_parts => parts.is_empty()
    :off_sheet(position) => parts.get(position) is some(part) and not lies_within(part, sheet)
    :overlap(first, second) => first != second
      and parts.get(first) is some(a)
      and parts.get(second) is some(b)
      and not blade_fits_between(a, b, 0)
    :too_close(first, second, gap) => first != second
      and parts.get(first) is some(a)
      and parts.get(second) is some(b)
      and 0 <= gap < blade
      and blade_fits_between(a, b, gap)
      and not blade_fits_between(a, b, gap + 0.1)
    :locked(positions) => (every position in positions { 0 <= position < parts.size })
      and is_knot(positions.map(position => parts[position]), parts, blade)
    :wrong_grain(positions) => not positions.is_empty() and every position in positions {
      layout.parts.get(position) is some(part) and not follows_grain(part)
    }
  }
}

spec fn is_well_spaced(sheet: Rect, parts: [Rect], blade: Mm) -> Bool {
  every position, part in parts {
    lies_within(part, sheet) and clears_earlier_parts(parts, position, blade)
  }
}

spec fn clears_earlier_parts(parts: [Rect], position: Int, blade: Mm) -> Bool {
  require 0 <= position < parts.size

  every earlier in 0..position { blade_fits_between(parts[earlier], parts[position], blade) }
}

fn parts_off_sheet(sheet: Rect, parts: [Rect]) -> List<Fault> {
  claim result.is_empty() == (every part in parts { lies_within(part, sheet) })
  claim every layout: Layout {
    if layout.sheet.rect() == sheet and layout.rects() == parts {
      every fault in result { is_true(fault, layout) }
    }
  }

  var faults = List<Fault>()
  for position, part in parts {
    invariant faults.is_empty() == (every done in 0..position { lies_within(parts[done], sheet) })

    if not sheet.contains(part) { faults.push(:off_sheet(position)) }
  }

  faults
}

fn crowded_pairs(parts: [Rect], blade: BladeWidth) -> List<Fault> {
  claim result.is_empty()
    == (every position in 0..parts.size { clears_earlier_parts(parts, position, blade) })
  claim every layout: Layout {
    if layout.rects() == parts and layout.blade == blade {
      every fault in result { is_true(fault, layout) }
    }
  }

  var faults = List<Fault>()
  for second in 0..parts.size {
    invariant faults.is_empty()
      == (every done in 0..second { clears_earlier_parts(parts, done, blade) })

    spec had_none = faults.is_empty()
    for first in 0..second {
      invariant faults.is_empty()
        == (had_none
          and every done in 0..first { blade_fits_between(parts[done], parts[second], blade) })

      gap = parts[first].gap_to(parts[second])
      if gap < 0 {
        faults.push(:overlap(first, second))
      } else if gap < blade {
        faults.push(:too_close(first, second, gap))
      }
    }
  }

  faults
}

pub fn Verdict.faults(self) -> List<Fault> {
  if self is :failed(faults) { faults } else { [] }
}

pub fn Fault.parts(self) -> List<Int> {
  match self {
    :no_parts => []
    :off_sheet(part) => [part]
    :overlap(first, second) | :too_close(first, second, _) => [first, second]
    :locked(parts) | :wrong_grain(parts) => parts
  }
}

pub fn Fault.explanation(self, blade: BladeWidth) -> Text {
  names = letters(@parts())
  match self {
    :no_parts => "There are no parts on the sheet yet."
    :off_sheet(_) => "{names} runs off the sheet."
    :overlap(_, _) => "{names} overlap."
    :too_close(_, _, gap) => "{names} are {gap} mm apart, and the blade needs {blade} mm."
    :locked(_) =>
      "{names} can't be separated. Any edge-to-edge cut between them would saw into one."
    :wrong_grain([_]) => "{names} has its grain the wrong way."
    :wrong_grain(_) => "{names} have their grain the wrong way."
  }
}
