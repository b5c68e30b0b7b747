// Decides whether a layout passes. The page asks as a student types, and the server asks again
// before a plan goes any further.
import ./geometry { Rect }
import ./layouts { Layout, letter, letters }
import ./lengths { BladeWidth, Mm }
import ./sawing { Sawing, saw }

// A fault names each part by its position in the layout.
pub type Fault =
  | no_parts
  | off_sheet(part: Int)
  | overlap(first: Int, second: Int)
  | too_close(first: Int, second: Int, gap: Mm)
  | locked(parts: List<Int>)

pub type Verdict = passed(Sawing) | failed(List<Fault>)

pub fn passes(layout: Layout) -> Bool { judge(layout) is :passed(_) }

pub fn judge(layout: Layout) -> Verdict {
  (sheet, parts) = (layout.sheet.rect(), layout.rects())
  if parts.is_empty() { return :failed([:no_parts]) }

  misplaced = parts_off_sheet(sheet, parts) + crowded_pairs(parts, layout.blade)
  if not misplaced.is_empty() { return :failed(misplaced) }

  match saw(sheet, parts, layout.blade) {
    :sawn(cuts) => :passed(cuts)
    :stuck(knots) =>
      :failed(knots.map(knot => Fault.locked(knot.filter_map(part => parts.find(part)))))
  }
}

fn parts_off_sheet(sheet: Rect, parts: [Rect]) -> List<Fault> {
  var faults = List<Fault>()
  for position, part in parts {
    if not sheet.contains(part) { faults.push(:off_sheet(position)) }
  }

  faults
}

fn crowded_pairs(parts: [Rect], blade: BladeWidth) -> List<Fault> {
  var faults = List<Fault>()
  for second in 0..parts.size {
    for first in 0..second {
      gap = parts[first].gap_to(parts[second])
      if gap < 0 {
        faults.push(:overlap(first, second))
      } else if gap < blade {
        faults.push(:too_close(first, second, gap))
      }
    }
  }

  faults
}

pub fn Verdict.faults(self) -> List<Fault> {
  if self is :failed(faults) { faults } else { [] }
}

pub fn Fault.parts(self) -> List<Int> {
  match self {
    :no_parts => []
    :off_sheet(part) => [part]
    :overlap(first, second) | :too_close(first, second, _) => [first, second]
    :locked(parts) => parts
  }
}

pub fn Fault.explanation(self, blade: BladeWidth) -> Text {
  names = letters(@parts())
  match self {
    :no_parts => "There are no parts on the sheet yet."
    :off_sheet(_) => "{names} runs off the sheet."
    :overlap(_, _) => "{names} overlap."
    :too_close(_, _, gap) => "{names} are {gap} mm apart, and the blade needs {blade} mm."
    :locked(_) =>
      "{names} can't be separated. Any edge-to-edge cut between them would saw into one."
  }
}
