import ./geometry { rect }
import ./layouts { layout_of }
import ./verdicts { passes, pinwheel, scattered }

fn steps_for(layout: Layout) -> List<Step> { assess(layout).steps }

fn directions_for(rects: [Rect]) -> List<Text> {
  steps_for(layout_of(rects))
    .map(step => "{step.number}. {step.instruction()}. {step.detail()}. {step.freed}")
}

test "a row of parts is ripped once, and each is measured from the piece that's left" {
  expect directions_for([rect(0, 0, 200, 100), rect(203, 0, 300, 100)]) == [
    "1. Rip 100 mm from the top. Whole sheet, blade below the line. []",
    "2. Crosscut 200 mm from the left. 1000 × 100 piece, blade right of the line. [0]",
    "3. Crosscut 300 mm from the left. 797 × 100 piece, blade right of the line. [1]",
  ]
}

test "the blade runs on the waste side of the line, even if it hangs over the edge" {
  expect directions_for([rect(1, 400, 999, 100)]) == [
    "1. Crosscut 1 mm from the left. Whole sheet, blade left of the line. []",
    "2. Rip 400 mm from the top. 999 × 500 piece, blade above the line. [0]",
  ]
}

test "one cut can free two parts" {
  expect steps_for(layout_of([rect(0, 0, 400, 500), rect(403, 0, 597, 500)]))
      .map(step => step.freed.size)
    == [2]
}

expect directions_for(pinwheel()).is_empty()

// Follows a step as a student would, by its mark and the side of the line, and not by its Cut.
fn halves(step: Step, blade: Mm) -> List<Rect> {
  Rect { left, top, right, bottom } = step.piece
  kept = if step.is_blade_past_mark { step.mark } else { step.mark - blade }
  match step.cut.direction {
    :rip => [
      Rect { left, top, right, bottom: top + kept },
      Rect { left, top: top + kept + blade, right, bottom },
    ]
    :crosscut => [
      Rect { left, top, right: left + kept, bottom },
      Rect { left: left + kept + blade, top, right, bottom },
    ]
  }
}

test "following the steps in order leaves every part on the bench, at its stated size" {
  set_time_limit(2m)
  for seed in 0..500 {
    layout = scattered(seed)
    if not passes(layout) { continue }
    var bench: List<Rect> = [layout.sheet.rect()], freed = List<Int>()
    for step in steps_for(layout) {
      _ = bench.remove(bench.find(step.piece) else panic("no earlier step left that piece"))
      bench.extend(halves(step, layout.blade))
      expect step.freed.all(position => bench.has(layout.parts[position].rect()))
      freed.extend(step.freed)
    }

    expect layout.rects().all(part => bench.has(part))
    expect freed.sorted() == List.filled_by(layout.parts.size, position => Int(position))
  }
}
