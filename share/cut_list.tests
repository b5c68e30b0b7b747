import ./lengths { BladeWidth, Extent }
import ./samples { layout_of, pinwheel, rect, sawable, scattered }
import ./verdicts { passes }

fn steps_for(layout: Layout) -> List<Step> { assess(layout).steps }

fn directions_for(rects: [Rect]) -> List<Text> {
  steps_for(layout_of(rects))
    .map(step => "{step.number}. {step.instruction()}. {step.detail()}. {step.freed}")
}

test "a row of parts is ripped once, and each is measured from the piece that's left" {
  expect directions_for([rect(0, 0, 200, 100), rect(203, 0, 300, 100)]) == [
    "1. Rip 100 mm from the top. Whole sheet, blade below the line. []",
    "2. Crosscut 200 mm from the left. 1000 × 100 piece, blade right of the line. [0]",
    "3. Crosscut 300 mm from the left. 797 × 100 piece, blade right of the line. [1]",
  ]
}

test "the blade runs on the waste side of the line, even if it hangs over the edge" {
  expect directions_for([rect(1, 400, 999, 100)]) == [
    "1. Crosscut 1 mm from the left. Whole sheet, blade left of the line. []",
    "2. Rip 400 mm from the top. 999 × 500 piece, blade above the line. [0]",
  ]
}

test "one cut can free two parts" {
  expect steps_for(layout_of([rect(0, 0, 400, 500), rect(403, 0, 597, 500)]))
      .map(step => step.freed.size)
    == [2]
}

expect directions_for(pinwheel()).is_empty()

// ## Following the printed words

// Reads a length without Mm's own reader, as someone with a tape measure would.
fn measured(words: Str) -> Mm {
  (whole, tenths) = words.cut('.')
  Mm.units("{whole}{tenths else "0"}".to_int() else panic("that isn't a length"))
}

// Follows a step as a student would, by its words alone, and returns the two pieces.
fn halves(step: Step, layout: Layout) -> List<Rect> {
  Rect { left, top, right, bottom } = step.piece
  (instruction, detail, blade) = (step.instruction(), step.detail(), layout.blade)
  match detail.words().list() {
    [length, "×", width, "piece,", ..] =>
      expect (measured(length), measured(width)) == (right - left, bottom - top)
    else => expect detail.starts_with("Whole sheet,") and step.piece == layout.sheet.rect()
  }

  match instruction.words().list() {
    ["Rip", mark, "mm", "from", "the", "top"] => {
      kerf = top + kerf_offset(measured(mark), blade, detail, "above", "below")
      [Rect { left, top, right, bottom: kerf }, Rect { left, top: kerf + blade, right, bottom }]
    }
    ["Crosscut", mark, "mm", "from", "the", "left"] => {
      kerf = left + kerf_offset(measured(mark), blade, detail, "left of", "right of")
      [Rect { left, top, right: kerf, bottom }, Rect { left: kerf + blade, top, right, bottom }]
    }
    else => panic("that isn't an instruction")
  }
}

fn kerf_offset(mark: Mm, blade: Mm, detail: Str, near_side: Str, far_side: Str) -> Mm {
  if detail.ends_with("blade {near_side} the line") { return mark - blade }
  expect detail.ends_with("blade {far_side} the line")
  mark
}

fn expect_steps_to_work(layout: Layout) {
  var bench: List<Rect> = [layout.sheet.rect()], freed = List<Int>()
  for step in steps_for(layout) {
    _ = bench.remove(bench.find(step.piece) else panic("no earlier step left that piece"))
    bench.extend(halves(step, layout))
    expect step.freed.all(position => bench.has(layout.parts[position].rect()))
    freed.extend(step.freed)
  }

  expect layout.rects().all(part => bench.has(part))

  // A part that's the whole sheet needs no cut.
  if layout.rects() == [layout.sheet.rect()] { return }
  expect freed.sorted() == List.filled_by(layout.parts.size, position => Int(position))
}

test "following the steps in order leaves every part on the bench, at its stated size" {
  set_time_limit(2m)
  for seed in 0..500 {
    layout = scattered(seed)
    if passes(layout) { expect_steps_to_work(layout) }
  }
}

test "the steps work on any sheet and blade, to a tenth of a millimetre" (
  length: Extent,
  width: Extent,
  blade: BladeWidth,
  seed: u32,
) {
  set_time_limit(2m)
  layout = sawable(length, width, blade, seed)
  expect passes(layout)
  expect_steps_to_work(layout)
}

test "the steps work on real sheets, with up to 26 parts" {
  set_time_limit(2m)
  var full = 0, shaved = 0
  for seed in 0..60 {
    for layout in [
      sawable(2440, 1220, 3.2, u32(seed)),
      sawable(5000, 5000, 15, u32(seed)),
      sawable(1525.5, 760.3, 0.5, u32(seed)),
    ] {
      expect passes(layout)
      expect_steps_to_work(layout)
      if layout.parts.size == 26 { full += 1 }
      if steps_for(layout).any(step => step.mark < layout.blade and not step.is_blade_past_mark) {
        shaved += 1
      }
    }
  }

  // The test would show little without full plans, and cuts where the blade hangs over an edge.
  expect full >= 30 and shaved >= 30
}

test "every length that a step can print is read as it's meant" {
  for tenths in 0..=50_000 { expect measured("{Mm.units(tenths)}").units == tenths }
}
