import ./layouts { Grain }
import ./samples { layout_of, pinwheel, rect, scattered }

fn faults_of(rects: [Rect]) -> List<Text> {
  judge(layout_of(rects)).faults().map(fault => fault.explanation(3))
}

test "two parts need the blade's whole width between them, and no more" {
  left = rect(0, 0, 100, 100)
  expect passes(layout_of([left, rect(103, 0, 100, 100)]))
  expect faults_of([left, rect(102.9, 0, 100, 100)])
    == ["A and B are 2.9 mm apart, and the blade needs 3 mm."]
  expect faults_of([left, rect(0, 100, 100, 100)])
    == ["A and B are 0 mm apart, and the blade needs 3 mm."]
  expect faults_of([left, rect(99.9, 0, 100, 100)]) == ["A and B overlap."]
  expect faults_of([left, left]) == ["A and B overlap."]
}

test "a part may reach the sheet's edge, or stop just short of it, but not pass it" {
  expect judge(layout_of([rect(0, 0, 1000, 500)])) == :passed(:whole)
  expect passes(layout_of([rect(1, 1, 998, 498)]))
  expect faults_of([each(rect(0.1, 0, 1000, 500), rect(0, 0, 1000, 500.1))])
    == ["A runs off the sheet."]
}

test "an empty sheet doesn't pass" {
  expect faults_of([]) == ["There are no parts on the sheet yet."]
}

test "each knot is named, without the parts that can be freed" {
  parts = [rect(900, 400, 50, 50)] + pinwheel() + pinwheel(x: 400)
  expect judge(layout_of(parts)) == :failed([:locked([1, 2, 3, 4]), :locked([5, 6, 7, 8])])
}

test "a line that's clear isn't enough if the blade doesn't fit along all of it" {
  // Each pair is 3 mm apart, but the gaps are 1 mm out of line.
  parts = [
    rect(0, 0, 101, 100), rect(104, 0, 100, 101), rect(103, 104, 100, 100), rect(0, 103, 100, 100),
  ]
  expect judge(layout_of(parts)) == :failed([:locked([0, 1, 2, 3])])
  expect passes(layout_of(parts, blade: 2))
}

// ## Grain

fn on_full_sheet(rects: [Rect], grain: Grain = :long_side) -> Layout {
  layout_of(rects, length: 2440, width: 1220, blade: 3.2, grain: grain)
}

fn explained(layout: Layout) -> List<Text> {
  judge(layout).faults().map(fault => fault.explanation(layout.blade))
}

test "the side that a part names has to run along the sheet" {
  (along, across) = (rect(0, 0, 900, 300), rect(0, 0, 300, 900))
  expect Grain.all.map(grain => passes(on_full_sheet([along], grain))) == [true, false, true]
  expect Grain.all.map(grain => passes(on_full_sheet([across], grain))) == [false, true, true]
  expect explained(on_full_sheet([across])) == ["A has its grain the wrong way."]
}

test "a square part is always right, and one that's a tenth off square isn't" {
  expect Grain.all.all(grain => passes(on_full_sheet([rect(0, 0, 400, 400)], grain)))
  expect not passes(on_full_sheet([rect(0, 0, 400, 400.1)]))
  expect not passes(on_full_sheet([rect(0, 0, 400.1, 400)], :short_side))
}

test "grain is reported alongside a gap that's too small, or a knot" {
  expect explained(on_full_sheet([rect(0, 0, 300, 900), rect(303, 0, 600, 300)]))
    == ["A has its grain the wrong way.", "A and B are 3 mm apart, and the blade needs 3.2 mm."]
  expect judge(layout_of(pinwheel(), grain: :long_side))
    == :failed([:wrong_grain([1, 3]), :locked([0, 1, 2, 3])])
}

// ## Against a slow model

// Tries every whole-millimetre position for the blade, in every order.
fn can_separate(parts: [Rect], blade: Mm) -> Bool {
  if parts.size == 1 { return true }
  for at in 0..12 {
    for is_rip in [true, false] {
      near = parts.filter(part => (if is_rip { part.bottom } else { part.right }) <= Mm(at))
      far = parts.filter(part => (if is_rip { part.top } else { part.left }) >= Mm(at) + blade)
      if near.is_empty() or far.is_empty() or near.size + far.size < parts.size { continue }
      if can_separate(near, blade) and can_separate(far, blade) { return true }
    }
  }

  false
}

test "a layout passes just when trying every cut finds a way" {
  set_time_limit(2m)
  var passed = 0, knotted = 0
  for seed in 0..1000 {
    layout = scattered(seed)
    expect passes(layout) == can_separate(layout.rects(), layout.blade)
    if passes(layout) { passed += 1 }
    if judge(layout).faults() is [:locked(_), ..] { knotted += 1 }
  }

  // The comparison would show little if nearly every layout went the same way.
  expect passed >= 100 and knotted >= 20
}
