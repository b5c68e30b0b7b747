import random
import ../../share/layouts { Grain }
import ../../share/lengths { BladeWidth, Extent, Mm }
import ../../share/samples { layout_of, pinwheel, rect, sawable }

// Parts of these sizes, all at 0, 0 on a full sheet.
fn heap(sizes: [(Mm, Mm)], grain: Grain = :long_side, blade: BladeWidth = 3.2) -> Layout {
  rects = sizes.map(((length, width)) => rect(0, 0, length, width))
  layout_of(rects, length: 2440, width: 1220, blade: blade, grain: grain)
}

fn many(count: Size, length: Mm, width: Mm) -> List<(Mm, Mm)> {
  List.filled(count, (length, width))
}

// Also expects a second press to change nothing.
fn arranged(layout: Layout) -> Layout {
  :arranged(once) = arrange(layout) else panic("no layout was found")
  expect passes(once) and arrange(once) == :arranged(once)
  once
}

fn extent(layout: Layout) -> (Mm, Mm) {
  var from_top: Mm = 0, from_left: Mm = 0
  for part in layout.parts {
    from_top = max(from_top, part.y + part.width)
    from_left = max(from_left, part.x + part.length)
  }

  (from_top, from_left)
}

test "a bookcase's plinth is turned, and its layout follows the blade" {
  sizes = many(2, 1500, 300) + many(2, 764, 300) + many(3, 762, 280) + many(1, 80, 764)
  bookcase = arranged(heap(sizes))
  expect extent(bookcase) == (929.6, 2298.4) and bookcase.parts[7].rect().size_text() == "764 × 80"
  expect extent(arranged(Layout { ..bookcase, blade: 4 })) == (932, 2300)
}

test "a part that only fits across the sheet needs a grain that allows that" {
  var layout = heap([(2000, 1200), (1100, 400)])
  expect arrange(layout) is :cannot_fit
  layout.parts[1].grain = each(Grain.either_way, :short_side)
  expect extent(arranged(layout)) == (1200, 2403.2)
  expect arranged(layout).parts[1].rect().size_text() == "400 × 1100"
}

test "shelves that don't fit in plain strips are stacked beside the back" {
  layout = heap(many(1, 1600, 1200) + many(4, 800, 280))
  expect strips_extent(layout) is none and extent(arranged(layout)) == (1200, 2403.2)
}

test "parts that only fit by locking each other in can't fit" {
  expect arrange(jumbled(with_grains(layout_of(pinwheel(), length: 303, width: 303), 0)))
    is :cannot_fit
}

test "four doors fill the sheet exactly, and can't fit with a tenth more on the blade" {
  doors = many(4, 1218.4, 608.4)
  expect arranged(heap(doors)).parts.map(part => "{part.x}, {part.y}").sorted()
    == ["0, 0", "0, 611.6", "1221.6, 0", "1221.6, 611.6"]
  expect arrange(heap(doors, grain: each(Grain.long_side, :either_way), blade: 3.3)) is :cannot_fit
}

test "each part that can't fit even alone is named" {
  expect arrange(heap([(1300, 300)], grain: :short_side)) == :too_large([0])
  expect arrange(heap([(2440.1, 9), (1220, 2440), (1220.1, 1221)], grain: :either_way))
    == :too_large([0, 2])
}

test "twenty-six parts are arranged if there's room" {
  expect extent(arranged(heap(many(26, 400, 200)))) == (1012.8, 2416)
  expect arrange(heap(many(26, 600, 300))) is :cannot_fit
}

test "more than eight parts are still stacked beside a large one" {
  layout = heap(many(1, 1600, 1200) + many(12, 400, 190))
  expect strips_extent(layout) is none and extent(arranged(layout)) == (1200, 2406.4)
}

test "with more than eight parts, a search that fails doesn't show that they can't fit" {
  expect arrange(heap(many(2, 1300, 700) + many(7, 10, 10))) is :not_found
}

test "a layout that's already as good stays as it is" {
  layout = layout_of([rect(403, 0, 500, 100), rect(0, 0, 400, 90)])
  expect arranged(layout) == layout
}

// ## Against layouts that are known to pass

// Gives each part a grain that's right for the way it lies.
fn with_grains(layout: Layout, seed: u32) -> Layout {
  var dice = random.new(seed), parts = List<Part>()
  for part in layout.parts {
    fixed = if part.length >= part.width { Grain.long_side } else { Grain.short_side }
    parts.push(Part { ..part, grain: if dice.below(3) == 0 { :either_way } else { fixed } })
  }

  Layout { ..layout, parts }
}

fn jumbled(layout: Layout) -> Layout {
  Layout { ..layout, parts: layout.parts.map(part => Part { ..part.turned(), x: 5000, y: 0 }) }
}

test "parts that have a layout are never told that they can't fit" (
  length: Extent,
  width: Extent,
  blade: BladeWidth,
  seed: u32,
) {
  set_time_limit(2m)
  known = with_grains(sawable(length, width, blade, seed), seed)
  expect arrange(jumbled(known)) is :arranged(_) | :not_found

  // Even if the search finds nothing as good, a layout that passes doesn't get worse.
  expect extent(arranged(known)) <= extent(known)
}

test "up to eight parts do at least as well as any layout that they're known to have" (
  length: Extent,
  width: Extent,
  blade: BladeWidth,
  seed: u32,
) {
  set_time_limit(2m)
  whole = with_grains(sawable(length, width, blade, seed), seed)
  known = Layout { ..whole, parts: whole.parts[..min(8, whole.parts.size)] }
  expect extent(arranged(jumbled(known))) <= extent(known)
}

// ## Against slow models

// Tries each part from `next` on at every whole millimetre, both ways round, and asks the verdict.
fn best_by_trial(layout: Layout, next: Size) -> (Mm, Mm)? {
  if next > 0 and not passes(Layout { ..layout, parts: layout.parts[..next] }) { return none }
  part = layout.parts.get(next) else return extent(layout)
  var found = List<(Mm, Mm)>(), tried = copy layout
  for (length, width) in [(part.length, part.width), (part.width, part.length)] {
    for x in 0..=(layout.sheet.length - length).units / 10 {
      for y in 0..=(layout.sheet.width - width).units / 10 {
        tried.parts[next] = Part { ..part, length, width, x: Mm(x), y: Mm(y) }
        if best_by_trial(tried, next + 1) is some(best) { found.push(best) }
      }
    }
  }

  found.min()
}

// Parts of any grain, with sides of up to `max_side` whole millimetres, and a blade of 1 mm.
fn tiny(count: Size, max_side: Int, length: Extent, width: Extent, seed: Int) -> Layout {
  var dice = random.new(u64(seed)), parts = List<Part>()
  for id in 0..count {
    (a, b) = (Mm(1 + dice.below(max_side)), Mm(1 + dice.below(max_side)))
    grain = Grain.all[dice.below(3)]
    parts.push(Part { id, name: "Part", length: a, width: b, x: 5000, y: 0, grain })
  }

  Layout { ..layout_of([], length: length, width: width, blade: 1), parts }
}

// Returns whether there's a layout.
fn expect_best(layout: Layout, best: (Mm, Mm)?) -> Bool {
  if best is none {
    expect arrange(layout) is :cannot_fit | :too_large(_)
  } else {
    expect extent(arranged(layout)) == best
  }

  best is not none
}

test "a few parts get the best layout that trying every position finds" {
  set_time_limit(2m)
  var fitted = 0
  for seed in 0..40 {
    layout = tiny(2 + seed % 3, 4, 7, 5, seed)
    if expect_best(layout, best_by_trial(layout, 0)) { fitted += 1 }
  }

  expect 10 <= fitted <= 35
}

// The shortest piece of this width that the parts can be cut from, by trying every cut across it
// between any two sets of them, and every rip at a whole millimetre.
fn shortest(parts: [Part], width: Int, edit known: Map<(List<Int>, Int), Int?>) -> Int? {
  key = (parts.map(part => part.id), width)
  if known.get(key) is some(answer) { return answer }
  var lengths = List<Int>()
  if parts is [part] {
    for lying in [part, Part { ..part, length: part.width, width: part.length }] {
      is_allowed = passes(Layout { ..heap([]), parts: [Part { ..lying, x: 0 }] })
      if is_allowed and lying.width <= Mm(width) { lengths.push(lying.length.units / 10) }
    }
  }

  for chosen in 1..1 << (parts.size - 1) {
    var near = List<Part>(), far = List<Part>()
    for i, part in parts {
      if (chosen >> i) % 2 == 1 { near.push(part) } else { far.push(part) }
    }

    if shortest(near, width, edit known) is some(a)
        and shortest(far, width, edit known) is some(b) {
      lengths.push(a + 1 + b)
    }

    for rip in 1..width - 1 {
      above = shortest(near, rip, edit known) else continue
      below = shortest(far, width - rip - 1, edit known) else continue
      lengths.push(max(above, below))
    }
  }

  known[key] = lengths.min()
  lengths.min()
}

test "up to eight parts get the best layout that trying every cut finds" {
  set_time_limit(2m)
  var fitted = 0
  for seed in 0..24 {
    layout = tiny(5 + seed % 4, 7, 17, 10, seed)
    var known = Map<(List<Int>, Int), Int?>(), best: (Mm, Mm)? = none
    for width in reverse 1..=10 {
      if shortest(layout.parts, width, edit known) is some(length) and length <= 17 {
        best = (Mm(width), Mm(length))
      }
    }

    if expect_best(layout, best) { fitted += 1 }
  }

  expect 8 <= fitted <= 21
}

// ## Against plain strips

// How far the ticket's plain strips reach, if they stay on the sheet.
fn strips_extent(layout: Layout) -> (Mm, Mm)? {
  sizes: List<(Mm, Mm)> = layout.parts.map(part => {
    is_across = (part.length < part.width) != (part.grain is :short_side)
    if is_across { (part.length, part.width) } else { (part.width, part.length) }
  })

  var widths = List<Mm>(), lengths = List<Mm>()
  for (width, length) in sizes.sorted().reversed() {
    match lengths.find_where(used => used + layout.blade + length <= layout.sheet.length) {
      some(strip) => lengths[strip] += layout.blade + length
      none => {
        widths.push(width)
        lengths.push(length)
      }
    }
  }

  (depth, longest) = (widths.sum() + layout.blade * (widths.size - 1), try lengths.max())
  if depth <= layout.sheet.width and longest <= layout.sheet.length {
    (depth, longest)
  } else {
    none
  }
}

// Parts of any grain, which take up about half of a full sheet.
fn assorted(count: Size, seed: Int) -> Layout {
  var dice = random.new(u64(seed)), parts = List<Part>()
  side = (F64(1_200_000 / count)).sqrt().to_int() else panic("that's finite")
  for id in 0..count {
    (length, width) = (Mm.units(10 + dice.below(side * 30)), Mm.units(10 + dice.below(side * 15)))
    grain = Grain.all[dice.below(3)]
    parts.push(Part { id, name: "Part", length, width, x: 5000, y: 0, grain })
  }

  Layout { ..heap([]), parts }
}

test "any number of parts does at least as well as plain strips" {
  set_time_limit(2m)
  var compared = 0
  for seed in 0..52 {
    layout = assorted(1 + seed % 26, seed)
    strips = strips_extent(layout) else continue
    expect extent(arranged(layout)) <= strips
    compared += 1
  }

  expect compared >= 25
}
