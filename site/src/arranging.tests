import random
import ../../share/cut_list { sawable }
import ../../share/geometry { rect }
import ../../share/layouts { Grain, layout_of }
import ../../share/lengths { BladeWidth, Extent, Mm }

// Parts of these sizes, all at 0, 0 on a full sheet.
fn heap(sizes: [(Mm, Mm)], grain: Grain = :long_side, blade: BladeWidth = 3.2) -> Layout {
  rects = sizes.map(((length, width)) => rect(0, 0, length, width))
  layout_of(rects, length: 2440, width: 1220, blade: blade, grain: grain)
}

fn many(count: Size, length: Mm, width: Mm) -> List<(Mm, Mm)> {
  List.filled(count, (length, width))
}

// Also expects a second press to change nothing.
fn arranged(layout: Layout) -> Layout {
  :arranged(once) = arrange(layout) else panic("no layout was found")
  expect passes(once) and arrange(once) == :arranged(once)
  once
}

fn extent(layout: Layout) -> (Mm, Mm) {
  var from_top: Mm = 0, from_left: Mm = 0
  for part in layout.parts {
    from_top = max(from_top, part.y + part.width)
    from_left = max(from_left, part.x + part.length)
  }

  (from_top, from_left)
}

test "four doors fill the sheet exactly, and can't fit with a tenth more on the blade" {
  doors = many(4, 1218.4, 608.4)
  expect arranged(heap(doors)).parts.map(part => "{part.x}, {part.y}").sorted()
    == ["0, 0", "0, 611.6", "1221.6, 0", "1221.6, 611.6"]
  expect arrange(heap(doors, grain: each(Grain.long_side, :either_way), blade: 3.3)) is :cannot_fit
}

test "each part that can't fit even alone is named" {
  expect arrange(heap([(1300, 300)], grain: :short_side)) == :too_large([0])
  expect arrange(heap([(2440.1, 9), (1220, 2440), (1220.1, 1221)], grain: :either_way))
    == :too_large([0, 2])
}

test "twenty-six parts are arranged if there's room" {
  expect extent(arranged(heap(many(26, 400, 200)))) == (1012.8, 2416)
  expect arrange(heap(many(26, 600, 300))) is :cannot_fit
}

test "a layout that's already as good stays as it is" {
  layout = layout_of([rect(403, 0, 500, 100), rect(0, 0, 400, 90)])
  expect arranged(layout) == layout
}

// ## Against layouts that are known to pass

// Gives each part a grain that's right for the way it lies.
fn with_grains(layout: Layout, seed: u32) -> Layout {
  var dice = random.new(seed), parts = List<Part>()
  for part in layout.parts {
    fixed = if part.length >= part.width { Grain.long_side } else { Grain.short_side }
    parts.push(Part { ..part, grain: if dice.below(3) == 0 { :either_way } else { fixed } })
  }

  Layout { ..layout, parts }
}

fn jumbled(layout: Layout) -> Layout {
  Layout { ..layout, parts: layout.parts.map(part => Part { ..part.turned(), x: 5000, y: 0 }) }
}

test "parts that have a layout are never told that they can't fit" (
  length: Extent,
  width: Extent,
  blade: BladeWidth,
  seed: u32,
) {
  set_time_limit(2m)
  known = with_grains(sawable(length, width, blade, seed), seed)
  expect arrange(jumbled(known)) is :arranged(_) | :not_found
}

// ## Against plain strips

// How far the ticket's plain strips reach, if they stay on the sheet.
fn strips_extent(layout: Layout) -> (Mm, Mm)? {
  sizes: List<(Mm, Mm)> = layout.parts.map(part => {
    is_across = (part.length < part.width) != (part.grain is :short_side)
    if is_across { (part.length, part.width) } else { (part.width, part.length) }
  })

  var widths = List<Mm>(), lengths = List<Mm>()
  for (width, length) in sizes.sorted().reversed() {
    match lengths.find_where(used => used + layout.blade + length <= layout.sheet.length) {
      some(strip) => lengths[strip] += layout.blade + length
      none => {
        widths.push(width)
        lengths.push(length)
      }
    }
  }

  (depth, longest) = (widths.sum() + layout.blade * (widths.size - 1), try lengths.max())
  if depth <= layout.sheet.width and longest <= layout.sheet.length {
    (depth, longest)
  } else {
    none
  }
}

// Parts of any grain, which take up about half of a full sheet.
fn assorted(count: Size, seed: Int) -> Layout {
  var dice = random.new(u64(seed)), parts = List<Part>()
  side = (F64(1_200_000 / count)).sqrt().to_int() else panic("that's finite")
  for id in 0..count {
    (length, width) = (Mm.units(10 + dice.below(side * 30)), Mm.units(10 + dice.below(side * 15)))
    grain = Grain.all[dice.below(3)]
    parts.push(Part { id, name: "Part", length, width, x: 5000, y: 0, grain })
  }

  Layout { ..heap([]), parts }
}

test "any number of parts does at least as well as plain strips" {
  set_time_limit(2m)
  var compared = 0
  for seed in 0..52 {
    layout = assorted(1 + seed % 26, seed)
    strips = strips_extent(layout) else continue
    expect extent(arranged(layout)) <= strips
    compared += 1
  }

  expect compared >= 25
}
