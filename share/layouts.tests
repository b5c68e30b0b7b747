import ./geometry { rect }

pub fn parts_at(rects: [Rect], grain: Grain = :either_way) -> Parts {
  List.filled_by(rects.size, id => {
    place = rects[id]
    Part {
      id,
      name: "Part {id + 1}",
      length: place.length(),
      width: place.width(),
      x: place.left,
      y: place.top,
      grain,
    }
  })
}

pub fn layout_of(
  rects: [Rect],
  length: Extent = 1000,
  width: Extent = 500,
  blade: BladeWidth = 3,
  grain: Grain = :either_way,
) -> Layout {
  Layout {
    sheet: Sheet { id: "ply", name: "Ply", length, width },
    blade,
    parts: parts_at(rects, grain: grain),
  }
}

expect [letters([]), letters([25]), letters([0, 2]), letters([0, 1, 3])]
  == ["", "Z", "A and C", "A, B and D"]

test "the share that's used counts every part, and is rounded to the nearest percent" {
  expect layout_of([]).percent_used() == 0
  expect layout_of([rect(0, 0, 500, 250), rect(600, 0, 100, 130)]).percent_used() == 28
}

test "a layout has no more parts than there are letters, and no id twice" {
  part = Part { id: 0, name: "Peg", length: 10, width: 10, x: 0, y: 0 }
  expect Parts.of(List.filled_by(26, id => Part { ..part, id })) is not none
  expect Parts.of(List.filled_by(27, id => Part { ..part, id })) is none
  expect Parts.of(List.filled(2, part)) is none
}
