import ../../share/layouts { Grain }
import ../../share/samples { layout_of, rect }

fn spot_among(others: [Rect]) -> Text {
  shelf = Part { id: 99, name: "Shelf", length: 400, width: 200, x: 7, y: 7 }
  placed = in_free_spot(layout_of(others), shelf)
  "{placed.x}, {placed.y}"
}

test "a new part goes along the row, then on to the next, and stays put if there's no room" {
  expect spot_among([]) == "0, 0"
  expect spot_among([rect(0, 0, 597, 200)]) == "600, 0"
  expect spot_among([rect(0, 0, 598, 200)]) == "0, 203"
  expect spot_among([rect(0, 0, 598, 298)]) == "7, 7"
}

test "a new part avoids making a knot, even while another's grain is wrong" {
  others = [rect(0, 0, 200, 100), rect(203, 0, 100, 200), rect(103, 203, 200, 100)]
  part = Part { id: 99, name: "Shelf", length: 100, width: 200, x: 7, y: 7 }
  for grain in [Grain.either_way, :long_side] {
    placed = in_free_spot(layout_of(others, length: 303, width: 600, grain: grain), part)
    expect (placed.x, placed.y) == (0, 203)  // 0, 103 is free too.
  }
}

fn dropped(x: F64, y: F64) -> Text {
  layout = layout_of([rect(300, 100, 200, 150), rect(700, 300, 100, 100)])
  placed = dragged(layout, layout.parts[1], Point { x, y })
  "{placed.x}, {placed.y}"
}

test "a dragged part snaps a blade's width from another, or else to 5 mm, and stays on the sheet" {
  expect dropped(-205.0, -192.0) == "503, 100"
  expect dropped(-500.0, -155.0) == "197, 150"
  expect dropped(22.0, 31.0) == "720, 330"
  expect dropped(9000.0, -9000.0) == "900, 0"
}
