import ../../share/geometry { rect }
import ../../share/layouts { layout_of }

fn spot_among(others: [Rect]) -> Text {
  shelf = Part { id: 99, name: "Shelf", length: 400, width: 200, x: 7, y: 7 }
  placed = in_free_spot(layout_of(others), shelf)
  "{placed.x}, {placed.y}"
}

test "a new part goes along the row, then on to the next, and stays put if there's no room" {
  expect spot_among([]) == "0, 0"
  expect spot_among([rect(0, 0, 597, 200)]) == "600, 0"
  expect spot_among([rect(0, 0, 598, 200)]) == "0, 203"
  expect spot_among([rect(0, 0, 598, 298)]) == "7, 7"
}
