import ./samples { rect }

test "a cut takes the blade's width out of a piece" {
  piece = rect(100, 50, 600, 400)
  rip = Cut { direction: :rip, start: 150, end: 153.2 }
  expect piece.before(rip) == rect(100, 50, 600, 100)
  expect piece.beyond(rip) == rect(100, 153.2, 600, 296.8)

  shaving = Cut { direction: :crosscut, start: 699, end: 702.2 }
  expect piece.before(shaving).size_text() == "599 × 400"
  expect not piece.beyond(shaving).has_area()
}

test "the gap between two rectangles is the wider of the two ways between them" {
  square = rect(0, 0, 100, 100)
  expect square.gap_to(rect(102, 105, 10, 10)) == 5
  expect rect(102, 50, 10, 10).gap_to(square) == 2
  expect square.gap_to(rect(100, 0, 10, 10)) == 0
  expect square.gap_to(rect(40, 40, 10, 10)) < 0
}
