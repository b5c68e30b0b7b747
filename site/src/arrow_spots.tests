import ../../share/cut_list { assess }
import ../../share/samples { parts_at, rect, sawable }
import ./paper { Paper, center }

fn numbers_at(spots: List<Point>) -> NumberSpots { NumberSpots { usual: spots, on_phone: spots } }

test "an arrow stays in its corner until a number is in the way, and a tiny part has none" {
  part = parts_at([rect(100, 100, 434, 200)])[0]
  for (number_x, arrow_x) in [(300.0, 117.0), (100.0, 147.0)] {
    expect arrow_spot(part, 10.0, numbers_at([Point { x: number_x, y: 100.0 }]))
      == ArrowSpot { middle: Point { x: arrow_x, y: 117.0 }, reach: 12.75 }
  }

  expect arrow_spot(part, 55.0, numbers_at([])) is none
}

// Whether a number's circle reaches into a box, which is given by its middle and half its sides.
fn reaches(number: Point, unit: F64, middle: Point, half_length: F64, half_width: F64) -> Bool {
  (number.x - middle.x).abs() <= half_length + 1.45 * unit
    and (number.y - middle.y).abs() <= half_width + 1.45 * unit
}

test "an arrow stays on its part, and is only covered on a narrow one that's crowded by numbers" {
  set_time_limit(2m)
  var moved = 0
  for seed in 0..200 {
    layout = sawable(2440, 1220, 3.2, u32(seed))
    page = Paper(layout.sheet)
    numbers = NumberSpots(assess(layout).steps, layout.rects(), page.unit)
    for part in layout.parts {
      ArrowSpot { middle, reach } = arrow_spot(part, page.unit, numbers) else continue
      place = part.rect()
      expect F64(place.left) <= middle.x - reach and middle.x + reach <= F64(place.right)
      expect F64(place.top) <= middle.y - reach and middle.y + reach <= F64(place.bottom)
      if middle != arrow_spot(part, page.unit, numbers_at([]))?.middle { moved += 1 }
      if numbers.usual.any(number => reaches(number, page.unit, middle, reach, reach)) {
        (half_length, half_width) = (F64(part.length) / 2.0, F64(part.width) / 2.0)
        expect min(part.length, part.width) < 200
        expect numbers.usual.count(
          it => reaches(it, page.unit, center(place), half_length, half_width)
        ) >= 3
      }
    }
  }

  // The test would show little if the numbers were seldom in the way.
  expect moved >= 500
}
