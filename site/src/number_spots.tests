import ../../share/cut_list { assess }
import ../../share/lengths { Mm }
import ../../share/samples { sawable }
import ./paper { Paper }

fn overlap(a: Point, b: Point, radius: F64) -> Bool {
  (a.x - b.x) * (a.x - b.x) + (a.y - b.y) * (a.y - b.y) < 4.0 * radius * radius
}

// Tries a number that overlaps another all along its cut. Returns how many do overlap.
fn expect_best_spots(spots: [Point], steps: [Step], radius: F64) -> Int {
  expect spots.size == steps.size
  var crowded = 0
  for i, spot in spots {
    (from, to) = (along(steps[i], 0.0), along(steps[i], 1.0))
    expect from.x <= spot.x <= to.x and from.y <= spot.y <= to.y
    others = spots[..i] + spots[i + 1..]
    if not others.any(other => overlap(spot, other, radius)) { continue }
    crowded += 1
    for share in 0..=200 {
      tried = along(steps[i], F64(share) / 200.0)
      expect others.any(other => overlap(tried, other, radius))
    }
  }

  crowded
}

test "a number is on its cut, and only overlaps another if all of its cut is taken" {
  set_time_limit(2m)
  (length, width) = each((Mm(2440), Mm(1220)), (Mm(1220), Mm(1220)), (Mm(5000), Mm(300)))
  var crowded = 0
  for seed in 0..40 {
    layout = sawable(length, width, 3.2, u32(seed))
    (page, steps) = (Paper(layout.sheet), assess(layout).steps)
    spots = NumberSpots(steps, layout.rects(), page.unit)
    crowded += expect_best_spots(spots.usual, steps, 1.45 * page.unit)

    // A phone's numbers are 1.8 times as large.
    _ = expect_best_spots(spots.on_phone, steps, 1.8 * 1.45 * page.unit)
  }

  // The test would show little if every drawing had room to spare.
  expect crowded >= 20
}
