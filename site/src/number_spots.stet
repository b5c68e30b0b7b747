// Where each cut's number goes on the drawing.
//
// It takes two passes. The first goes for looks: it keeps a number near its cut's middle, with a
// square of room round it. That only tries a few spots, so on a crowded drawing some numbers still
// overlap. The second moves just those, and goes by the circles themselves so that it misses no
// spot where one would fit.
import ../../share/cut_list { Step }
import ../../share/geometry { Rect }
import ./paper { Point, along, axis_distance, center, distance }

// In units. drawing.css makes a number 1.8 times as large on a phone.
pub const number_radius = 1.45
pub const phone_radius = number_radius * 1.8

// In units, between middles. It's a little more than a number's diameter.
const preferred_room = 3.0

// There's a spot for each step. A phone's numbers are larger, so they may need other spots.
pub data NumberSpots { usual: List<Point>, on_phone: List<Point> }

pub fn NumberSpots.new(steps: [Step], parts: [Rect], unit: F64) -> NumberSpots {
  letters = parts.map(center)
  preferred = near_middles(steps, letters, preferred_room * unit)
  usual = moved_apart(preferred, steps, letters, 2.0 * number_radius * unit)
  NumberSpots { usual, on_phone: moved_apart(usual, steps, letters, 2.0 * phone_radius * unit) }
}

// Gives each number the first of a few spots that has `room` from the letters and the earlier
// numbers, or else its cut's middle.
fn near_middles(steps: [Step], letters: [Point], room: F64) -> List<Point> {
  var taken: List<Point> = copy letters
  for step in steps {
    choices = [0.5, 0.35, 0.65, 0.2, 0.8, 0.05, 0.95].map(share => along(step, share))
    free = choices.first_where(spot => taken.all(other => axis_distance(spot, other) >= room))
    taken.push(free else along(step, 0.5))
  }

  taken[letters.size..]
}

// Moves each number that overlaps another to a clear spot on its cut, which is off the letters too
// if it can be. A move may make room for another. No number moves twice, since none lands on it.
fn moved_apart(
  take spots: List<Point>,
  steps: [Step],
  letters: [Point],
  diameter: F64,
) -> List<Point> {
  for _ in steps {
    var has_moved = false
    for i, step in steps {
      others = spots[..i] + spots[i + 1..]
      if others.all(other => distance(spots[i], other) >= diameter) { continue }
      spots[i] = roomiest_spot(step, others + letters, diameter)
        else roomiest_spot(step, others, diameter)
        else continue
      has_moved = true
    }

    if not has_moved { break }
  }

  spots
}

// The middle of the longest stretch of a cut that's at least `clearance` from all of these points.
fn roomiest_spot(step: Step, points: [Point], clearance: F64) -> Point? {
  start = along(step, 0.0)
  length = distance(start, along(step, 1.0))
  blocked = points.filter_map(point => {
    (right, down) = (point.x - start.x, point.y - start.y)
    (ahead, aside) = if step.cut.direction is :rip { (right, down) } else { (down, right) }
    if aside.abs() >= clearance { return none }
    half = (clearance * clearance - aside * aside).sqrt()
    some((ahead - half, ahead + half))
  })

  var clear = List<(F64, F64)>(), from = 0.0
  for (first, last) in blocked.sorted_by(stretch => stretch.0) + [(length, length)] {
    to = min(first, length)
    if from <= to { clear.push((from, to)) }
    from = max(from, last)
  }

  longest = try clear.max_by(stretch => stretch.1 - stretch.0)
  along(step, (longest.0 + longest.1) / 2.0 / length)
}
