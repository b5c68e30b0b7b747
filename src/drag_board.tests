// Fingers on the editor's drawing, on a phone.
import random
import test_tabs { BrowserTab, css }
import server/scenarios
import ../share/samples { rect }
import ./helpers { drawn, joined }
import ./main { play }

with scenarios

const at_rest = "0, 0 and 1500, 800"

fn editor_on_phone() -> BrowserTab {
  ann = joined("ann")
  id = drawn(ann, "Stool", [rect(0, 0, 800, 300), rect(1500, 800, 600, 300)])
  tab = ann.open_tab("/plans/{id}/edit")
  tab.resize(390, 800)
  tab
}

fn positions(tab: BrowserTab) -> Text {
  ["A", "B"]
    .map(tag => "{tab.value("{tag}: From left")}, {tab.value("{tag}: From top")}")
    .join(" and ")
}

test "two fingers move nothing, even after one lifts" with test_tabs {
  set_time_limit(2m)
  play(() => {
    (tab, drawing) = (editor_on_phone(), css(".drawing"))
    for (y, moving) in [(150.0, 1), (150.0, 2), (900.0, 1), (900.0, 2)] {
      tab.finger_down(drawing, 400.0, y, finger: 1)
      tab.finger_down(drawing, 1800.0, 950.0, finger: 2)
      tab.finger_move(drawing, 360.0, 170.0, finger: moving)
      expect positions(tab) == at_rest
      tab.finger_up(finger: 3 - moving)
      tab.finger_move(drawing, 1200.0, 500.0, finger: moving)
      tab.finger_up(finger: moving)
      expect positions(tab) == at_rest
    }
  })
}

test "a second finger puts a dragged part back, and one finger drags again once both have lifted"
    with test_tabs {
  play(() => {
    (tab, drawing) = (editor_on_phone(), css(".drawing"))
    tab.finger_down(drawing, 400.0, 150.0)
    tab.finger_move(drawing, 1900.0, 150.0)
    expect positions(tab) == "1500, 0 and 1500, 800"
    tab.finger_down(drawing, 1800.0, 950.0, finger: 2)
    expect positions(tab) == at_rest
    tab.finger_up()
    tab.finger_up(finger: 2)

    tab.finger_down(drawing, 1800.0, 950.0)
    tab.finger_move(drawing, 300.0, 455.0)
    tab.finger_up()
    expect positions(tab) == "0, 0 and 0, 303.2"
  })
}

test "a finger is seen to lift, even if the number that it landed on has gone" with test_tabs {
  play(() => {
    (tab, drawing, last) =
      (editor_on_phone(), css(".drawing"), css(".cut-number:last-child circle"))
    cuts = tab.count(css(".cut"))
    tab.finger_down(drawing, 400.0, 150.0)
    tab.finger_move(drawing, 700.0, 450.0)
    expect tab.count(css(".cut")) > cuts
    spot = ["cx", "cy"].filter_map(name => tab.attribute(last, name)?.to_float())
    tab.finger_down(drawing, spot[0], spot[1], finger: 2)
    tab.finger_up()
    tab.finger_move(drawing, 1200.0, 2500.0, finger: 2)
    tab.finger_up(finger: 2)
    expect positions(tab) == at_rest

    tab.finger_down(drawing, 400.0, 150.0)
    tab.finger_move(drawing, 1900.0, 150.0)
    expect positions(tab) == "1500, 0 and 1500, 800"
  })
}

// ## Any touches

const sizes = [(800.0, 300.0), (600.0, 300.0)]

fn corners(tab: BrowserTab) -> List<(F64, F64)> {
  ["A", "B"].map(tag => (number_in(tab, "{tag}: From left"), number_in(tab, "{tag}: From top")))
}

fn number_in(tab: BrowserTab, field: Str) -> F64 {
  tab.value(field).to_float() else panic("a part has a position")
}

// A point that's well inside a part, or in the margin beside the sheet, and the part that it's on.
fn landing(edit dice: random.Rng, places: [(F64, F64)]) -> (F64, F64, Int?) {
  chosen = dice.below(3)
  (left, top) = places.get(chosen) else return (-100.0, 600.0, none)
  (x, y) = (left + 300.0, top + 150.0)

  // B is on top, and a finger near its edge could be on either part.
  if chosen == 0 and -30.0 < x - places[1].0 < 630.0 and -30.0 < y - places[1].1 < 330.0 {
    return landing(edit dice, places)
  }

  (x, y, chosen)
}

test "a part follows a lone finger, and no touch that a second finger joins moves anything"
    with test_tabs {
  set_time_limit(5m)
  seed = each(0..2)
  play(() => {
    (tab, drawing) = (editor_on_phone(), css(".drawing"))
    var dice = random.new(seed), down = Set<Int>(), expected = corners(tab), at_first = corners(tab)
    var held: (F64, F64, Int?) = (0.0, 0.0, none), is_shared = false, drags = 0, put_back = 0
    for _ in 0..150 {
      finger = if dice.below(2) == 0 { down.keys().first() else 1 } else { 1 + dice.below(3) }
      if not down.has(finger) {
        if down.is_empty() { at_first = corners(tab) }
        touch = landing(edit dice, corners(tab))
        tab.finger_down(drawing, touch.0, touch.1, finger: finger)
        is_shared = not down.is_empty()
        if is_shared and expected != at_first { put_back += 1 }
        (held, expected) = (touch, copy at_first)
        _ = down.add(finger)
      } else if dice.below(12) == 0 {
        tab.cancel_touch()
        down.clear()
      } else if dice.below(2) == 0 {
        tab.finger_up(finger: finger)
        _ = down.swap_remove(finger)
      } else {
        // This may be below the drawing.
        (x, y) = (F64(dice.below(2440)), F64(dice.below(1600)))
        tab.finger_move(drawing, x, y, finger: finger)
        if not is_shared and held.2 is some(part) {
          wanted_x = (at_first[part].0 + x - held.0).clamp(0.0, 2440.0 - sizes[part].0)
          wanted_y = (at_first[part].1 + y - held.1).clamp(0.0, 1220.0 - sizes[part].1)

          // It may snap by up to 30.5 mm, and a pixel is about 9.
          (left, top) = corners(tab)[part]
          expect max((left - wanted_x).abs(), (top - wanted_y).abs()) < 40.0
          expected[part] = (left, top)
          drags += 1
        }
      }

      expect corners(tab) == expected
    }

    // The test would show little without both of these.
    expect drags >= 3 and put_back >= 1
  })
}
