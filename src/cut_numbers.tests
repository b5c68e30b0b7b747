// The cuts' numbers, as a browser draws them. site/src/number_spots.tests has the placing.
import test_tabs { BoundingBox, BrowserTab, css }
import server/scenarios
import ../share/lengths { Mm }
import ../share/samples { rect }
import ./helpers { drawn, heaped, joined }
import ./main { play }

with scenarios

fn middle(box: BoundingBox) -> (F64, F64) { (box.x + box.width / 2.0, box.y + box.height / 2.0) }

fn expect_clear_numbers(tab: BrowserTab, count: Int) {
  (numbers, cuts) = (tab.bounding_boxes(css(".cut-number circle")), tab.bounding_boxes(css(".cut")))
  expect tab.texts(css(".cut-number")) == List.filled_by(count, i => "{i + 1}")
  for i, number in numbers {
    expect not numbers[..i].any(earlier => earlier.overlaps(number))
    ((x, y), cut) = (middle(number), cuts[i])
    expect cut.x - 0.5 <= x <= cut.x + cut.width + 0.5
    expect cut.y - 0.5 <= y <= cut.y + cut.height + 0.5
  }
}

test "no number hides another along a row of narrow parts, on any screen or the printout"
    with test_tabs {
  set_time_limit(2m)
  (count, width) = each((8, Mm(40)), (4, Mm(20)))
  play(() => {
    ann = joined("ann")
    tab = ann.open_tab("/plans/{heaped(ann, List.filled(count, (Mm(300), width)))}/edit")
    tab.resize(each(1280, 390), 800)
    tab.click("Arrange")
    expect_clear_numbers(tab, count + 1)
    tab.click("Save plan")
    expect_clear_numbers(tab, count + 1)
    tab.set_printing(true)
    expect_clear_numbers(tab, count + 1)

    steps = tab.texts(css(".cuts strong"))
    expect steps[0] == "Rip {width} mm from the top"
    expect steps[1..] == List.filled(count, "Crosscut 300 mm from the left")
  })
}

test "a phone's larger numbers move apart where the usual ones needn't" with test_tabs {
  play(() => {
    ann = joined("ann")
    slats = List.filled_by(4, i => rect(Mm(i) * 93 + Mm.units(2 * i), 0, 90, 1220))
    tab = ann.open_tab("/plans/{drawn(ann, "Slats", slats)}")
    expect_clear_numbers(tab, 4)
    tab.resize(390, 800)
    expect_clear_numbers(tab, 4)
  })
}
