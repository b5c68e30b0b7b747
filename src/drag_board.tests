// Fingers on the editor's drawing, on a phone.
import test_tabs { BrowserTab, css }
import server/scenarios
import ../share/geometry { rect }
import ./account { joined }
import ./main { play }
import ./plans { drawn }

with scenarios

const at_rest = "0, 0 and 1500, 800"

fn editor_on_phone() -> BrowserTab {
  ann = joined("ann")
  id = drawn(ann, "Stool", [rect(0, 0, 800, 300), rect(1500, 800, 600, 300)])
  tab = ann.open_tab("/plans/{id}/edit")
  tab.resize(390, 800)
  tab
}

fn positions(tab: BrowserTab) -> Text {
  ["A", "B"]
    .map(tag => "{tab.value("{tag}: From left")}, {tab.value("{tag}: From top")}")
    .join(" and ")
}

test "two fingers move nothing, even after one lifts" with test_tabs {
  set_time_limit(2m)
  play(() => {
    (tab, drawing) = (editor_on_phone(), css(".drawing"))
    for (y, moving) in [(150.0, 1), (150.0, 2), (900.0, 1), (900.0, 2)] {
      tab.finger_down(drawing, 400.0, y, finger: 1)
      tab.finger_down(drawing, 1800.0, 950.0, finger: 2)
      tab.finger_move(drawing, 360.0, 170.0, finger: moving)
      expect positions(tab) == at_rest
      tab.finger_up(finger: 3 - moving)
      tab.finger_move(drawing, 1200.0, 500.0, finger: moving)
      tab.finger_up(finger: moving)
      expect positions(tab) == at_rest
    }
  })
}

test "a second finger puts a dragged part back, and one finger drags again once both have lifted"
    with test_tabs {
  play(() => {
    (tab, drawing) = (editor_on_phone(), css(".drawing"))
    tab.finger_down(drawing, 400.0, 150.0)
    tab.finger_move(drawing, 1900.0, 150.0)
    expect positions(tab) == "1500, 0 and 1500, 800"
    tab.finger_down(drawing, 1800.0, 950.0, finger: 2)
    expect positions(tab) == at_rest
    tab.finger_up()
    tab.finger_up(finger: 2)

    tab.finger_down(drawing, 1800.0, 950.0)
    tab.finger_move(drawing, 300.0, 455.0)
    tab.finger_up()
    expect positions(tab) == "0, 0 and 0, 303.2"
  })
}
