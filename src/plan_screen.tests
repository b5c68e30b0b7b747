// Reads back what a plan's screen shows. The expected figures were worked out by hand.
import test_tabs { BoundingBox, BrowserTab, css, role }
import server/scenarios { wait }
import ../share/lengths { Mm }
import ../share/samples { rect }
import ./helpers { Class, drawn, heaped, joined }
import ./main { play }

with scenarios

// Gives some attributes of the one element that a selector matches.
fn attributes(tab: BrowserTab, selector: Str, names: Str) -> Text {
  names.words().list().map(name => tab.attribute(css(selector), name) else "?").join(" ")
}

test "a plan shows its parts to scale, and its cuts in order" with test_tabs {
  play(() => {
    ann = joined("ann")
    tab = ann.open_tab("/plans/{drawn(ann)}")
    expect tab.is_visible("ann · Full sheet, 2440 × 1220 mm · 3.2 mm blade")
    expect tab.is_visible("Passes. 2 parts in 3 cuts, using 14% of the sheet.")
    expect tab.texts(css("tbody td")) == [
      "A Part 1 Grain: Either way",
      "800 × 300",
      "0, 0",
      "B Part 2 Grain: Either way",
      "600 × 300",
      "803.2, 0",
    ]
    expect tab.texts(css(".cuts strong")) == [
      "Rip 300 mm from the top",
      "Crosscut 800 mm from the left",
      "Crosscut 600 mm from the left",
    ]
    expect tab.texts(css(".cuts .badge")) == ["Frees A", "Frees B"]
    expect tab.texts(css(".cut-number")) == ["1", "2", "3"]
    expect tab.texts(css(".ruler .beside")) == ["0", "200", "400", "600", "800", "1000", "1220"]
    expect attributes(tab, ".part + .part rect", "x y width height") == "803.2 0 600 300"
  })
}

test "stepping through the cuts draws each one right across its own piece" with test_tabs {
  play(() => {
    ann = joined("ann")
    tab = ann.open_tab("/plans/{drawn(ann)}")
    tab.click("Next cut")
    expect attributes(tab, ".cut.current", "x1 y1 x2 y2") == "0 301.6 2440 301.6"
    expect not tab.is_visible(css(".cut-number", text: "2"))
    tab.set_printing(true)
    expect tab.is_visible(css(".cut-number", text: "2"))
    tab.set_printing(false)
    tab.click("Next cut")
    expect attributes(tab, ".cut.current", "x1 y1 x2 y2") == "801.6 0 801.6 300"
    tab.click("Next cut")
    expect tab.is_visible("Cut 3 of 3: Crosscut 600 mm from the left")
      and tab.is_disabled("Next cut")
    expect tab.texts(css(".stepper small")) == ["1636.8 × 300 piece, blade right of the line"]
    tab.click(css(".cuts li:nth-child(2) button"))
    expect tab.is_visible("Cut 2 of 3: Crosscut 800 mm from the left")
  })
}

test "the cuts can be stepped back through, and all shown again" with test_tabs {
  play(() => {
    class = Class()
    tab = class.ann.open_tab("/plans/{class.stool(:draft)}")
    (heading, second) = (css(".stepper strong"), css(".cuts li:nth-child(2) button"))
    tab.click("Next cut")
    tab.click("Next cut")
    expect tab.texts(heading) == ["Cut 2 of 2: Rip 300 mm from the top"]
    expect tab.texts(css(".stepper small")) == ["800 × 1220 piece, blade below the line"]
    tab.click("Previous cut")
    expect tab.texts(heading) == ["Cut 1 of 2: Crosscut 800 mm from the left"]
    expect tab.is_disabled("Previous cut")
    tab.click(css(".stepper button", text: "Show all"))
    expect tab.texts(heading) == ["All cuts"]

    tab.click(second)
    expect tab.texts(heading) == ["Cut 2 of 2: Rip 300 mm from the top"]
    tab.click(second)
    expect tab.texts(heading) == ["All cuts"]
  })
}

test "the first five faults are listed, and the rest are counted" with test_tabs {
  play(() => {
    ann = joined("ann")
    faults: List<Text> = [
      "A and B overlap.", "A and C overlap.", "B and C overlap.", "A and D overlap.",
      "B and D overlap.", "And 1 more.",
    ]
    for (parts, lines) in [(4, 6), (3, 3)] {
      tab = ann.open_tab("/plans/{heaped(ann, List.filled(parts, (Mm(800), Mm(300))))}")
      expect tab.texts(css(".verdict li")) == faults[..lines]
    }
  })
}

test "the parts that can't be separated are named and marked" with test_tabs {
  play(() => {
    ann = joined("ann")
    parts = [
      rect(0, 0, 400, 200), rect(410, 0, 200, 400), rect(900, 0, 400, 400),
      rect(210, 410, 400, 200), rect(0, 210, 200, 400),
    ]
    tab = ann.open_tab("/plans/{drawn(ann, "Box", parts)}")
    expect tab.has_text(css(".verdict"), "A, B, D and E can't be separated.")
    expect tab.texts(css(".at-fault .name")) == ["A Part 1", "B", "D Part 4", "E"]
    expect tab.count(css(".cut")) == 0
  })
}

test "a student copies a plan, and deletes the copy" with test_tabs {
  play(() => {
    ann = joined("ann")
    tab = ann.open_tab("/plans/{drawn(ann)}")
    tab.click("More")
    tab.click("Make a copy")
    expect tab.texts(css("h1")) == ["Copy of Shelves"] and tab.count(css(".part")) == 2
    tab.click("More")
    tab.click("Delete")
    tab.click("Delete plan")
    expect tab.address() == "/"
      and tab.is_visible("Shelves")
      and not tab.is_visible("Copy of Shelves")
  })
}

test "a plan that's printed while it's zoomed in still shows the whole sheet" with test_tabs {
  play(() => {
    ann = joined("ann")
    tab = ann.open_tab("/plans/{drawn(ann)}")
    tab.click("Zoom in")
    wait(1s)
    tab.set_printing(true)
    (sheet, frame) = (tab.bounding_box(css(".sheet")), tab.bounding_box(css(".picture .card")))
    expect frame.x <= sheet.x and sheet.x + sheet.width <= frame.x + frame.width
  })
}

// Where each part, cut and number is on paper, and the words that go with them.
fn printout(tab: BrowserTab) -> (List<BoundingBox>, List<Text>) {
  tab.set_printing(true)
  shown = (
    tab.bounding_boxes(css(".sheet, .part rect, .cut-number circle")),
    tab.texts(css(".cut-number, .cuts li, tbody td")),
  )
  tab.set_printing(false)
  shown
}

test "a plan prints the same however it's being looked at" with test_tabs {
  set_time_limit(2m)
  play(() => {
    ann = joined("ann")
    tab = ann.open_tab("/plans/{drawn(ann)}")
    untouched = printout(tab)
    expect untouched.0.size == 6
    for key in ["+", "right", "+", "down", "-", "0"] {
      tab.press_in(role(:group, "Drawing"), key)
      expect printout(tab) == untouched
      if tab.is_enabled("Next cut") { tab.click("Next cut") }
      wait(1s)
      expect printout(tab) == untouched
    }
  })
}
