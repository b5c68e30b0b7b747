// Choosing a part's grain in the editor, and reading it back from a plan's screen.
import test_tabs { BoundingBox, css }
import server/scenarios
import ../share/lengths { Mm }
import ../share/samples { rect }
import ./helpers { Class, design_of, drawn, joined, redraw }
import ./main { play }

with scenarios

test "a part that's turned across the grain fails, and can be saved but not sent" with test_tabs {
  play(() => {
    ann = joined("ann")
    tab = ann.open_tab("/plans/{drawn(ann, "Shelf", [])}/edit")
    tab.click("Add a part")
    tab.type("A: Length", "900")
    expect tab.value("A: Grain") == "long_side" and tab.has_text(css(".verdict"), "Passes.")
    expect (tab.count(css(".along")), tab.count(css(".across"))) == (1, 0)

    tab.click("Turn A")
    for (grain, arrows) in [("Short side", 1), ("Either way", 2)] {
      tab.type("A: Grain", grain)
      expect tab.has_text(css(".verdict"), "Passes.")
      expect tab.count(css(".along")) == 1 and tab.count(css(".grain-mark path")) == arrows
    }

    tab.type("A: Grain", "Long side")
    tab.click("Save plan")
    expect tab.texts(css(".verdict li")) == ["A has its grain the wrong way."]
    expect tab.count(css(".at-fault")) == 1 and tab.count(css(".cut, .cut-number")) == 0
    expect (tab.count(css(".along")), tab.count(css(".across"))) == (0, 1)
    expect tab.is_disabled("Ask for a check")
  })
}

test "turning or copying a part keeps its grain, which the list and the printout give"
    with test_tabs {
  play(() => {
    ann = joined("ann")
    id = drawn(ann, "Doors", [rect(0, 0, 600, 400)])
    tab = ann.open_tab("/plans/{id}/edit")
    tab.type("A: Grain", "Short side")
    tab.click("Turn A")
    tab.click("Copy A")
    tab.click("Add a part")
    tab.click("Save plan")
    words: List<Text> = ["Short side", "Short side", "Long side"]
    expect design_of(ann, id).parts.map(part => Text(part.grain.label)) == words
    for is_printing in [false, true] {
      tab.set_printing(is_printing)
      expect tab.texts(css("tbody small")) == words.map(grain => "Grain: {grain}")
      expect tab.texts(css(".grain-words")) == words
    }
  })
}

test "every part that lies the wrong way is named, however many other faults there are"
    with test_tabs {
  play(() => {
    ann = joined("ann")
    id = drawn(ann, "Heap", List.filled_by(7, i => rect(Mm(i), 0, 300, 900)))
    redraw(ann, id, sketch => {
      for position in 1..7 { sketch.parts[position].grain = :long_side }
    })

    expect ann.open_tab("/plans/{id}").texts(css(".verdict li"))[..2]
      == ["B, C, D, E, F and G have their grain the wrong way.", "A and B overlap."]
  })
}

test "a new grain cancels the check and the signature, after a warning" with test_tabs {
  play(() => {
    class = Class()
    id = drawn(class.ann, "Shelf", [rect(0, 0, 900, 300)])
    redraw(class.ann, id, sketch => { sketch.parts[0].grain = :long_side })
    class.advance(id, :signed)
    tab = class.ann.open_tab("/plans/{id}/edit")
    tab.type("A: Grain", "Either way")
    expect tab.is_visible("Saving this layout will cancel both the check and the signature.")
    tab.click("Save plan")
    expect class.status(id) is :draft and tab.count(css(".autograph")) == 0
  })
}

// The strokes reach a pixel or two past these boxes, so that much has to be left between them.
fn are_apart(a: BoundingBox, b: BoundingBox) -> Bool {
  max(
    max(a.x - b.x - b.width, b.x - a.x - a.width),
    max(a.y - b.y - b.height, b.y - a.y - a.height),
  ) >= 2.0
}

test "no cut's number covers a grain arrow, on a laptop, a phone or paper" with test_tabs {
  play(() => {
    ann = joined("ann")
    id = drawn(ann, "Chest", [
      rect(0, 0, 1531.2, 900), rect(1534.4, 0, 762, 563.2), rect(1534.4, 566.4, 762, 280),
    ])
    redraw(ann, id, sketch => {
      for position in 0..3 { sketch.parts[position].grain = :long_side }
    })

    tab = ann.open_tab("/plans/{id}")
    for (window_width, is_printing) in [(1280, false), (1280, true), (390, false)] {
      tab.resize(window_width, 800)
      tab.set_printing(is_printing)
      (arrows, numbers) =
        (tab.bounding_boxes(css(".grain-mark path")), tab.bounding_boxes(css(".cut-number circle")))
      expect arrows.size == 3 and numbers.size >= 5
      expect arrows.all(arrow => numbers.all(number => are_apart(arrow, number)))
    }
  })
}
