// Settling the edits that Ann makes to one plan on two devices.
import random
import test_tabs { BrowserTab, css }
import server/scenarios { TestClient }
import ../share/geometry { Rect }
import ../share/layouts { Grain }
import ../share/samples { parts_at, rect }
import ./helpers { catch_up, drawn, joined, redraw, signed_in }
import ./main { play }
import ./plans

with scenarios

data Devices { ann: TestClient, id: Text, first: BrowserTab, second: BrowserTab }

// Opens the editor on both, for a plan with this one part.
fn Devices.new(part: Rect = rect(0, 0, 800, 300), grain: Grain = :either_way) -> Devices {
  ann = joined("ann")
  id = drawn(ann, "Stool", [part])
  redraw(ann, id, sketch => { sketch.parts[0].grain = grain })
  address = "/plans/{id}/edit"
  Devices { ann, id, first: ann.open_tab(address), second: signed_in("ann").open_tab(address) }
}

fn Devices.saved(self) -> Rect { @ann.send(Server.plans.get(@id)).layout.rects()[0] }

// Saves on the second device and then the first, which has to show both sizes and save the choice.
fn Devices.expect_choice(self, mine: Rect, theirs: Rect) {
  @second.click("Save plan")
  @first.click("Save plan")
  shown = @first.texts(css(".part-row")).join("")
  expect @saved() == theirs and @first.count("Use theirs") == 1

  choice = each("Use theirs", "Keep mine")
  @first.click(choice)
  @first.click("Save plan")
  expect @saved() == if choice == "Keep mine" { mine } else { theirs }
  expect shown.contains(mine.size_text()) and shown.contains(theirs.size_text())
  expect @first.address() == "/plans/{@id}"
}

test "a turn and a new length give a choice of whole sizes" with test_tabs {
  set_time_limit(2m)
  play(() => {
    devices = Devices()
    devices.first.click("Turn A")
    devices.second.type("A: Length", "900")
    devices.expect_choice(rect(0, 0, 300, 800), rect(0, 0, 900, 300))
  })
}

test "so they do if it's the turn that's saved first" with test_tabs {
  set_time_limit(2m)
  play(() => {
    devices = Devices()
    devices.first.type("A: Length", "900")
    devices.second.click("Turn A")
    devices.expect_choice(rect(0, 0, 900, 300), rect(0, 0, 300, 800))
  })
}

test "a turn by Arrange and a new width give a choice of whole sizes" with test_tabs {
  set_time_limit(2m)
  play(() => {
    devices = Devices(part: rect(0, 0, 300, 800), grain: :long_side)
    devices.first.click("Arrange")
    devices.second.type("A: Width", "900")
    devices.expect_choice(rect(0, 0, 800, 300), rect(0, 0, 300, 900))
  })
}

test "a new length and a new width give a choice of whole sizes" with test_tabs {
  set_time_limit(2m)
  play(() => {
    devices = Devices()
    devices.first.type("A: Length", "900")
    devices.second.type("A: Width", "350")
    devices.expect_choice(rect(0, 0, 900, 300), rect(0, 0, 800, 350))
  })
}

test "a new size and a new position combine, with no choice to make" with test_tabs {
  play(() => {
    devices = Devices()
    devices.first.type("A: Length", "900")
    devices.second.type("A: From left", "100")
    devices.second.click("Save plan")
    devices.first.click("Save plan")
    expect devices.first.count("Use theirs") == 0
    devices.first.click("Save plan")
    expect devices.saved() == rect(100, 0, 900, 300)
  })
}

test "a size that only the other device changed is named, with no choice to make" with test_tabs {
  play(() => {
    devices = Devices()
    devices.first.type("A: From left", "100")
    devices.second.type("A: Length", "900")
    devices.second.click("Save plan")
    expect devices.first.texts(css(".size-change small")).is_empty()
    devices.first.click("Save plan")
    expect devices.first.texts(css(".size-change small")) == ["The size of A is now 900 × 300."]
    devices.first.click("Save plan")
    expect devices.saved() == rect(100, 0, 900, 300)
  })
}

test "a size that's half typed when the other is saved isn't mixed with it" with test_tabs {
  set_time_limit(2m)
  play(() => {
    devices = Devices()
    devices.first.type("A: Length", "")
    devices.second.type("A: Width", "350")
    devices.second.click("Save plan")
    catch_up()
    devices.first.type("A: Length", "900")
    devices.second.click("Edit layout")
    devices.expect_choice(rect(0, 0, 900, 300), rect(0, 0, 800, 350))
  })
}

test "Undo may outlast a save of just what Arrange moved, and Save then asks" with test_tabs {
  set_time_limit(2m)
  play(() => {
    devices = Devices(part: rect(0, 0, 300, 800), grain: :long_side)
    devices.first.click("Arrange")
    devices.second.type("A: Width", "900")
    devices.second.click("Save plan")
    catch_up()
    devices.first.click("Undo")
    devices.first.click("Save plan")
    expect devices.first.is_visible("Your size for A is 300 × 800, and theirs is 300 × 900.")
    expect devices.saved() == rect(0, 0, 300, 900)
  })
}

// ## Any edits

type Touch = length | width | turn | arrange | move | reload

// Makes up to three edits at random, and returns the size that's then in the fields.
fn edit_at_random(tab: BrowserTab, edit dice: random.Rng) -> Text {
  for _ in 0..=dice.below(3) {
    typed = ["300", "350", "800", "900"][dice.below(4)]
    match Touch.all[dice.below(Touch.all.size)] {
      :length => tab.type("A: Length", typed)
      :width => tab.type("A: Width", typed)
      :turn => tab.click("Turn A")
      :arrange => tab.click("Arrange")
      :move => tab.type("A: From left", typed)
      :reload => tab.reload()
    }
  }

  "{tab.value("A: Length")} × {tab.value("A: Width")}"
}

// Presses Save until it has worked, and gives this answer to every question. Returns what the
// part's row showed after the first press.
fn settle(tab: BrowserTab, choice: Str) -> Text {
  tab.click("Save plan")
  shown = tab.texts(css(".part-row")).join("")
  first_answer = css(".field-error:not(.field-error ~ *) button", text: choice)
  for _ in 0..tab.count(choice) { tab.click(first_answer) }
  if tab.address().ends_with("/edit") { tab.click("Save plan") }
  expect not tab.address().ends_with("/edit")
  shown
}

test "whatever two devices do, a part is saved at the size that one of them gave it"
    with test_tabs {
  set_time_limit(5m)
  seed = each(0..4)
  play(() => {
    devices = Devices()
    var dice = random.new(seed), choices_made = 0
    for _ in 0..10 {
      redraw(devices.ann, devices.id, sketch => { sketch.parts = parts_at([rect(0, 0, 300, 800)]) })
      for tab in [devices.first, devices.second] { tab.visit("/plans/{devices.id}/edit") }
      var mine = edit_at_random(devices.first, edit dice)
      theirs = edit_at_random(devices.second, edit dice)
      devices.second.click("Save plan")
      if dice.below(3) == 0 { devices.first.reload() }

      // After a reload, the form only lists the edits to a row that has changed in another way.
      if devices.first.has_text(css("form"), "These couldn't be put back") {
        devices.first.click("Discard")
        mine = "300 × 800"
      }

      choice = ["Keep mine", "Use theirs"][dice.below(2)]
      shown = settle(devices.first, choice)
      new_sizes = [mine, theirs].filter(size => size != "300 × 800")
      expected = if choice == "Keep mine" { new_sizes.first() } else { new_sizes.last() }
      expect devices.saved().size_text() == (expected else "300 × 800")
      is_choice = new_sizes.size == 2 and mine != theirs
      expect shown.contains("Your size for A is {mine}, and theirs is {theirs}.") == is_choice
      if is_choice { choices_made += 1 }
    }

    // The test would show little if the two sizes seldom clashed.
    expect choices_made >= 3
  })
}
