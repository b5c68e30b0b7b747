// Settling the edits that Ann makes to one plan on two devices.
import test_tabs { BrowserTab, css }
import server/scenarios { TestClient }
import ../share/geometry { Rect, rect }
import ../share/layouts { Grain }
import ./account { joined, signed_in }
import ./main { play }
import ./plans { drawn, redraw }

with scenarios

data Devices { ann: TestClient, id: Text, first: BrowserTab, second: BrowserTab }

// Opens the editor on both, for a plan with this one part.
fn Devices.new(part: Rect = rect(0, 0, 800, 300), grain: Grain = :either_way) -> Devices {
  ann = joined("ann")
  id = drawn(ann, "Stool", [part])
  redraw(ann, id, design => { design.parts[0].grain = grain })
  address = "/plans/{id}/edit"
  Devices { ann, id, first: ann.open_tab(address), second: signed_in("ann").open_tab(address) }
}

fn Devices.saved(self) -> Rect { @ann.send(Server.plans.get(@id)).layout.rects()[0] }

// Saves on the second device and then the first, which has to show both sizes and save the choice.
fn Devices.expect_choice(self, mine: Rect, theirs: Rect) {
  @second.click("Save plan")
  @first.click("Save plan")
  shown = @first.texts(css(".part-row")).join("")
  expect @saved() == theirs and @first.count("Use theirs") == 1

  choice = each("Use theirs", "Keep mine")
  @first.click(choice)
  @first.click("Save plan")
  expect @saved() == if choice == "Keep mine" { mine } else { theirs }
  expect shown.contains(mine.size_text()) and shown.contains(theirs.size_text())
  expect @first.address() == "/plans/{@id}"
}

test "a turn and a new length give a choice of whole sizes" with test_tabs {
  set_time_limit(2m)
  play(() => {
    devices = Devices()
    devices.first.click("Turn A")
    devices.second.type("A: Length", "900")
    devices.expect_choice(rect(0, 0, 300, 800), rect(0, 0, 900, 300))
  })
}

test "so they do if it's the turn that's saved first" with test_tabs {
  set_time_limit(2m)
  play(() => {
    devices = Devices()
    devices.first.type("A: Length", "900")
    devices.second.click("Turn A")
    devices.expect_choice(rect(0, 0, 900, 300), rect(0, 0, 300, 800))
  })
}

test "a turn by Arrange and a new width give a choice of whole sizes" with test_tabs {
  set_time_limit(2m)
  play(() => {
    devices = Devices(part: rect(0, 0, 300, 800), grain: :long_side)
    devices.first.click("Arrange")
    devices.second.type("A: Width", "900")
    devices.expect_choice(rect(0, 0, 800, 300), rect(0, 0, 300, 900))
  })
}

test "a new length and a new width give a choice of whole sizes" with test_tabs {
  set_time_limit(2m)
  play(() => {
    devices = Devices()
    devices.first.type("A: Length", "900")
    devices.second.type("A: Width", "350")
    devices.expect_choice(rect(0, 0, 900, 300), rect(0, 0, 800, 350))
  })
}

test "a new size and a new position combine, with no choice to make" with test_tabs {
  play(() => {
    devices = Devices()
    devices.first.type("A: Length", "900")
    devices.second.type("A: From left", "100")
    devices.second.click("Save plan")
    devices.first.click("Save plan")
    expect devices.first.count("Use theirs") == 0
    devices.first.click("Save plan")
    expect devices.saved() == rect(100, 0, 900, 300)
  })
}
