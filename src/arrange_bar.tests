// Arrange and Undo, in the editor. site/src/arranging.tests has the search itself.
import calls { Edit }
import test_tabs { BrowserTab, css }
import server/scenarios { becomes_true, wait }
import ../share/layouts { letter }
import ../share/lengths { Mm }
import ../share/samples { rect }
import ./helpers { Class, catch_up, design_of, has_plain_banner, heaped, joined, redraw, signed_in }
import ./main { play }
import ./shop
import ./plans

with scenarios

const bookcase: [(Mm, Mm)] = [
  (1500, 300), (1500, 300), (764, 300), (764, 300), (762, 280), (762, 280), (762, 280), (80, 764),
]

// What's in every field of each row.
fn rows(tab: BrowserTab) -> List<Text> {
  List.filled_by(tab.count(css(".part-row")), position => {
    fields = ["Name", "Length", "Width", "From left", "From top", "Grain"]
    fields.map(field => tab.value("{letter(position)}: {field}")).join("|")
  })
}

fn report(tab: BrowserTab) -> Text { tab.texts(css(".arrange-report")).join("") }

fn expect_refusal(tab: BrowserTab, reason: Str) {
  before = rows(tab)
  tab.click("Arrange")
  expect report(tab) == "{reason} Nothing was moved." and rows(tab) == before
}

test "a bookcase with no positions is arranged, and Undo brings back the blanks" with test_tabs {
  set_time_limit(2m)
  play(() => {
    ann = joined("ann")
    id = heaped(ann, bookcase)
    (saved, tab) = (design_of(ann, id), ann.open_tab("/plans/{id}/edit"))
    for position in 0..8 {
      tab.type("{letter(position)}: From left", "")
      tab.type("{letter(position)}: From top", "")
    }

    typed = rows(tab)
    expect typed[7] == "Part 8|80|764|||long_side" and not tab.is_visible("Undo")
    tab.click("Arrange")
    arranged = rows(tab)
    expect report(tab) == "The parts reach 929.6 mm from the top and 2298.4 mm from the left."
    expect arranged[7].starts_with("Part 8|764|80|")
    expect tab.has_text(css(".verdict"), "Passes. 8 parts")

    tab.click("Arrange")
    wait(1m)
    expect rows(tab) == arranged and design_of(ann, id) == saved
    tab.click("Undo")
    expect rows(tab) == typed and report(tab) == "" and not tab.is_visible("Undo")

    tab.type("F: Width", "")
    expect_refusal(tab, "Enter a length and a width of 1 to 5000 mm for F (Part 6).")
  })
}

test "parts are only moved and turned, and Undo brings back even nonsense" with test_tabs {
  play(() => {
    ann = joined("ann")
    tab = ann.open_tab("/plans/{heaped(ann, [(2000, 1200), (1100, 400)])}/edit")
    expect_refusal(tab, "These parts can't fit on this sheet with a 3.2 mm blade.")
    tab.type("Title", "Desk")
    expect report(tab) == ""
    tab.type("A: Name", "")
    tab.type("A: Length", "2000,0")
    tab.type("B: From left", "far")
    tab.type("B: Grain", "Short side")
    tab.click("Arrange")
    expect rows(tab) == ["|2000,0|1200|0|0|long_side", "Part 2|400|1100|2003.2|0|short_side"]
    expect tab.value("Title") == "Desk" and tab.value("Sheet") == "full"
    tab.click("Undo")
    expect rows(tab) == ["|2000,0|1200|0|0|long_side", "Part 2|1100|400|far|0|short_side"]
  })
}

test "Arrange says why it moves nothing" with test_tabs {
  set_time_limit(2m)
  play(() => {
    (ann, admin) = (joined("ann"), signed_in("admin"))
    admin.send(Server.shop.add_sheet("Half", 1220, 1220))
    tab = ann.open_tab("/plans/{heaped(ann, [])}/edit")
    expect_refusal(tab, "Add a part first.")

    tab.visit("/plans/{heaped(ann, List.filled(9, (Mm(1300), Mm(230))))}/edit")
    expect_refusal(tab, "Arrange couldn't find a layout for these parts, though there may be one.")

    tab.visit("/plans/{heaped(ann, [(1300, 300)])}/edit")
    too_large = "A (Part 1) can't fit on this sheet with the grain right, even alone."
    tab.type("A: Grain", "Short side")
    expect_refusal(tab, too_large)
    tab.type("A: Grain", "Long side")
    tab.type("Sheet", "Half, 1220 × 1220")
    expect_refusal(tab, too_large)

    admin.send(Server.shop.remove_sheet(admin.send(Server.shop.setup()).sheets[1].id))
    catch_up()
    expect report(tab) == ""
    expect_refusal(tab, "Choose a sheet first.")
  })
}

test "any edit ends Undo, even one that's typed back, or made on another device" with test_tabs {
  set_time_limit(2m)
  play(() => {
    ann = joined("ann")
    id = heaped(ann, [(800, 300), (600, 300)])
    tab = ann.open_tab("/plans/{id}/edit")
    for field in ["Title", "A: Name", "B: From top"] {
      tab.type("B: From left", "0")
      tab.click("Arrange")
      expect tab.is_visible("Undo")
      was = tab.value(field)
      tab.type(field, "7")
      tab.type(field, was)
      expect not tab.is_visible("Undo")
    }

    tab.type("B: From left", "0")
    tab.click("Arrange")
    redraw(ann, id, sketch => { sketch.parts[0].width = 250 })
    expect becomes_true(15s, () => tab.value("A: Width") == "250")
    expect not tab.is_visible("Undo")
  })
}

test "Undo outlasts a new blade and a press that fails, and leaves nothing to cancel"
    with test_tabs {
  play(() => {
    class = Class()
    doors = [rect(0, 0, 2000, 608.4), rect(400, 611.6, 2000, 608.4)]
    id = class.plan_that_is(:signed, "Doors", doors)
    tab = class.ann.open_tab("/plans/{id}/edit")
    tab.click("Arrange")
    expect tab.is_visible("Saving this layout will cancel both the check and the signature.")
    _ = class.iva.send(Server.shop.set_blade(Edit.of(3.2, 3.3)))
    catch_up()
    expect_refusal(tab, "These parts can't fit on this sheet with a 3.3 mm blade.")
    _ = class.iva.send(Server.shop.set_blade(Edit.of(3.3, 3.2)))
    catch_up()
    tab.click("Undo")
    tab.click("Save plan")
    expect tab.address() == "/plans/{id}" and class.status(id) is :signed
  })
}

test "a held plan is arranged for the new blade, which only counts once it's saved" with test_tabs {
  set_time_limit(2m)
  play(() => {
    class = Class()
    id = heaped(class.ann, bookcase)
    tab = class.ann.open_tab("/plans/{id}/edit")
    tab.click("Arrange")
    tab.click("Save plan")
    class.advance(id, :signed)
    _ = class.iva.send(Server.shop.set_blade(Edit.of(3.2, 4)))
    catch_up()
    for button in ["Cancel", "Save plan"] {
      expect class.status(id) is :signed and has_plain_banner(tab)
      expect tab.has_text(css("main"), "It's on hold")
      tab.click("Edit layout")
      tab.click("Arrange")
      expect report(tab) == "The parts reach 932 mm from the top and 2300 mm from the left."
      tab.click(button)
    }

    plan = class.ann.send(Server.plans.get(id))
    expect plan.status is :draft and plan.hold is none and plan.layout.blade == 4
    expect tab.has_text(css(".verdict .success"), "Passes. 8 parts")
  })
}

test "twenty-six parts are arranged, and that lasts through a reload" with test_tabs {
  set_time_limit(2m)
  play(() => {
    ann = joined("ann")
    tab = ann.open_tab("/plans/{heaped(ann, List.filled(26, (Mm(400), Mm(200))))}/edit")
    tab.click("Arrange")
    expect report(tab) == "The parts reach 1012.8 mm from the top and 2416 mm from the left."
    tab.reload()
    expect tab.has_text(css(".verdict"), "Passes. 26 parts")
  })
}
