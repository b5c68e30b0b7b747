import calls { Edit }
import test_tabs { css }
import server/scenarios { becomes_true }
import ../share/lengths { Mm }
import ../share/samples { parts_at, rect }
import ../share/statuses { Status }
import ./helpers { Class, catch_up, drawn, joined, redraw, signed_in, two_shelves }
import ./main { play }
import ./plans
import ./shop

with scenarios

test "the verdict follows a student's typing, and what's saved is what was typed" with test_tabs {
  play(() => {
    ann = joined("ann")
    id = drawn(ann, "Stool", [])
    tab = ann.open_tab("/plans/{id}")
    tab.click("Edit layout")
    expect tab.is_visible("There are no parts on the sheet yet.")
    tab.click("Add a part")
    tab.type("A: Length", "450")
    tab.click("Copy A")
    expect tab.value("B: From left") == "453.2"
    expect tab.is_visible("Passes. 2 parts in 3 cuts, using 9% of the sheet.")

    tab.type("B: From left", "453")
    expect tab.is_visible("A and B are 3 mm apart, and the blade needs 3.2 mm.")
    tab.type("B: From top", "800")
    tab.click("Turn B")
    expect tab.texts(css(".verdict li"))
      == ["B has its grain the wrong way.", "B runs off the sheet."]

    tab.click("Save plan")
    expect tab.address() == "/plans/{id}"
    expect ann.send(Server.plans.get(id)).layout.rects()
      == [rect(0, 0, 450, 300), rect(453, 800, 300, 450)]
  })
}

test "a size that makes no sense gets no verdict, and isn't saved" with test_tabs {
  play(() => {
    ann = joined("ann")
    id = drawn(ann)
    tab = ann.open_tab("/plans/{id}/edit")
    tab.type("A: Width", "0")
    expect not tab.has_text(css("main"), "Passes.") and tab.count(css(".cut")) == 0
    expect tab.texts(css(".part .name")) == ["B Part 2"]
    tab.click("Save plan")
    expect tab.is_visible("Enter 1 to 5000 mm.")
    expect ann.send(Server.plans.get(id)).layout.rects() == two_shelves()
  })
}

test "a part with no position can be turned and copied, but not one with no size or name"
    with test_tabs {
  play(() => {
    ann = joined("ann")
    tab = ann.open_tab("/plans/{drawn(ann, "Stool", [rect(0, 0, 800, 300)])}/edit")
    tab.type("A: Grain", "Short side")
    tab.type("A: From left", "")
    tab.type("A: From top", "")
    tab.click("Turn A")
    tab.click("Copy A")
    fields = ["Length", "Width", "Grain", "From left", "From top"]
    expect fields.map(field => tab.value("A: {field}")) == ["300", "800", "short_side", "", ""]
    expect fields.map(field => tab.value("B: {field}")) == ["300", "800", "short_side", "0", "0"]

    tab.type("A: From top", "12,5")
    tab.click("Turn A")
    expect fields.map(field => tab.value("A: {field}")) == ["800", "300", "short_side", "", "12,5"]

    tab.type(each("A: Name", "A: Length", "A: Width"), "")
    expect tab.is_disabled("Turn A") and tab.is_disabled("Copy A")
  })
}

test "tenths can be typed after a comma" with test_tabs {
  play(() => {
    ann = joined("ann")
    id = drawn(ann)
    tab = ann.open_tab("/plans/{id}/edit")
    tab.type("B: From top", "303,2")
    tab.click("Save plan")
    expect ann.send(Server.plans.get(id)).layout.parts[1].y == 303.2
  })
}

test "unsaved work lasts through a reload, and Cancel drops it" with test_tabs {
  play(() => {
    ann = joined("ann")
    tab = ann.open_tab("/plans/{drawn(ann)}/edit")
    tab.click("Remove A")
    tab.type("A: Width", "250")
    tab.reload()
    expect (tab.value("A: Length"), tab.value("A: Width")) == ("600", "250")
    tab.click("Cancel")
    tab.click("Edit layout")
    expect (tab.value("A: Length"), tab.value("B: Width")) == ("800", "300")
  })
}

test "parts can be added until the letters run out" with test_tabs {
  play(() => {
    ann = joined("ann")
    tab = ann.open_tab("/plans/{drawn(ann, "Coasters", [rect(0, 0, 300, 200)])}/edit")
    for _ in 0..25 { tab.click("Copy A") }
    expect tab.is_disabled("Add a part") and tab.is_disabled("Copy Z")
    expect tab.has_text(css(".verdict"), "Passes. 26 parts")
  })
}

test "dragging a part fills in its position" with test_tabs {
  play(() => {
    ann = joined("ann")
    tab = ann.open_tab("/plans/{drawn(ann)}/edit")

    // B is held by its middle, and let go roughly under A.
    tab.point_at(css(".drawing"), 1100.0, 150.0)
    tab.pointer_down()
    tab.point_at(css(".drawing"), 310.0, 465.0)
    tab.pointer_up()
    tab.point_at(css(".drawing"), 1500.0, 900.0)
    expect (tab.value("B: From left"), tab.value("B: From top")) == ("0", "303.2")
  })
}

test "the editor judges by the sheet that's chosen, and the blade that the shop has now"
    with test_tabs {
  play(() => {
    (ann, admin) = (joined("ann"), signed_in("admin"))
    id = drawn(ann)
    admin.send(Server.shop.add_sheet("Half", 1220, 1220))
    _ = admin.send(Server.shop.set_blade(Edit.of(3.2, 4)))
    tab = ann.open_tab("/plans/{id}/edit")
    tab.type("Sheet", "Half, 1220 × 1220")
    faults: List<Text> = [
      "B runs off the sheet.",
      "A and B are 3.2 mm apart, and the blade needs 4 mm.",
    ]
    expect tab.texts(css(".verdict li")) == faults
    tab.click("Save plan")
    expect tab.is_visible("ann · Half, 1220 × 1220 mm · 4 mm blade")
    expect tab.texts(css(".verdict li")) == faults
  })
}

test "if two devices' parts come to over 26, nothing passes or is saved until some are removed"
    with test_tabs {
  set_time_limit(2m)
  play(() => {
    ann = joined("ann")
    coasters = List.filled_by(25, i => rect(Mm(i % 5) * 310, Mm(i / 5) * 210, 300, 200))
    id = drawn(ann, "Coasters", coasters)
    tab = ann.open_tab("/plans/{id}/edit")
    tab.click("Copy A")
    on_phone = coasters + [rect(2000, 1000, 100, 100)]
    redraw(ann, id, sketch => { sketch.parts = parts_at(on_phone) })
    expect becomes_true(15s, () => tab.count(css(".part-row")) == 27)
    expect tab.texts(css(".part-row > strong"))[25..] == ["Z", "27"]
    expect tab.is_visible("There are 27 parts, and a plan can have up to 26. Remove some first.")
    expect tab.count(css(".verdict")) == 0 and tab.count(css(".cut")) == 0
    tab.click("Arrange")
    expect tab.is_visible("A plan can have up to 26 parts. Nothing was moved.")

    tab.click("Save plan")
    expect tab.is_visible("Parts: A plan can have up to 26 parts.")
    expect ann.send(Server.plans.get(id)).layout.rects() == on_phone

    // The form stops once to show the other device's change, and then keeps both new parts.
    tab.click("Remove A")
    expect tab.has_text(css(".verdict"), "Passes. 26 parts")
    tab.click("Save plan")
    expect tab.has_text(css("form"), "this has changed since you opened it")
    tab.click("Save plan")
    expect ann.send(Server.plans.get(id)).layout.rects()
      == on_phone[1..] + [rect(1543.2, 0, 300, 200)]
  })
}

test "a new title that crosses a slip in the blade's width doesn't cost the signature"
    with test_tabs {
  play(() => {
    class = Class()
    id = class.plan_that_is(:signed)
    tab = class.ann.open_tab("/plans/{id}/edit")
    tab.type("Title", "Wall shelves")
    tab.set_network(:late_request(2s))
    tab.click("Save plan")
    _ = class.iva.send(Server.shop.set_blade(Edit.of(3.2, 2.3)))
    catch_up()
    expect class.status(id) is :signed
    expect tab.has_text(css("form"), "The shop's blade is now 2.3 mm.")
    expect tab.is_visible("Saving this layout will cancel both the check and the signature.")

    tab.set_network(:ok)
    _ = class.iva.send(Server.shop.set_blade(Edit.of(2.3, 3.2)))
    catch_up()
    tab.click("Save plan")
    expect tab.has_text(css("form"), "was checked as “Shelves”") and class.status(id) is :signed
  })
}

test "a layout doesn't pass on another sheet, once the chosen one is taken off the list"
    with test_tabs {
  play(() => {
    (ann, admin) = (joined("ann"), signed_in("admin"))
    admin.send(Server.shop.add_sheet("Half", 1220, 1220))
    tab = ann.open_tab("/plans/{drawn(ann)}/edit")
    tab.type("Sheet", "Half, 1220 × 1220")
    expect tab.texts(css(".verdict li")) == ["B runs off the sheet."]
    admin.send(Server.shop.remove_sheet(admin.send(Server.shop.setup()).sheets[1].id))
    catch_up()
    expect not tab.has_text(css("main"), "Passes.")
  })
}

test "there's a verdict, and there are cuts, only while every measurement is known" with test_tabs {
  set_time_limit(2m)
  play(() => {
    (ann, admin) = (joined("ann"), signed_in("admin"))
    admin.send(Server.shop.add_sheet("Birch", 2500, 1250))
    tab = ann.open_tab("/plans/{drawn(ann)}/edit")
    for field in ["B: Length", "B: Width", "B: From left", "B: From top"] {
      sound = tab.value(field)
      for unknown in ["", "-1", "5000.1", "0.25", "wide"] {
        tab.type(field, unknown)
        expect tab.count(css(".verdict, .cut")) == 0
      }

      tab.type(field, sound)
      expect tab.has_text(css(".verdict"), "Passes.") and tab.count(css(".cut")) == 3
    }

    tab.type("Sheet", "Birch, 2500 × 1250")
    admin.send(Server.shop.remove_sheet(admin.send(Server.shop.setup()).sheets[1].id))
    catch_up()
    expect tab.count(css(".verdict, .cut")) == 0
    tab.type("Sheet", "Full sheet, 2440 × 1220")
    expect tab.has_text(css(".verdict"), "Passes.") and tab.count(css(".cut")) == 3
  })
}

test "someone who can't change a plan gets a link back in place of the editor" with test_tabs {
  play(() => {
    class = Class()
    for (person, status) in [
      (class.iva, Status.draft),
      (class.bo, Status.waiting),
      (class.ann, Status.issued),
    ] {
      id = class.stool(status)
      tab = person.open_tab("/plans/{id}/edit")
      expect tab.is_visible("You can't change this plan") and tab.count(css("input, select")) == 0
      tab.click("Back to the plan")
      expect tab.address() == "/plans/{id}"
    }
  })
}
