// Plans on a sheet that the shop has stopped listing.
import calls { Edit }
import test_tabs { css }
import server/scenarios
import ../share/lengths { Extent }
import ../share/samples { rect }
import ./helpers { Class, design_of, drawn, has_plain_banner, redraw }
import ./main { play }
import ./plans { Design }
import ./shop
import ./sign_off

with scenarios

const missing_half = "The shop no longer lists this plan's sheet, Half, 1250 × 1220 mm."

// Returns the new sheet's id.
fn Class.add_sheet(self, name: Str, length: Extent, width: Extent = 1220) -> Text {
  @iva.send(Server.shop.add_sheet(name, length, width))
  @iva.send(Server.shop.setup()).sheets.last()?.id else panic("it was just added")
}

// Has a plan signed on "Half", which is then removed. Its part wouldn't fit on 1220 × 1220.
fn Class.signed_on_removed_half(self) -> Text {
  (id, half) = (drawn(@ann, "Shelf", [rect(0, 0, 1240, 300)]), @add_sheet("Half", 1250))
  redraw(@ann, id, sketch => { sketch.sheet_id = half })
  @advance(id, :signed)
  @iva.send(Server.shop.remove_sheet(half))
  id
}

test "a plan for a sheet of the wrong size is held until its author chooses another"
    with test_tabs {
  play(() => {
    class = Class()
    id = class.signed_on_removed_half()
    _ = class.add_sheet("Half", 1220)
    expect class.iva.send(Server.sign_off.hand_out(class.seen(id))) fails e
      and e.message.contains(missing_half)

    iva = class.iva.open_tab("/plans/{id}")
    expect iva.is_visible("{missing_half} It's on hold until its author chooses another sheet.")
    expect iva.is_disabled("Hand out a sheet") and iva.texts(css(".autograph")) == ["bo", "iva"]
    expect has_plain_banner(iva)

    ann = class.ann.open_tab("/")
    expect ann.texts(css("#own .badge")) == ["Signed", "On hold"]
    ann.visit("/plans/{id}/edit")
    expect ann.is_visible("{missing_half} It's on hold until you choose another sheet.")
    expect has_plain_banner(ann)
    ann.type("Sheet", "Half, 1220 × 1220")
    expect not ann.has_text(css("main"), "on hold")
    ann.click("Save plan")
    expect ann.is_visible("Draft") and ann.count(css(".autograph")) == 0
    expect ann.is_visible("A runs off the sheet.") and not ann.has_text(css("main"), "on hold")
  })
}

test "a plan goes on with nothing lost once a sheet of just that name and size is added again" {
  play(() => {
    class = Class()
    id = class.signed_on_removed_half()
    handing_out = Server.sign_off.hand_out(class.seen(id))
    _ = class.add_sheet("Half sheet", 1250)
    _ = class.add_sheet("half", 1250)
    _ = class.add_sheet("Half", 1250.1)
    _ = class.add_sheet("Half", 1250, width: 1220.1)
    expect class.iva.send(handing_out) fails e and e.message.contains(missing_half)

    _ = class.add_sheet("Half", 1250)
    expect class.ann.send(Server.plans.get(id)).hold is none
    class.iva.send(handing_out)
    expect class.status(id) is :issued
  })
}

test "a sheet that's added again is offered once, and choosing it cancels nothing" with test_tabs {
  play(() => {
    class = Class()
    id = class.signed_on_removed_half()
    (again, design) = (class.add_sheet("Half", 1250), design_of(class.ann, id))
    signed = class.ann.send(Server.plans.get(id))
    choosing = Edit.of(design, Design { ..design, sheet_id: again })
    expect class.ann.send(Server.plans.save(id, 3.2, choosing)) == design

    ann = class.ann.open_tab("/plans/{id}/edit")
    expect ann.count(css(".fields option")) == 2 and ann.count(css(".alert.warning, .danger")) == 0
    ann.type("Sheet", "Full sheet, 2440 × 1220")
    expect ann.has_text(css("main"), "will cancel")
    ann.type("Sheet", "Half, 1250 × 1220")
    ann.click("Save plan")
    expect ann.address() == "/plans/{id}" and class.ann.send(Server.plans.get(id)) == signed
  })
}

test "stray spaces in a sheet's name don't count, but capitals do" with test_tabs {
  play(() => {
    class = Class()
    (id, spaced) =
      (drawn(class.ann, "Stool", [rect(0, 0, 800, 300)]), class.add_sheet("12 mm  birch ", 1220))
    redraw(class.ann, id, sketch => { sketch.sheet_id = spaced })
    class.advance(id, :signed)
    signed = class.ann.send(Server.plans.get(id))
    class.iva.send(Server.shop.remove_sheet(spaced))
    expect class.ann.send(Server.plans.get(id)).hold is not none
    _ = class.add_sheet("12 mm Birch", 1220)
    expect class.ann.send(Server.plans.get(id)).hold is not none
    tidy = class.add_sheet("12 mm birch", 1220)
    expect class.ann.send(Server.plans.get(id)) == signed

    redraw(class.ann, id, sketch => { sketch.sheet_id = tidy })
    ann = class.ann.open_tab("/plans/{id}/edit")
    expect ann.count(css(".fields option")) == 3 and ann.count(css(".alert.warning, .danger")) == 0
    ann.type("Sheet", "12 mm birch, 1220 × 1220")
    ann.click("Save plan")
    expect ann.address() == "/plans/{id}" and class.ann.send(Server.plans.get(id)) == signed
    class.iva.send(Server.sign_off.hand_out(class.seen(id)))
  })
}

test "a plan on a removed sheet can do anything but move forward, unless it has had its sheet"
    with test_tabs {
  play(() => {
    class = Class()
    (draft, checked) = (class.plan_that_is(:draft), class.plan_that_is(:checked))
    (waiting, taken_back) = (class.plan_that_is(:waiting), class.plan_that_is(:waiting))
    issued = class.plan_that_is(:issued)
    _ = class.add_sheet("Half", 1220)
    class.iva.send(Server.shop.remove_sheet("full"))

    expect class.bo.send(Server.sign_off.check(class.seen(waiting))) fails e
      and e.message.contains("on hold")
    expect class.iva.send(Server.sign_off.sign(class.seen(checked))) fails e
      and e.message.contains("on hold")

    class.bo.send(Server.sign_off.send_back(class.seen(waiting), "Choose another sheet."))
    class.ann.send(Server.sign_off.withdraw(class.seen(taken_back)))
    redraw(class.ann, draft, sketch => { sketch.parts[0].width = 250 })
    copies = [draft, issued].map(id => class.ann.send(Server.plans.duplicate(id)))
    for id in copies + [draft, waiting, taken_back] {
      expect class.ann.send(Server.sign_off.submit(class.seen(id))) fails e
        and e.message.contains("on hold")
      class.ann.send(Server.plans.delete(class.seen(id)))
    }

    ann = class.ann.open_tab("/plans/{issued}")
    expect ann.count(css(".alert.warning, .alert.danger")) == 0
    expect ann.is_visible("Print the plan, and take it to the saw.")
  })
}

test "a plan that's held for its blade and its sheet gives both reasons" with test_tabs {
  play(() => {
    class = Class()
    id = class.signed_on_removed_half()
    _ = class.iva.send(Server.shop.set_blade(Edit.of(3.2, 4)))
    expect class.ann.open_tab("/plans/{id}").texts(css(".alert.warning")) == [
      "This plan allows for a 3.2 mm blade, but the shop's is now 4 mm. {missing_half} It's on hold until its author chooses another sheet.",
    ]
  })
}
