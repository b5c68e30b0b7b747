// Plans on a sheet that the shop has stopped listing.
import test_tabs { css }
import server/scenarios
import ../share/geometry { rect }
import ../share/lengths { Extent }
import ./main { play }
import ./plans { drawn, redraw }
import ./shop
import ./sign_off { Class }

with scenarios

const missing_half = "The shop no longer lists this plan's sheet, Half, 1250 × 1220 mm."

// Returns the new sheet's id.
fn Class.add_sheet(self, name: Str, length: Extent, width: Extent = 1220) -> Text {
  @iva.send(Server.shop.add_sheet(name, length, width))
  @iva.send(Server.shop.setup()).sheets.last()?.id else panic("it was just added")
}

// Has a plan signed on "Half", which is then removed. Its part wouldn't fit on 1220 × 1220.
fn Class.signed_on_removed_half(self) -> Text {
  (id, half) = (drawn(@ann, "Shelf", [rect(0, 0, 1240, 300)]), @add_sheet("Half", 1250))
  redraw(@ann, id, design => { design.sheet_id = half })
  @ann.send(Server.sign_off.submit(@seen(id)))
  @bo.send(Server.sign_off.check(@seen(id)))
  @iva.send(Server.sign_off.sign(@seen(id)))
  @iva.send(Server.shop.remove_sheet(half))
  id
}

test "a plan for a sheet of the wrong size is held until its author chooses another"
    with test_tabs {
  play(() => {
    class = Class()
    id = class.signed_on_removed_half()
    _ = class.add_sheet("Half", 1220)
    expect class.iva.send(Server.sign_off.hand_out(class.seen(id))) fails e
      and e.message.contains(missing_half)

    iva = class.iva.open_tab("/plans/{id}")
    expect iva.is_visible("{missing_half} It's on hold until its author chooses another sheet.")
    expect iva.is_disabled("Hand out a sheet") and iva.texts(css(".autograph")) == ["bo", "iva"]

    ann = class.ann.open_tab("/")
    expect ann.texts(css("#own .badge")) == ["Signed", "On hold"]
    ann.visit("/plans/{id}/edit")
    expect ann.is_visible("{missing_half} It's on hold until you choose another sheet.")
    ann.type("Sheet", "Half, 1220 × 1220")
    expect not ann.has_text(css("main"), "on hold")
    ann.click("Save plan")
    expect ann.is_visible("Draft") and ann.count(css(".autograph")) == 0
    expect ann.is_visible("A runs off the sheet.") and not ann.has_text(css("main"), "on hold")
  })
}
