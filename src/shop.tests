import test_tabs { css }
import server/scenarios
import ./helpers { joined, signed_in }
import ./main { play }

test "an instructor sets the blade and the sheets" with scenarios, test_tabs {
  play(() => {
    tab = signed_in("admin").open_tab("/shop")
    expect tab.value("Blade width (mm)") == "3.2"
    tab.type("Blade width (mm)", "0")
    tab.click("Save blade")
    expect tab.is_visible("Enter 0.5 to 15 mm.")
    tab.type("Blade width (mm)", "2.4")
    tab.click("Save blade")

    tab.type("Sheet name", "Birch")
    tab.type("Length (mm)", "500")
    tab.type("Width (mm)", "760.5")
    tab.click("Add sheet")
    expect tab.is_visible("Enter the longer side as the length.")
    tab.type("Length (mm)", "1525")
    tab.click("Add sheet")
    tab.click("Remove Full sheet")
    expect tab.texts(css(".list small")) == ["1525 × 760.5 mm"]
    expect joined("ann").send(Server.shop.setup()).blade == 2.4
  })
}

test "the last sheet can't be removed" with scenarios {
  play(() => {
    admin = signed_in("admin")
    expect admin.send(Server.shop.remove_sheet("full")) fails e
      and e.message.contains("Add another")
    expect admin.send(Server.shop.setup()).sheets.size == 1
  })
}

test "the shop lists up to 30 sheets, which may be square" with scenarios {
  play(() => {
    admin = signed_in("admin")
    for number in 2..=30 {
      admin.send(Server.shop.add_sheet("Offcut {number}", 600, 600))
    }

    expect admin.send(Server.shop.add_sheet("Offcut 31", 600, 600)) fails e
      and e.message.contains("up to 30 sheets")
    expect admin.send(Server.shop.setup()).sheets.size == 30
  })
}

test "a student can't change the shop" with scenarios {
  play(() => {
    ann = joined("ann")
    expect ann.send(Server.shop.set_blade(Edit.of(3.2, 0.5))) fails e and e.kind is :forbidden
    expect ann.send(Server.shop.add_sheet("Huge", 5000, 5000)) fails e and e.kind is :forbidden
    expect ann.send(Server.shop.remove_sheet("full")) fails e and e.kind is :forbidden
  })
}

test "the shop's screen tells a student that it isn't for them" with scenarios, test_tabs {
  play(() => {
    tab = joined("ann").open_tab("/shop")
    expect tab.is_visible("Only an instructor can set up the shop.")
    expect tab.count(css("input")) == 0
  })
}
