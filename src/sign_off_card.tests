// Takes plans through the sign-off by the page, with a tab for each person.
import calls
import test_tabs { css }
import server/scenarios { becomes_true }
import ../share/statuses { Status }
import ./helpers { Class, drawn }
import ./main { play }
import ./shop

with scenarios

test "a student watches their plan get checked, signed and given a sheet" with test_tabs {
  play(() => {
    class = Class()
    address = "/plans/{class.plan_that_is(:draft)}"
    ann = class.ann.open_tab(address)
    ann.click("Ask for a check")
    expect ann.is_visible("Needs a check") and not ann.is_visible("I've checked this plan")

    class.bo.open_tab(address).click("I've checked this plan")
    iva = class.iva.open_tab(address)
    iva.click("Sign this plan")
    expect becomes_true(15s, () => ann.texts(css(".autograph")) == ["bo", "iva"])

    iva.click("Hand out a sheet")
    iva.click("Hand it out")
    expect becomes_true(15s, () => ann.is_visible("Sheet handed out"))
    expect not ann.is_visible("Edit layout")
    expect ann.texts(css(".history p"))
      == ["iva handed out a sheet", "iva signed it", "bo checked it", "ann asked for a check"]
  })
}

test "a note stays in front of the student until they ask again" with test_tabs {
  play(() => {
    class = Class()
    address = "/plans/{class.plan_that_is(:checked)}"
    iva = class.iva.open_tab(address)
    iva.click("Return with a note")
    iva.type("What should change?", " ")
    iva.click("Return the plan")
    expect iva.is_visible("Say what to change, in up to 1,000 characters.")
    iva.type("What should change?", "B is too short.")
    iva.click("Return the plan")

    ann = class.ann.open_tab("{address}/edit")
    expect ann.has_text(css(".open-note"), "B is too short.")
    ann.type("B: Length", "800")
    ann.click("Save plan")
    expect ann.is_visible("iva returned this plan") and ann.count(css(".autograph")) == 0
    ann.click("Ask for a check")
    expect not ann.is_visible("iva returned this plan")
  })
}

test "the editor warns before a change cancels a signature" with test_tabs {
  play(() => {
    class = Class()
    ann = class.ann.open_tab("/plans/{class.plan_that_is(:signed)}/edit")
    warning = "Saving this layout will cancel both the check and the signature."
    ann.type("Title", "Wall shelves")
    expect not ann.is_visible(warning)
    ann.type("A: Width", "250")
    expect ann.is_visible(warning)
    ann.click("Save plan")
    expect ann.is_visible("Draft") and ann.count(css(".autograph")) == 0
    expect ann.is_visible("ann changed the layout, which cancelled the check and the signature")
  })
}

test "a plan that can't go forward says why" with test_tabs {
  play(() => {
    class = Class()
    ann = class.ann.open_tab("/plans/{drawn(class.ann, "Empty", [])}")
    expect ann.is_disabled("Ask for a check") and ann.is_visible("Doesn't pass yet")

    id = class.plan_that_is(:checked)
    _ = class.iva.send(Server.shop.set_blade(calls.Edit.of(3.2, 2.4)))
    iva = class.iva.open_tab("/plans/{id}")
    expect iva.is_disabled("Sign this plan")
      and iva.has_text(css("aside"), "the shop's is now 2.4 mm")
  })
}

test "a student takes back their request for a check" with test_tabs {
  play(() => {
    class = Class()
    id = class.stool(:waiting)
    ann = class.ann.open_tab("/plans/{id}")
    ann.click("Take it back")
    expect class.status(id) is :draft and ann.is_visible("Draft")
    expect ann.texts(css(".history p")) == ["ann took it back", "ann asked for a check"]
  })
}

test "the editor and the history say what a change costs a plan that's waiting or checked"
    with test_tabs {
  (status, cost, line) = each(
    (Status.waiting, "your request for a check", "ann changed the layout"),
    (Status.checked, "the check", "ann changed the layout, which cancelled the check"),
  )

  play(() => {
    class = Class()
    id = class.stool(status)
    ann = class.ann.open_tab("/plans/{id}/edit")
    ann.type("A: Width", "250")
    expect ann.is_visible("Saving this layout will cancel {cost}.")
    ann.click("Save plan")
    expect ann.texts(css(".history p"))[0] == line and class.status(id) is :draft
  })
}
