// A check and a signature only stand under the title that they were given for.
import test_tabs { css }
import server/scenarios
import ./helpers { Class, design_of, redraw }
import ./main { play }
import ./plans

with scenarios

test "a title is free until the check, and then only changes with the layout" {
  play(() => {
    class = Class()
    id = class.plan_that_is(:waiting, "Stool")
    redraw(class.ann, id, sketch => { sketch.title = "Step stool" })
    expect class.status(id) is :waiting

    class.advance(id, :checked)
    class.expect_fixed_title(id, "Step stool")
    class.advance(id, :signed)
    class.expect_fixed_title(id, "Step stool")

    redraw(class.ann, id, sketch => {
      sketch.title = "Bookcase"
      sketch.parts[0].y = 1
    })

    expect class.status(id) is :draft and design_of(class.ann, id).title == "Bookcase"
  })
}

fn Class.expect_fixed_title(self, id: Str, title: Str) {
  plan = @ann.send(Server.plans.get(id))
  expect redraw(@ann, id, sketch => { sketch.title = "Bookcase" }) fails e
    and e.message.contains("was checked as “{title}”")
  redraw(@ann, id, _ => {})
  expect @ann.send(Server.plans.get(id)) == plan and plan.title == title
}

test "the editor says why it can't save just a new title" with test_tabs {
  play(() => {
    class = Class()
    id = class.plan_that_is(:signed, "Stool")
    tab = class.ann.open_tab("/plans/{id}/edit")
    tab.type("Title", "Bookcase")
    tab.click("Save plan")
    expect tab.is_visible(
      "This plan was checked as “Stool”, so its title can only change along with its layout."
    )
    expect class.status(id) is :signed and design_of(class.ann, id).title == "Stool"

    tab.type("A: From top", "1")
    tab.click("Save plan")
    expect tab.texts(css("h1")) == ["Bookcase"] and tab.is_visible("Draft")
  })
}
