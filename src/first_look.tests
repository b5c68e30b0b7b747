// A plan that changes while a reviewer has it open. Their page follows it, so it always names the
// latest revision, and the server can't tell that they read another.
import test_tabs { BrowserTab, css }
import server/scenarios
import ../share/statuses { Status }
import ./helpers { Class, catch_up, redraw, signed_in }
import ./main { play }
import ./sign_off

with scenarios

fn press_if_offered(tab: BrowserTab, label: Str) {
  if tab.is_visible(label) { tab.click(label) }
}

test "a classmate's press doesn't check a layout that was swapped while they had it open"
    with test_tabs {
  play(() => {
    class = Class()
    id = class.plan_that_is(:waiting)
    bo = class.bo.open_tab("/plans/{id}")
    redraw(class.ann, id, sketch => { sketch.parts[0].width = 900 })
    catch_up()
    class.ann.send(Server.sign_off.submit(class.seen(id)))
    catch_up()
    press_if_offered(bo, "I've checked this plan")
    expect class.status(id) is :waiting
    bo.click("I've looked it over again")
    bo.click("I've checked this plan")
    expect class.status(id) is :checked
  })
}

test "someone who opens a plan again after it has changed isn't stopped" with test_tabs {
  play(() => {
    class = Class()
    id = class.plan_that_is(:checked)
    iva = class.iva.open_tab("/plans/{id}")
    iva.click("Workbench")
    redraw(class.ann, id, sketch => { sketch.parts[0].width = 900 })
    class.advance(id, :checked, is_watched: true)
    iva.click(css("#to-sign a"))
    iva.click("Sign this plan")
    expect class.status(id) is :signed
  })
}

test "an instructor is stopped once if a plan was returned and sent again unchanged"
    with test_tabs {
  play(() => {
    class = Class()
    id = class.plan_that_is(:checked)
    iva = class.iva.open_tab("/plans/{id}")
    signed_in("admin").send(Server.sign_off.send_back(class.seen(id), "Mind the grain."))
    class.advance(id, :checked, is_watched: true)
    iva.click("Sign this plan")
    expect iva.has_text(css("body"), "has changed since") and class.status(id) is :checked
    iva.click("Sign this plan")
    expect class.status(id) is :signed
  })
}

// ## Every approval, after every kind of change

// Who opens the plan, at which stage, and the stage at which they press.
table Approval   | opened: Status | pressed: Status | label: Str {
  check          | :waiting       | :waiting        | "I've checked this plan"
  sign           | :checked       | :checked        | "Sign this plan"
  sign_later     | :waiting       | :checked        | "Sign this plan"
  hand_out_later | :checked       | :signed         | "Hand out a sheet"
}

type Change = nothing | layout | title

test "a reviewer's first press counts just when the plan is still the one that they opened"
    with test_tabs {
  set_time_limit(3m)
  (approval, change) =
    (Approval.all[each(0..Approval.all.size)], each(Change.nothing, :layout, :title))
  play(() => {
    class = Class()
    id = class.plan_that_is(approval.opened)
    tab = (if approval is :check { class.bo } else { class.iva }).open_tab("/plans/{id}")

    // A plan that's taken back is closed to a classmate for a while.
    if approval is :check {
      class.ann.send(Server.sign_off.withdraw(class.seen(id)))
      catch_up()
    }

    // A checked plan has to lose its check before it can have a new title.
    if change is :title and approval.opened is :checked {
      signed_in("admin").send(Server.sign_off.send_back(class.seen(id), "That's a bench."))
    }

    redraw(class.ann, id, sketch => match change {
      :nothing => {}
      :layout => sketch.parts[0].width = 900
      :title => sketch.title = "Bench"
    })

    catch_up()
    class.advance(id, approval.pressed, is_watched: true)
    press_if_offered(tab, approval.label)
    press_if_offered(tab, "Hand it out")
    expect (class.status(id) != approval.pressed) == (change is :nothing)
  })
}
