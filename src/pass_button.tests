// Passes plans on by the page.
import test_tabs { BrowserTab, css, role }
import server/scenarios { anonymous, becomes_true, checkpoint, kill, start, wait }
import ./helpers { Class, catch_up, drawn, id_of, joined, mailed_code, redraw, signed_in }
import ./main { play }
import ./plans
import ./people
import ./reset
import ./sign_off

with scenarios

const button = "Pass to another student"

fn choose(tab: BrowserTab, name: Str) {
  tab.click(button)
  tab.type("New author", name)
  tab.click(role(:option, name))
}

fn author(class: Class, id: Str) -> Text { class.iva.send(Server.plans.get(id)).author }

test "a disabled student's signed plan is passed on, and its new author gets the sheet"
    with test_tabs {
  play(() => {
    (class, cy) = (Class(), joined("cy"))
    id = class.stool(:signed)
    signed = class.ann.send(Server.plans.get(id))
    class.iva.send(Server.people.set_disabled(id_of(class.iva, "ann"), true))
    wait(10m)
    iva = class.iva.open_tab("/plans/{id}")
    choose(iva, "cy")
    iva.click("Pass it on")
    iva.click("Hand out a sheet")
    expect iva.is_visible("Hand cy a sheet?")
    iva.click("Hand it out")
    expect iva.is_visible("Sheet handed out") and not iva.is_visible(button)

    kill()
    start([])
    plan = cy.send(Server.plans.get(id))
    expect (plan.check, plan.signature) == (signed.check, signed.signature)
    tab = cy.open_tab("/plans/{id}")
    expect tab.texts(css(".history p")) == [
      "iva handed out a sheet",
      "iva passed it from ann to cy",
      "iva signed it",
      "bo checked it",
      "ann asked for a check",
    ]
    tab.set_printing(true)
    expect tab.is_visible("cy · Full sheet, 2440 × 1220 mm · 3.2 mm blade")
  })
}

test "the note is in front of the new author, and the former one's open editor saves nothing"
    with test_tabs {
  play(() => {
    (class, cy) = (Class(), joined("cy"))
    id = class.stool(:returned)
    ann = class.ann.open_tab("/plans/{id}/edit")
    ann.type("A: Width", "350")
    ann.set_network(:late_request(5s))
    ann.click("Save plan")
    class.pass(id, "cy")
    expect becomes_true(30s, () => ann.has_text(css("body"), "That plan isn't open to you."))
    wait(30s)
    for address in ["/plans/{id}", "/plans/{id}/edit"] {
      expect cy.open_tab(address).has_text(css(".open-note"), "Stool: too narrow.")
    }

    expect cy.send(Server.plans.get(id)).layout.parts[0].width == 300
  })
}

test "only an instructor is offered it, on a student's plan that hasn't had its sheet"
    with test_tabs {
  play(() => {
    class = Class()
    (waiting, own) = ("/plans/{class.stool(:waiting)}", "/plans/{drawn(class.iva)}")
    expect class.iva.open_tab(waiting).is_visible(button)
    for (person, address) in [
      (class.ann, waiting),
      (class.bo, waiting),
      (class.iva, own),
      (signed_in("admin"), own),
      (class.iva, "/plans/{class.stool(:issued)}"),
    ] {
      tab = person.open_tab(address)
      expect tab.is_visible("Print") and not tab.is_visible(button)
    }
  })
}

test "the list has the other students who can sign in, and tells namesakes apart" with test_tabs {
  play(() => {
    (class, _, _, since) = (Class(), joined("di"), joined("cy"), checkpoint())
    class.iva.send(Server.people.invite("Cy", "cyrus@example.com", :student))
    anonymous().send(Server.reset.set_password(mailed_code("cyrus", since), "a-password"))
    class.iva.send(Server.people.invite("ed", "ed@example.com", :student))
    class.iva.send(Server.people.set_disabled(id_of(class.iva, "di"), true))
    id = class.stool(:draft)
    iva = class.iva.open_tab("/plans/{id}")
    iva.click(button)
    iva.press_in("New author", "down")
    expect iva.texts(css("[role=option]"))
      == ["bo", "cy (cy@example.com)", "Cy (cyrus@example.com)"]
    iva.click(role(:option, "Cy (cyrus@example.com)"))
    iva.click("Pass it on")
    expect signed_in("cyrus").send(Server.plans.get(id)).is_mine
  })
}

test "an instructor is told why a plan can't be passed, even if that's only just become so"
    with test_tabs {
  play(() => {
    (class, _, admin) = (Class(), joined("cy"), signed_in("admin"))
    id = class.stool(:signed)
    iva = class.iva.open_tab("/plans/{id}")
    choose(iva, "bo")
    iva.click("Pass it on")
    expect iva.has_text(css("dialog"), "bo checked this plan, and nobody checks their own.")
    iva.click("Cancel")

    choose(iva, "cy")
    admin.send(Server.people.set_disabled(id_of(admin, "cy"), true))
    catch_up()
    iva.click("Pass it on")
    expect iva.has_text(css("dialog"), "is disabled")

    admin.send(Server.sign_off.hand_out(class.seen(id)))
    catch_up()
    expect iva.has_text(css("dialog"), "This plan has already had its sheet.")
    expect iva.is_disabled("Pass it on") and author(class, id) == "ann"
  })
}

test "an instructor is stopped once if the plan changed while they had it open" with test_tabs {
  is_dialog_open = each(false, true)
  play(() => {
    (class, _) = (Class(), joined("cy"))
    id = class.stool(:draft)
    iva = class.iva.open_tab("/plans/{id}")
    if is_dialog_open { choose(iva, "cy") }
    redraw(class.ann, id, sketch => { sketch.parts[0].width = 350 })
    catch_up()
    if not is_dialog_open { choose(iva, "cy") }
    iva.click("Pass it on")
    expect iva.has_text(css("body"), "has changed since") and author(class, id) == "ann"
    iva.click("Pass it on")
    expect author(class, id) == "cy"
  })
}

test "an instructor who is asked about one student doesn't hand the sheet to another"
    with test_tabs {
  play(() => {
    (class, _) = (Class(), joined("cy"))
    id = class.stool(:signed)
    admin = signed_in("admin").open_tab("/plans/{id}")
    admin.click("Hand out a sheet")
    class.pass(id, "cy")
    catch_up()
    admin.click("Hand it out")
    expect admin.has_text(css("body"), "has changed since")
    expect class.iva.send(Server.plans.get(id)).status is :signed
  })
}

test "a plan is passed once, with no complaint, whatever the network does" with test_tabs {
  play(() => {
    (class, _) = (Class(), joined("cy"))
    iva = class.iva.open_tab("/plans/{class.stool(:draft)}")
    choose(iva, "cy")
    iva.set_network(each(:lost_request(1), :lost_reply(1), :repeat(5s)))
    iva.click("Pass it on")
    wait(45s)
    expect iva.texts(css(".history p")) == ["iva passed it from ann to cy"]
    expect not iva.is_visible("Pass it on")
  })
}
