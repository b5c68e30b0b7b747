// What happens between people: screens that are behind, calls that cross, and a server that fails.
import calls { Edit }
import tasks
import test_tabs { css }
import server/scenarios { becomes_true, kill, start, wait }
import ../share/designs { width_index }
import ./helpers { Class, design_of, joined, redraw, two_shelves }
import ./main { play }
import ./sign_off
import ./history
import ./plans

with scenarios

test "of three classmates who review a plan at once, just one counts" {
  set_time_limit(2m)
  play(() => {
    class = Class()
    (id, reviewers) = (class.plan_that_is(:waiting), [class.bo, joined("cy"), joined("di")])
    seen = class.seen(id)
    reviews = [
      Server.sign_off.check(seen),
      Server.sign_off.check(seen),
      Server.sign_off.send_back(seen, "No."),
    ]
    replies = simulate(only: [], () => tasks.map_index(3, i => reviewers[i].post_call(reviews[i])))
    expect replies.map(reply => reply.status()).sorted() == [200, 404, 404]
    expect class.ann.send(Server.history.of_plan(id)).size == 2
  })
}

test "if a change and a signature cross, the new layout isn't signed" {
  set_time_limit(2m)
  play(() => {
    class = Class()
    id = class.plan_that_is(:checked)
    design = design_of(class.ann, id)
    var changed = copy design
    changed.parts[0].size[width_index] = 900
    (signing, saving) =
      (Server.sign_off.sign(class.seen(id)), Server.plans.save(id, 3.2, Edit.of(design, changed)))
    _ = simulate(only: [], () => tasks.map_index(2, i => if i == 0 {
      class.iva.post_call(signing)
    } else {
      class.ann.post_call(saving)
    }))

    expect design_of(class.ann, id) == changed and class.status(id) is :draft
  })
}

test "a decision on an old layout doesn't land on a new one that has reached the same stage" {
  play(() => {
    class = Class()
    id = class.plan_that_is(:waiting)
    old_check = Server.sign_off.check(class.seen(id))
    class.bo.send(old_check)
    old_signature = Server.sign_off.sign(class.seen(id))

    redraw(class.ann, id, sketch => { sketch.parts[0].width = 900 })
    class.ann.send(Server.sign_off.submit(class.seen(id)))
    expect class.bo.send(old_check) fails e and e.code == "changed_elsewhere"
    class.bo.send(Server.sign_off.check(class.seen(id)))
    expect class.iva.send(old_signature) fails e and e.code == "changed_elsewhere"
  })
}

test "an instructor is stopped once if the plan changed while they looked away" with test_tabs {
  play(() => {
    class = Class()
    id = class.plan_that_is(:checked)
    iva = class.iva.open_tab("/plans/{id}")
    iva.hide()
    redraw(class.ann, id, sketch => { sketch.parts[0].width = 900 })
    class.advance(id, :checked)
    iva.show()
    expect iva.has_text(css("body"), "has changed since") and not iva.is_visible("Sign this plan")
    iva.click("I've looked it over again")
    expect class.status(id) is :checked
    iva.click("Sign this plan")
    expect class.status(id) is :signed
  })
}

test "a classmate who is beaten to a check is told so" with test_tabs {
  play(() => {
    class = Class()
    id = class.plan_that_is(:waiting)
    cy = joined("cy").open_tab("/plans/{id}")
    cy.set_network(:late_request(2s))
    cy.click("I've checked this plan")
    class.bo.send(Server.sign_off.check(class.seen(id)))
    expect becomes_true(15s, () => cy.has_text(css("body"), "Someone else may have checked it"))
    expect class.ann.send(Server.plans.get(id)).check?.name == "bo"
  })
}

test "a plan is signed once, with no complaint, whatever the network does" with test_tabs {
  play(() => {
    class = Class()
    iva = class.iva.open_tab("/plans/{class.plan_that_is(:checked)}")
    iva.set_network(each(:lost_request(1), :lost_reply(1), :repeat(5s)))
    iva.click("Sign this plan")
    wait(45s)
    expect iva.texts(css(".history p"))
      == ["iva signed it", "bo checked it", "ann asked for a check"]
    expect not iva.has_text(css("body"), "already been signed")
  })
}

test "a plan gets one sheet, even if the server crashes or its disk fails" {
  set_time_limit(3m)
  play(() => {
    class = Class()
    id = class.plan_that_is(:signed)
    handing_out = Server.sign_off.hand_out(class.seen(id))
    same_call = class.iva.with_header("idempotency-key", "first-sheet")
    _ = simulate(() => same_call.post_call(handing_out))
    same_call.send(handing_out)
    expect class.iva.send(handing_out) fails e and e.message.contains("already had its sheet")
    expect class.ann.send(Server.history.of_plan(id)).count(entry => entry.what is :issued) == 1
  })
}

test "a signed plan is just as it was after a restart" {
  play(() => {
    class = Class()
    id = class.plan_that_is(:signed)
    earlier = class.ann.send(Server.plans.get(id))
    kill()
    start([])
    expect class.ann.send(Server.plans.get(id)) == earlier
      and earlier.layout.rects() == two_shelves()
  })
}
