// Everyone who has drawn a plan by the time that it's copied has drawn the copy too.
import test_tabs
import server/scenarios { TestClient, kill, start }
import ../share/samples { rect }
import ./helpers { Class, drawn, joined, redraw, seen_by, set_role }
import ./main { play }
import ./sign_off
import ./plans
import ./workbench

const for_anyone = "Any classmate can now check it."
const for_another = "It needs a classmate who hasn't drawn it to check it."

fn send_for_check(author: TestClient, id: Str) {
  author.send(Server.sign_off.submit(seen_by(author, id)))
}

test "a former author can't check or sign the new author's copy" with scenarios, test_tabs {
  set_time_limit(2m)
  play(() => {
    (class, cy) = (Class(), joined("cy"))
    original = class.stool(:draft)
    class.pass(original, "cy")
    id = cy.send(Server.plans.duplicate(original))
    send_for_check(cy, id)
    expect class.ann.send(Server.workbench.to_check()).is_empty()
    expect class.ann.send(Server.sign_off.check(seen_by(cy, id))) fails e
      and e.message.contains("used to be yours")

    expect not class.bo.send(Server.plans.get(id)).has_former_authors
    send_for_check(cy, original)
    for waiting in [id, original] {
      tab = cy.open_tab("/plans/{waiting}")
      expect tab.is_visible(for_another) and not tab.is_visible(for_anyone)
    }

    class.bo.send(Server.sign_off.check(seen_by(cy, id)))
    set_role("ann", :instructor)
    expect class.ann.send(Server.sign_off.sign(seen_by(cy, id))) fails e
      and e.message.contains("used to be yours")
    class.iva.send(Server.sign_off.sign(seen_by(cy, id)))
  })
}

test "that lasts through more copies, a redrawing and a restart, and covers no other plan"
    with scenarios, test_tabs {
  set_time_limit(2m)
  play(() => {
    (class, cy) = (Class(), joined("cy"))
    original = class.stool(:draft)
    early = class.ann.send(Server.plans.duplicate(original))
    class.pass(original, "cy")
    first = cy.send(Server.plans.duplicate(original))
    last = cy.send(Server.plans.duplicate(first))
    for id in [original, first] { cy.send(Server.plans.delete(seen_by(cy, id))) }
    redraw(cy, last, sketch => { sketch.parts[0].length = 900 })
    send_for_check(cy, last)
    kill()
    start([])
    expect class.ann.send(Server.sign_off.check(seen_by(cy, last))) fails e
      and e.message.contains("used to be yours")
    class.ann.send(Server.sign_off.send_back(seen_by(cy, last), "The seat is too long."))

    fresh = drawn(cy, "Stool", [rect(0, 0, 900, 300)])
    send_for_check(cy, fresh)
    class.ann.send(Server.sign_off.check(seen_by(cy, fresh)))

    send_for_check(class.ann, early)
    expect class.ann.open_tab("/plans/{early}").is_visible(for_anyone)
    cy.send(Server.sign_off.check(class.seen(early)))
  })
}
