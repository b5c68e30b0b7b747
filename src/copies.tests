// What a copy takes from its original, including everyone who has drawn that.
import calls { Edit }
import test_tabs
import server/scenarios { TestClient, kill, start }
import ../share/samples { rect }
import ./helpers { Class, drawn, joined, redraw, seen_by, set_role }
import ./main { play }
import ./sign_off
import ./plans
import ./workbench
import ./shop

const for_anyone = "Any classmate can now check it."
const for_another = "It needs a classmate who hasn't drawn it to check it."

fn send_for_check(author: TestClient, id: Str) {
  author.send(Server.sign_off.submit(seen_by(author, id)))
}

test "a former author can't check or sign the new author's copy" with scenarios, test_tabs {
  set_time_limit(2m)
  play(() => {
    (class, cy) = (Class(), joined("cy"))
    original = class.stool(:draft)
    class.pass(original, "cy")
    id = cy.send(Server.plans.duplicate(original))
    send_for_check(cy, id)
    expect class.ann.send(Server.workbench.to_check()).is_empty()
    expect class.ann.send(Server.sign_off.check(seen_by(cy, id))) fails e
      and e.message.contains("used to be yours")

    expect not class.bo.send(Server.plans.get(id)).has_former_authors
    send_for_check(cy, original)
    for waiting in [id, original] {
      tab = cy.open_tab("/plans/{waiting}")
      expect tab.is_visible(for_another) and not tab.is_visible(for_anyone)
    }

    class.bo.send(Server.sign_off.check(seen_by(cy, id)))
    set_role("ann", :instructor)
    expect class.ann.send(Server.sign_off.sign(seen_by(cy, id))) fails e
      and e.message.contains("used to be yours")
    class.iva.send(Server.sign_off.sign(seen_by(cy, id)))
  })
}

test "that lasts through more copies, a redrawing and a restart, and covers no other plan"
    with scenarios, test_tabs {
  set_time_limit(2m)
  play(() => {
    (class, cy) = (Class(), joined("cy"))
    original = class.stool(:draft)
    early = class.ann.send(Server.plans.duplicate(original))
    class.pass(original, "cy")
    first = cy.send(Server.plans.duplicate(original))
    last = cy.send(Server.plans.duplicate(first))
    for id in [original, first] { cy.send(Server.plans.delete(seen_by(cy, id))) }
    redraw(cy, last, sketch => { sketch.parts[0].length = 900 })
    send_for_check(cy, last)
    kill()
    start([])
    expect class.ann.send(Server.sign_off.check(seen_by(cy, last))) fails e
      and e.message.contains("used to be yours")
    class.ann.send(Server.sign_off.send_back(seen_by(cy, last), "The seat is too long."))

    fresh = drawn(cy, "Stool", [rect(0, 0, 900, 300)], grain: :long_side)
    send_for_check(cy, fresh)
    class.ann.send(Server.sign_off.check(seen_by(cy, fresh)))

    send_for_check(class.ann, early)
    expect class.ann.open_tab("/plans/{early}").is_visible(for_anyone)
    cy.send(Server.sign_off.check(class.seen(early)))
  })
}

test "a copy is called one, unless its title would then be too long" with scenarios {
  play(() => {
    ann = joined("ann")
    for (length, prefix) in [(52, "Copy of "), (53, "")] {
      title = "x".repeat(length)
      id = ann.send(Server.plans.duplicate(drawn(ann, title)))
      expect ann.send(Server.plans.get(id)).title == "{prefix}{title}"
    }
  })
}

test "a copy of a held plan is a draft for the shop's blade" with scenarios, test_tabs {
  play(() => {
    class = Class()
    original = class.plan_that_is(:signed, "Stool", grain: :long_side)
    _ = class.iva.send(Server.shop.set_blade(Edit.of(3.2, 4)))
    id = class.ann.send(Server.plans.duplicate(original))
    (made, held) =
      (class.ann.send(Server.plans.get(id)), class.ann.send(Server.plans.get(original)))
    expect made.status is :draft and made.layout.blade == 4 and made.hold is none
    expect held.status is :signed and held.hold is not none
    expect class.ann.open_tab("/plans/{id}")
      .is_visible("A and B are 3.2 mm apart, and the blade needs 4 mm.")
  })
}
