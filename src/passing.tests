// These call the server directly, as anyone could.
import calls { Edit }
import server/scenarios { TestClient, anonymous, kill, start }
import ../share/statuses { Status }
import ./helpers {
  Class, design_of, drawn, history_for, id_of, joined, redraw, seen_by, set_role, signed_in,
}
import ./main { play }
import ./plans { Design, ShownPlan }
import ./workbench
import ./register
import ./sign_off
import ./shop
import ./people

with scenarios

// Returns the words of a refusal, which must have changed nothing.
fn refusal(class: Class, caller: TestClient, id: Str, name: Str) -> Text {
  (plan, lines) = (class.iva.send(Server.plans.get(id)), history_for(class.iva, id))
  caller.send(Server.passing.pass_on(Seen.of(plan.version), id_of(class.iva, name))) catch e {
    expect class.iva.send(Server.plans.get(id)) == plan and history_for(class.iva, id) == lines
    return Text(e.message)
  }

  "It was accepted."
}

fn can_open(person: TestClient, id: Str) -> Bool {
  (reply, missing) =
    (person.post_call(Server.plans.get(id)), person.post_call(Server.plans.get("none")))
  expect person.post_call(Server.history.of_plan(id)).status() == reply.status()
  if reply.status() == 200 { return true }
  expect (reply.status(), reply.body) == (missing.status(), missing.body)
  false
}

test "a draft moves to its new author's workbench, and is closed to the former one" {
  play(() => {
    (class, cy) = (Class(), joined("cy"))
    id = class.stool(:draft)
    design = design_of(class.ann, id)
    class.pass(id, "cy")
    expect cy.send(Server.workbench.get()).own.map(card => (card.id, card.status)) == [(id, :draft)]
    expect class.ann.send(Server.workbench.get()).own.is_empty() and design_of(cy, id) == design
    expect class.iva.send(Server.register.lines()).map(line => line.student) == ["cy"]
    expect class.iva.send(Server.register.not_started()) == ["ann", "bo"]
    expect history_for(cy, id) == [`iva passed("ann", "cy")`]

    expect not can_open(class.ann, id)
    expect class.ann.send(Server.plans.save(id, 3.2, Edit.of(design, Design {
      ..design,
      title: "Mine",
    }))) fails e and e.kind is :not_found

    redraw(cy, id, sketch => { sketch.parts[0].width = 350 })
    cy.send(Server.sign_off.submit(seen_by(cy, id)))
  })
}

test "at every stage, a plan carries on as it was, and its new author has the former one's rights" {
  play(() => {
    (class, cy) = (Class(), joined("cy"))
    for status in Status.all.filter(it => it is not :issued) {
      id = class.stool(status)
      (was, lines) =
        (class.ann.send(Server.plans.get(id)), class.ann.send(Server.history.of_plan(id)))
      class.pass(id, "cy")
      version = Version { id, revision: was.version.revision + 1 }
      expect cy.send(Server.plans.get(id))
        == ShownPlan { ..was, author: "cy", has_former_authors: true, version }
      expect cy.send(Server.history.of_plan(id))[1..] == lines
      expect can_open(class.ann, id) == (status is :waiting)
      for call in [
        Server.plans.delete(Seen.of(version)),
        Server.sign_off.submit(Seen.of(version)),
        Server.sign_off.withdraw(Seen.of(version)),
      ] {
        expect class.ann.send(call) fails e and e.kind is :forbidden | :not_found
      }

      expect class.ann.send(Server.plans.duplicate(id)) fails e
        and e.kind is :forbidden | :not_found
    }
  })
}

test "a returned plan's note follows it, and the former authors lose sight of it" {
  play(() => {
    (class, cy, di) = (Class(), joined("cy"), joined("di"))
    id = class.stool(:returned)
    class.pass(id, "cy")
    class.pass(id, "di")
    note = `bo returned("Stool: too narrow.")`
    expect di.send(Server.plans.get(id)).status is :returned
    expect history_for(di, id)
      == ["ann submitted", note, `iva passed("ann", "cy")`, `iva passed("cy", "di")`]
    expect can_open(class.bo, id) and history_for(class.bo, id) == [note]
    expect not can_open(class.ann, id) and not can_open(cy, id)

    di.send(Server.sign_off.submit(seen_by(di, id)))
    expect history_for(class.ann, id) == ["ann submitted"] and history_for(cy, id).is_empty()
  })
}

test "a plan that's on hold stays on hold, until its new author saves it" {
  play(() => {
    (class, cy) = (Class(), joined("cy"))
    id = class.stool(:checked)
    _ = class.iva.send(Server.shop.set_blade(Edit.of(3.2, 4)))
    class.pass(id, "cy")
    held = cy.send(Server.plans.get(id))
    expect held.check?.name == "bo" and held.layout.blade == 3.2 and held.hold is not none
    redraw(cy, id, _ => {})
    saved = cy.send(Server.plans.get(id))
    expect saved.status is :draft and saved.layout.blade == 4 and saved.check is none
  })
}

test "only an instructor passes a plan, from a student to another who can take it" {
  play(() => {
    (class, _, _) = (Class(), joined("cy"), joined("di"))
    (id, iva) = (class.stool(:draft), class.iva)
    iva.send(Server.people.set_disabled(id_of(iva, "di"), true))
    iva.send(Server.people.invite("ed", "ed@example.com", :student))
    expect refusal(class, class.ann, id, "cy") == "Only an instructor can do that."
    expect refusal(class, class.bo, id, "cy").starts_with("That plan isn't open to you.")
    expect refusal(class, anonymous(), id, "cy").contains("ign in")
    expect refusal(class, iva, id, "ann") == "ann is already this plan's author."
    expect refusal(class, iva, id, "iva")
      == "iva is an instructor, and a plan can only go to a student."
    expect refusal(class, iva, id, "di") == "di is disabled."
    expect refusal(class, iva, id, "ed") == "ed hasn't accepted their invitation yet."
    expect iva.send(Server.passing.pass_on(class.seen(id), "nobody")) fails e
      and e.message == "That student isn't in the class."
    expect refusal(class, iva, class.stool(:issued), "cy") == "This plan has already had its sheet."
    for instructor in [iva, signed_in("admin")] {
      expect refusal(class, instructor, drawn(iva), "cy")
        == "Only a student's plan can be passed on."
    }
  })
}

test "a student with 50 unfinished plans can't be passed another, and one that's passed counts" {
  set_time_limit(2m)
  play(() => {
    (class, cy) = (Class(), joined("cy"))
    (id, starting) = (class.stool(:draft), Server.plans.create("Box", "full"))
    first = cy.send(starting)
    for _ in 1..50 { _ = cy.send(starting) }
    expect refusal(class, class.iva, id, "cy").starts_with("cy already has 50 plans")
    cy.send(Server.plans.delete(seen_by(cy, first)))
    class.pass(id, "cy")
    expect cy.send(starting) fails e and e.message.contains("up to 50 plans")
  })
}

test "a plan isn't passed if it has changed since the instructor saw it" {
  play(() => {
    (class, _) = (Class(), joined("cy"))
    id = class.stool(:draft)
    passing = Server.passing.pass_on(class.seen(id), id_of(class.iva, "cy"))
    redraw(class.ann, id, sketch => { sketch.parts[0].width = 350 })
    expect class.iva.send(passing) fails e and e.code == "changed_elsewhere"
    expect class.ann.send(Server.plans.get(id)).is_mine
    class.pass(id, "cy")
  })
}

test "a plan keeps its place in the queue, and its line keeps the names, through a restart" {
  play(() => {
    (class, _) = (Class(), joined("cy"))
    (first, second) = (class.stool(:checked), class.stool(:checked))
    class.pass(first, "cy")
    set_role("ann", :instructor)
    _ = class.ann.send(Server.account.rename(Edit.of("ann", "Anna")))
    kill()
    start([])
    expect class.iva.send(Server.workbench.get()).to_sign.map(card => card.id) == [first, second]
    expect history_for(class.iva, first).last() == `iva passed("ann", "cy")`
  })
}

// ## Nobody vouches for their own plan

test "a plan isn't passed to its checker or its signer, until it has been returned" {
  play(() => {
    class = Class()
    (checked, signed) = (class.stool(:checked), class.stool(:signed))
    for id in [checked, signed] {
      expect refusal(class, class.iva, id, "bo")
        .starts_with("bo checked this plan, and nobody checks their own.")
    }

    class.iva.send(Server.sign_off.send_back(class.seen(checked), "Bo takes over."))
    class.pass(checked, "bo")

    set_role("iva", :student)
    new_class = Class { ..class, iva: signed_in("admin") }
    expect refusal(new_class, new_class.iva, signed, "iva")
      .starts_with("iva signed this plan, and nobody signs their own.")
  })
}

test "a former author can't check or sign a plan, but can have it back" {
  play(() => {
    (class, cy) = (Class(), joined("cy"))
    id = class.stool(:waiting)
    class.pass(id, "cy")
    expect class.ann.send(Server.plans.get(id)).actions == [:send_back]
    expect class.ann.send(Server.workbench.to_check()).is_empty()
    expect class.ann.send(Server.sign_off.check(class.seen(id))) fails e
      and e.message.contains("used to be yours")
    class.bo.send(Server.sign_off.check(class.seen(id)))

    set_role("ann", :instructor)
    expect class.ann.send(Server.sign_off.sign(class.seen(id))) fails e
      and e.message.contains("used to be yours")
    set_role("ann", :student)
    class.pass(id, "ann")
    expect class.status(id) is :checked and not can_open(cy, id)
  })
}
