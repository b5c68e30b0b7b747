// These call the server directly, as anyone could.
import server/scenarios { TestClient, anonymous }
import ../share/samples { rect }
import ../share/statuses { Status }
import ./access { Action }
import ./helpers {
  Class, design_of, drawn, joined, redraw, seen_by, set_role, signed_in, sketch_of,
}
import ./main { play }
import ./people

with scenarios

test "a plan is checked, signed and given its sheet, each in the right name" {
  play(() => {
    class = Class()
    plan = class.ann.send(Server.plans.get(class.plan_that_is(:issued)))
    expect plan.check?.name == "bo"
      and plan.signature?.name == "iva"
      and plan.handout?.name == "iva"
  })
}

test "a layout that can't be sawn isn't sent for a check" {
  play(() => {
    ann = joined("ann")
    crowded = drawn(ann, "Crowded", [rect(0, 0, 800, 300), rect(803.1, 0, 600, 300)])
    for id in [crowded, drawn(ann, "Empty", [])] {
      expect ann.send(Server.sign_off.submit(seen_by(ann, id))) fails e
        and e.message.contains("can't be sawn")
    }
  })
}

test "a part that lies the wrong way is saved and copied, but isn't sent for a check" {
  play(() => {
    ann = joined("ann")
    id = drawn(ann, "Shelf", [rect(0, 0, 300, 900)])
    redraw(ann, id, sketch => { sketch.parts[0].grain = :long_side })
    for plan_id in [id, ann.send(Server.plans.duplicate(id))] {
      expect design_of(ann, plan_id).parts[0].grain is :long_side
      expect ann.send(Server.sign_off.submit(seen_by(ann, plan_id))) fails e
        and e.message.contains("can't be sawn")
    }

    redraw(ann, id, sketch => { sketch.parts[0].grain = :short_side })
    ann.send(Server.sign_off.submit(seen_by(ann, id)))
  })
}

test "any change to the layout cancels the check and the signature, and changing it back doesn't restore them" {
  play(() => {
    class = Class()
    class.iva.send(Server.shop.add_sheet("Birch", 2440, 1220))
    birch = class.ann.send(Server.shop.setup()).sheets[1].id
    for change in ["move", "resize", "rename", "grain", "remove", "sheet"] {
      id = class.plan_that_is(:signed)
      original = sketch_of(class.ann, id)
      redraw(class.ann, id, sketch => match change {
        "move" => sketch.parts[1].y = 0.1
        "resize" => sketch.parts[1].length = 599.9
        "rename" => sketch.parts[1].name = "Lid"
        "grain" => sketch.parts[1].grain = :long_side
        "remove" => sketch.parts = [original.parts[0]]
        else => sketch.sheet_id = birch
      })

      plan = class.ann.send(Server.plans.get(id))
      expect plan.status is :draft and plan.check is none and plan.signature is none
      redraw(class.ann, id, sketch => { sketch = original })
      expect class.status(id) is :draft
    }
  })
}

test "a new title cancels nothing before the check" {
  play(() => {
    class = Class()
    for status in [Status.draft, :returned, :waiting] {
      id = class.plan_that_is(status)
      redraw(class.ann, id, sketch => { sketch.title = "Wall shelves" })
      expect class.status(id) == status and design_of(class.ann, id).title == "Wall shelves"
    }
  })
}

test "a new blade holds a plan until it's saved for that blade, or the old one is back" {
  play(() => {
    class = Class()
    (first, second) = (class.plan_that_is(:signed), class.plan_that_is(:signed))
    _ = class.iva.send(Server.shop.set_blade(calls.Edit.of(3.2, 4)))
    expect class.iva.send(Server.sign_off.hand_out(class.seen(first))) fails e
      and e.message.contains("the shop's is now 4 mm")

    redraw(class.ann, first, _ => {})
    expect class.ann.send(Server.sign_off.submit(class.seen(first))) fails e
      and e.message.contains("can't be sawn")

    _ = class.iva.send(Server.shop.set_blade(calls.Edit.of(4, 3.2)))
    class.iva.send(Server.sign_off.hand_out(class.seen(second)))
  })
}

test "someone who is made an instructor can't sign what they drew or checked" {
  play(() => {
    (class, admin) = (Class(), signed_in("admin"))
    id = class.plan_that_is(:checked)
    for person in admin.send(Server.people.list()) {
      if person.role is :student { admin.send(Server.people.set_role(person.id, :instructor)) }
    }

    signing = Server.sign_off.sign(class.seen(id))
    expect class.ann.send(signing) fails e and e.message.contains("your own plan")
    expect class.bo.send(signing) fails e and e.message.contains("another instructor")
  })
}

test "a checker and a former author are each told why they can't sign, before and after it's signed" {
  play(() => {
    (class, _) = (Class(), joined("cy"))
    id = class.stool(:checked)
    class.pass(id, "cy")
    signing = Server.sign_off.sign(seen_by(class.iva, id))
    expect class.bo.send(signing) fails e and e.message == "Only an instructor can do that."

    for name in ["ann", "bo"] { set_role(name, :instructor) }
    as_checker = "You checked this plan, so another instructor has to sign it."
    as_former_author = "This plan, or one that it was copied from, used to be yours, so someone else has to vouch for it."
    expect class.ann.send(signing) fails e and e.message == as_former_author
    expect class.bo.send(signing) fails e and e.message == as_checker

    class.iva.send(signing)
    signing_again = Server.sign_off.sign(seen_by(class.iva, id))
    expect class.ann.send(signing_again) fails e
      and e.message == "This plan has already been signed."
    expect class.bo.send(signing_again) fails e and e.message == as_checker

    class.iva.send(Server.sign_off.hand_out(seen_by(class.iva, id)))
    expect class.ann.send(signing_again) fails e
      and e.message == "This plan has already had its sheet."
    expect class.bo.send(signing_again) fails e and e.message == as_checker
  })
}

// ## Every person, at every stage

table expected_actions(name: Str, status: Status) -> Str {
  "ann" | :draft or :returned => "redraw duplicate delete submit"
  "ann" | :waiting            => "redraw duplicate delete withdraw"
  "ann" | :checked or :signed => "redraw duplicate delete"
  "ann" | :issued             => "duplicate"
  "bo"  | :waiting            => "check send_back"
  "iva" | :waiting            => "send_back"
  "iva" | :checked            => "send_back sign"
  "iva" | :signed             => "send_back hand_out"
  _     | _                   => ""
}

fn Class.attempt(self, person: TestClient, action: Action, id: Str) {
  (seen, design) = (@seen(id), design_of(@ann, id))
  match action {
    :redraw => _ = person.send(Server.plans.save(id, 3.2, calls.Edit.of(design, design)))
    :duplicate => _ = person.send(Server.plans.duplicate(id))
    :delete => person.send(Server.plans.delete(seen))
    :submit => person.send(Server.sign_off.submit(seen))
    :withdraw => person.send(Server.sign_off.withdraw(seen))
    :check => person.send(Server.sign_off.check(seen))
    :send_back => person.send(Server.sign_off.send_back(seen, "No."))
    :sign => person.send(Server.sign_off.sign(seen))
    :hand_out => person.send(Server.sign_off.hand_out(seen))
  }
}

test "each person is offered just what they should be, and the server refuses the rest" {
  set_time_limit(2m)
  status = each(Status.draft, :returned, :waiting, :checked, :signed, :issued)
  play(() => {
    class = Class()
    for (name, person) in [
      ("ann", class.ann),
      ("bo", class.bo),
      ("iva", class.iva),
      ("visitor", anonymous()),
    ] {
      expected = expected_actions(name, status)
      offered = person.send(Server.plans.get(class.plan_that_is(status))).actions catch _ { [] }
      expect offered.map(action => action.name).join(" ") == expected
      for action in Action.all {
        id = class.plan_that_is(status)
        if expected.contains(action.name) {
          class.attempt(person, action, id)
        } else {
          expect class.attempt(person, action, id) fails e
            and e.kind is :forbidden | :not_found | :signed_out
        }
      }
    }
  })
}
