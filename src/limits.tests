// What one student can pile up. Each classmate's workbench loads every plan that's waiting.
import calls { Seen }
import server/scenarios
import ./helpers { Class, drawn, joined, seen_by }
import ./main { play }
import ./plans { Version }
import ./sign_off
import ./workbench
import ./history

test "one student can't flood their classmates' workbench" with scenarios {
  set_time_limit(2m)
  play(() => {
    (ann, bo) = (joined("ann"), joined("bo"))
    original = drawn(ann)
    for _ in 0..60 {
      id = ann.send(Server.plans.duplicate(original)) catch _ { break }
      ann.send(Server.sign_off.submit(Seen.of(Version { id, revision: 1 })))
    }

    expect bo.send(Server.workbench.to_check()).size == 49
  })
}

test "a student with 50 unfinished plans makes room by deleting one, or by getting its sheet"
    with scenarios {
  set_time_limit(2m)
  play(() => {
    class = Class()
    (signed, starting) = (class.plan_that_is(:signed), Server.plans.create("Stool", "full"))
    for _ in 1..50 { _ = class.ann.send(starting) }
    expect class.ann.send(starting) fails e and e.message.contains("up to 50 plans")
    expect class.ann.send(Server.plans.duplicate(signed)) fails e and e.kind is :invalid
    expect class.bo.send(starting) succeeds

    class.iva.send(Server.sign_off.hand_out(class.seen(signed)))
    last = class.ann.send(starting)
    expect class.ann.send(starting) fails e and e.kind is :invalid
    class.ann.send(Server.plans.delete(class.seen(last)))
    expect class.ann.send(starting) succeeds
  })
}

test "one student can't make a plan's history grow for ever" with scenarios {
  set_time_limit(2m)
  play(() => {
    ann = joined("ann")
    id = drawn(ann)
    for revision in 2..222 by 2 {
      ann.send(Server.sign_off.submit(Seen.of(Version { id, revision }))) catch _ { break }
      ann.send(Server.sign_off.withdraw(Seen.of(Version { id, revision: revision + 1 })))
    }

    expect ann.send(Server.history.of_plan(id)).size == 200
    expect ann.send(Server.sign_off.submit(seen_by(ann, id))) fails e
      and e.message.contains("Make a copy")
    expect ann.send(
      Server.sign_off.submit(seen_by(ann, ann.send(Server.plans.duplicate(id))))
    ) succeeds
  })
}
