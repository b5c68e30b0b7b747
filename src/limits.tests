// What one student can pile up. Each classmate's workbench loads every plan that's waiting.
import calls { Seen }
import server/scenarios
import ./account { joined }
import ./history
import ./main { play }
import ./plans { Version, drawn }
import ./sign_off
import ./workbench

test "one student can't flood their classmates' workbench" with scenarios {
  set_time_limit(2m)
  play(() => {
    (ann, bo) = (joined("ann"), joined("bo"))
    original = drawn(ann)
    for _ in 0..60 {
      id = ann.send(Server.plans.duplicate(original)) catch _ { break }
      ann.send(Server.sign_off.submit(Seen.of(Version { id, revision: 1 })))
    }

    expect bo.send(Server.workbench.to_check()).size == 49
  })
}

test "one student can't make a plan's history grow for ever" with scenarios {
  set_time_limit(2m)
  play(() => {
    ann = joined("ann")
    id = drawn(ann)
    for revision in 2..222 by 2 {
      ann.send(Server.sign_off.submit(Seen.of(Version { id, revision }))) catch _ { break }
      ann.send(Server.sign_off.withdraw(Seen.of(Version { id, revision: revision + 1 })))
    }

    expect ann.send(Server.history.of_plan(id)).size == 200
  })
}
