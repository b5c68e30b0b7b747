// What becomes of the names on a plan when people change theirs.
import calls { Edit }
import test_tabs { css }
import server/scenarios { TestClient, kill, start }
import ../share/statuses { Status }
import ./helpers { Class, redraw, signed_in }
import ./main { play }
import ./sign_off
import ./register
import ./plans
import ./history
import ./people

with scenarios

fn rename(person: TestClient, name: Str) {
  _ = person.send(Server.account.rename(Edit.of(person.send(Server.account.me()).name, name)))
}

test "a signature and a handout each keep the name that they were given in" with test_tabs {
  play(() => {
    class = Class()
    id = class.plan_that_is(:signed)
    rename(class.iva, "Iva Novak")
    class.iva.send(Server.sign_off.hand_out(class.seen(id)))
    kill()
    start([])
    tab = class.ann.open_tab("/plans/{id}")
    expect tab.texts(css(".autograph")) == ["bo", "iva", "Iva Novak"]
    expect tab.texts(css(".history p"))
      == ["Iva Novak handed out a sheet", "iva signed it", "bo checked it", "ann asked for a check"]
  })
}

// Every name that's shown on a stamp or a line of history, on any plan or in the class list.
fn names_on_record(instructor: TestClient) -> List<Text> {
  var names = List<Text>()
  for line in instructor.send(Server.register.lines()) {
    plan = instructor.send(Server.plans.get(line.id))
    names += [line.checker, line.signer]
    names += [plan.check, plan.signature, plan.handout].filter_map(stamp => stamp?.name)
    names += instructor.send(Server.history.of_plan(line.id)).map(entry => entry.name)
  }

  names
}

test "however people swap names, no name on record changes, and rights stay with the account" {
  play(() => {
    (class, admin) = (Class(), signed_in("admin"))
    for status in Status.all { _ = class.plan_that_is(status) }
    class.ann.send(Server.sign_off.withdraw(class.seen(class.plan_that_is(:waiting))))
    redraw(class.ann, class.plan_that_is(:signed), sketch => { sketch.parts[0].y = 1 })
    checked = class.plan_that_is(:checked)
    recorded = names_on_record(admin)
    for person in admin.send(Server.people.list()) {
      if person.role is :student { admin.send(Server.people.set_role(person.id, :instructor)) }
    }

    for (ann, bo, iva) in [("Anna", "Robert", "bo"), ("iva", "ann", "Robert")] {
      rename(class.ann, ann)
      rename(class.bo, bo)
      rename(class.iva, iva)
      expect names_on_record(admin) == recorded
      expect admin.send(Server.plans.get(checked)).author == ann
      expect admin.send(Server.register.lines()).all(line => line.student == ann)
      expect admin.send(Server.people.list())
        .any(it => it.email == "bo@example.com" and it.name == bo)
      expect class.bo.send(Server.sign_off.sign(class.seen(checked))) fails e
        and e.message.contains("You checked this plan")
    }

    rename(class.iva, "bo")
    class.iva.send(Server.sign_off.sign(class.seen(checked)))
  })
}
