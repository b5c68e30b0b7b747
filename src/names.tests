// What becomes of the names on a plan when people change theirs.
import calls { Edit }
import test_tabs { css }
import server/scenarios { TestClient, kill, start }
import ./account
import ./main { play }
import ./sign_off { Class }

with scenarios

fn rename(person: TestClient, name: Str) {
  _ = person.send(Server.account.rename(Edit.of(person.send(Server.account.me()).name, name)))
}

test "a signature and a handout each keep the name that they were given in" with test_tabs {
  play(() => {
    class = Class()
    id = class.plan_that_is(:signed)
    rename(class.iva, "Iva Novak")
    class.iva.send(Server.sign_off.hand_out(class.seen(id)))
    kill()
    start([])
    tab = class.ann.open_tab("/plans/{id}")
    expect tab.texts(css(".autograph")) == ["bo", "iva", "Iva Novak"]
    expect tab.texts(css(".history p"))
      == ["Iva Novak handed out a sheet", "iva signed it", "bo checked it", "ann asked for a check"]
  })
}
