import test_tabs { css }
import server/scenarios { becomes_true }
import ./helpers { Class }
import ./main { play }

test "an instructor sees every plan, who put their name to it, and who has none"
    with scenarios, test_tabs {
  play(() => {
    class = Class()
    tab = class.iva.open_tab("/class")
    expect tab.is_visible("No plan yet: ann, bo")
      and tab.is_visible("Nobody has started a plan yet.")

    for status in [Status.waiting, :waiting, :returned, :issued] { _ = class.plan_that_is(status) }
    expect becomes_true(15s, () => tab.texts(css(".stats dd")) == ["0", "1", "2", "0", "0", "1"])
    expect tab.is_visible("No plan yet: bo") and tab.count(css(".row-link")) == 4
    expect tab.texts(css("tbody td"))[..6]
      == ["Shelves", "ann", "Sheet handed out", "bo", "iva", "Full sheet"]

    _ = class.plan_that_is(:signed, "Stool")
    expect becomes_true(
      15s,
      () => tab.texts(css("tbody td"))[..5] == ["Stool", "ann", "Signed", "bo", "iva"],
    )
    expect class.ann.send(Server.register.lines()) fails e and e.kind is :forbidden
  })
}
