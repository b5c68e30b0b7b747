import test_tabs { css, open_tab }
import server/scenarios { becomes_true }
import ./helpers { Class, joined, sign_in_by_form }
import ./main { play }
import ./sign_off

with scenarios

test "each person's workbench has their own plans, and just those that wait for them"
    with test_tabs {
  play(() => {
    class = Class()
    oldest = class.plan_that_is(:draft, "late")
    for status in Status.all { _ = class.plan_that_is(status, status.name) }
    (ann, bo, iva) = (class.ann.open_tab("/"), class.bo.open_tab("/"), class.iva.open_tab("/"))

    expect ann.texts(css("#own .badge")) == [
      "Sheet handed out", "Signed", "Needs a signature", "Needs a check", "Returned", "Draft",
      "Draft",
    ]
    expect ann.is_visible("Your plans · 7") and ann.count(css("#to-check h3")) == 0
    expect bo.texts(css("h3")) == ["waiting"]
    expect iva.texts(css("#to-sign h3")) == ["checked"]
      and iva.texts(css("#to-hand-out h3")) == ["signed"]

    // A plan joins the back of the queue, however long ago it was begun.
    class.ann.send(Server.sign_off.submit(class.seen(oldest)))
    expect becomes_true(15s, () => bo.texts(css("#to-check h3")) == ["waiting", "late"])
  })
}

test "a new student starts a plan, and a sign-out clears every tab" with test_tabs {
  play(() => {
    (tab, _) = (open_tab("/"), joined("ann"))
    sign_in_by_form(tab, "ann", "a-password")
    expect tab.is_visible("Press New plan to lay out your first sheet.")
    tab.click("New plan")
    tab.type("What are you making?", "Stool")
    tab.click("Start drawing")
    expect tab.value("Title") == "Stool"
    tab.click("Workbench")
    expect tab.texts(css("#own h3")) == ["Stool"]
    open_tab("/").click("Sign out")
    expect tab.is_visible("Sign in") and not tab.is_visible("Stool")
  })
}
