import test_tabs { css, open_tab }
import server/scenarios
import ./account { join_by_form, joined }
import ./main { play }

test "a student sees their own plans, until a sign-out clears every tab" with scenarios, test_tabs {
  play(() => {
    joined("bo").send(Server.plans.create("Bench"))
    tab = open_tab("/")
    join_by_form(tab, "ann")
    tab.type("What are you making?", "Stool")
    tab.click("Start drawing")
    expect tab.texts(css("li")) == ["Stool"]
    open_tab("/").click("Sign out")
    expect tab.is_visible("Sign in") and not tab.is_visible("Stool")
  })
}
