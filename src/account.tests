import test_tabs { css, open_tab }
import server/scenarios { anonymous }
import ./helpers { joined, sign_in_by_form, signed_in }
import ./main { play }
import ./people

test "signing in takes the right password, which its owner can change" with scenarios, test_tabs {
  play(() => {
    (_, tab) = (joined("ann"), open_tab("/"))
    sign_in_by_form(tab, "ann", "a-wrong-one")
    expect tab.is_visible("Those details don't match an account.")
    sign_in_by_form(tab, "ann", "a-password")
    tab.visit("/account")
    tab.type("Current password", "a-password")
    tab.type("New password", "another-password")
    tab.click("Change password")
    expect tab.is_visible("Your password has been changed.")
  })
}

// The calls are written out, so that this also fails if one of their fields is renamed.
test "nobody joins without an invitation, with a code or without one" with scenarios {
  play(() => {
    for call in [
      `{"name":"bo","email":"bo@example.com","password":"a-password"}`,
      `{"name":"bo","email":"bo@example.com","password":"a-password","code":""}`,
    ] {
      reply = anonymous().post("/_calls/account/join", call)
      expect reply.status() == 403 and reply.contains("You need an invitation to join.")
    }

    expect anonymous().send(Server.account.sign_in("bo@example.com", "a-password")) fails _
  })
}

test "a student can't get a second account to check their own plan from" with scenarios {
  play(() => {
    (ann, email) = (joined("ann"), "ann.again@example.com")
    for person in [ann, anonymous()] {
      expect person.send(Server.account.join("Bo", email, "a-password", none)) fails e
        and e.message.contains("You need an invitation")
    }

    expect ann.send(Server.people.invite("Bo", email, :student)) fails e and e.kind is :forbidden
    expect signed_in("admin").send(Server.people.list()).size == 2
  })
}

test "an instructor can change their name, and a student can't" with scenarios, test_tabs {
  play(() => {
    office = signed_in("admin").open_tab("/account")
    office.type("Your name", "Ms Okafor")
    office.click("Save name")
    expect office.has_text(css(".shell > header"), "Ms Okafor")

    ann = joined("ann")
    expect not ann.open_tab("/account").is_visible("Save name")
    expect ann.send(Server.account.rename(Edit.of("ann", "bo"))) fails e and e.kind is :forbidden
  })
}
