import test_tabs
import server/scenarios { anonymous, checkpoint }
import ./helpers { id_of, invited, mailed_code, signed_in }
import ./main { play }
import ./reset

test "an admin invites an instructor, demotes them, and disables them" with scenarios, test_tabs {
  play(() => {
    (office, since) = (signed_in("admin").open_tab("/account"), checkpoint())
    office.click("People")
    office.type("Their name", "ann")
    office.type("Their email", "ann@example.com")
    office.type("Their role", "instructor")
    office.click("Invite")
    anonymous().send(Server.reset.set_password(mailed_code("ann", since), "a-password"))

    ann = signed_in("ann")
    expect ann.send(Server.people.list()).size == 2
    office.click("Manage ann@example.com")
    office.click("Make student")
    expect ann.send(Server.people.list()) fails e and e.kind is :forbidden
    office.click("Manage ann@example.com")
    office.click("Disable")
    expect ann.send(Server.people.list()) fails e and e.kind is :signed_out
  })
}

test "an instructor can't give a role, or change their equals or an admin" with scenarios {
  play(() => {
    ((ann, _), _) = (invited("ann", :instructor), invited("bo", :instructor))
    inviting = Server.people.invite("cy", "cy@example.com", :instructor)
    expect ann.send(inviting) fails e and e.kind is :forbidden
    for person in ann.send(Server.people.list()) {
      expect ann.send(Server.people.set_disabled(person.id, true)) fails e and e.kind is :forbidden
    }
  })
}

test "an admin can disable another, even the first, but not themselves" with scenarios {
  play(() => {
    ((ann, ann_id), first) = (invited("ann", :admin), signed_in("admin"))
    ann.send(Server.people.set_disabled(id_of(ann, "admin"), true))
    expect first.send(Server.people.list()) fails e and e.kind is :signed_out
    expect ann.send(Server.people.set_disabled(ann_id, true)) fails e and e.kind is :forbidden
  })
}

test "a withdrawn invitation lets nobody in, and its address can be invited again" with scenarios {
  play(() => {
    ((iva, _), since) = (invited("iva", :instructor), checkpoint())
    inviting = Server.people.invite("di", "di@example.com", :student)
    iva.send(inviting)
    old_code = mailed_code("di", since)
    iva.send(Server.people.withdraw(id_of(iva, "di")))
    expect iva.send(Server.people.list()).map(person => person.name).sorted() == ["Admin", "iva"]
    expect anonymous().send(Server.reset.set_password(old_code, "a-password")) fails e
      and e.message == "This link has been used or has expired."
    expect anonymous().send(Server.account.join("di", "di@example.com", "a-password", none)) fails e
      and e.message == "You need an invitation to join."

    since_withdrawal = checkpoint()
    iva.send(inviting)
    anonymous().send(Server.reset.set_password(mailed_code("di", since_withdrawal), "a-password"))
    expect signed_in("di").send(Server.account.me()).name == "di"
  })
}

test "a disabled student can't sign in until they're enabled" with scenarios {
  play(() => {
    ((iva, _), (_, cy_id)) = (invited("iva", :instructor), invited("cy"))
    iva.send(Server.people.set_disabled(cy_id, true))
    expect anonymous().send(Server.account.sign_in("cy@example.com", "a-password")) fails e
      and e.message == "That account has been disabled."
    iva.send(Server.people.set_disabled(cy_id, false))
    expect signed_in("cy").send(Server.account.me()).name == "cy"
  })
}
