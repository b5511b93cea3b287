import test_tabs { css }
import server/scenarios { anonymous, checkpoint }
import ./account
import ./drivers
import ./main { play }
import ./people
import ./reset
import ./testing/cast { as_manager, id_of, invited, mailed_code, new_clerk, signed_in }

test "a manager invites a clerk, demotes them, and disables them" with scenarios, test_tabs {
  play(() => {
    (office, since) = (as_manager().open_tab("/account"), checkpoint())
    office.click("People")
    office.click("Invite staff")
    office.type("Their name", "ann")
    office.type("Their email", "ann@example.com")
    office.type("Their role", "clerk")
    office.click("Send invitation")
    expect office.texts(css("tbody tr:nth-child(2) td"))[..4]
      == ["ann", "ann@example.com", "Clerk", "Invited"]
    anonymous().send(Server.reset.set_password(mailed_code("ann", since), "a-password"))

    ann = signed_in("ann")
    expect ann.send(Server.drivers.list()).is_empty()
    office.click("Change ann@example.com")
    office.click("Make a driver")
    office.click("Change role")
    expect ann.send(Server.drivers.list()) fails e and e.kind is :forbidden
    office.click("Change ann@example.com")
    office.click("Disable")
    expect office.texts(css("tbody .status")) == ["Active", "Disabled"]
    expect ann.send(Server.account.me()) fails e and e.kind is :signed_out
  })
}

test "a clerk can't see or change anyone's account" with scenarios {
  play(() => {
    (ann, (_, bo)) = (new_clerk("ann"), invited("bo", :driver))
    expect ann.send(Server.people.list()) fails e and e.kind is :forbidden
    for call in [
      Server.people.invite("cy", "cy@example.com", :driver),
      Server.people.set_role(bo, :clerk),
      Server.people.set_disabled(bo, true),
      Server.people.withdraw(bo),
    ] {
      expect ann.send(call) fails e and e.message == "Only the site manager can do that."
    }
  })
}

test "a manager can disable another, even the first, but not themselves" with scenarios {
  play(() => {
    ((ann, ann_id), first) = (invited("ann", :manager), as_manager())
    ann.send(Server.people.set_disabled(id_of(ann, "manager"), true))
    expect first.send(Server.people.list()) fails e and e.kind is :signed_out
    expect ann.send(Server.people.set_disabled(ann_id, true)) fails e and e.kind is :forbidden
  })
}
