import test_tabs { open_tab }
import server/scenarios { anonymous, checkpoint }
import ./logins { id_of, invited, mailed_code, signed_in }
import ./main { play }
import ./reset

test "the coordinator invites a mover, makes them staff, and disables them"
    with scenarios, test_tabs {
  play(() => {
    (office, since) = (signed_in("coordinator").open_tab("/account"), checkpoint())
    office.click("Account")
    office.click("People")
    office.type("Their name", "ann")
    office.type("Their email", "ann@example.com")
    office.type("Their role", "Mover")
    office.click("Invite")
    anonymous().send(Server.reset.set_password(mailed_code("ann", since), "a-password"))

    ann = signed_in("ann")
    expect ann.send(Server.account.me()).role is :mover
    office.click("Change ann@example.com")
    office.click("Make staff")
    expect ann.send(Server.account.me()).role is :staff
    office.click("Change ann@example.com")
    office.click("Disable")
    expect ann.send(Server.account.me()) fails e and e.kind is :signed_out
  })
}

test "a mover can't invite anyone, give a role or disable an account" with scenarios {
  play(() => {
    ((mo, mo_id), (_, bo_id)) = (invited("mo", :mover), invited("bo"))
    inviting = Server.people.invite("cy", "cy@example.com", :staff)
    expect mo.send(inviting) fails e and e.kind is :forbidden
    expect mo.send(Server.people.set_role(mo_id, :coordinator)) fails e and e.kind is :forbidden
    expect mo.send(Server.people.set_disabled(bo_id, true)) fails e and e.kind is :forbidden
  })
}

test "a coordinator can disable another, even the first, but not themselves" with scenarios {
  play(() => {
    ((ann, ann_id), first) = (invited("ann", :coordinator), signed_in("coordinator"))
    ann.send(Server.people.set_disabled(id_of(ann, "coordinator"), true))
    expect first.send(Server.people.list()) fails e and e.kind is :signed_out
    expect ann.send(Server.people.set_disabled(ann_id, true)) fails e and e.kind is :forbidden
  })
}
