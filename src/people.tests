import test_tabs { css, open_tab }
import server/scenarios { anonymous, checkpoint }
import ./boxes
import ./logins { id_of, invited, mailed_code, signed_in }
import ./main { play }
import ./office { Office }
import ./reset

test "the coordinator invites a mover, makes them staff, and disables them"
    with scenarios, test_tabs {
  play(() => {
    (office, since) = (signed_in("coordinator").open_tab("/account"), checkpoint())
    office.click("Account")
    office.click("People")
    office.type("Their name", "ann")
    office.type("Their email", "ann@example.com")
    office.type("Their role", "Mover")
    office.click("Invite")
    anonymous().send(Server.reset.set_password(mailed_code("ann", since), "a-password"))

    ann = signed_in("ann")
    expect ann.send(Server.account.me()).role is :mover
    office.click("Change ann@example.com")
    office.click("Make staff")
    expect ann.send(Server.account.me()).role is :staff
    office.click("Change ann@example.com")
    office.click("Disable")
    expect ann.send(Server.account.me()) fails e and e.kind is :signed_out
  })
}

test "a withdrawn invitation leaves the list, and its link stops working"
    with scenarios, test_tabs {
  play(() => {
    (tab, since) = (signed_in("coordinator").open_tab("/people"), checkpoint())
    tab.type("Their name", "Cy")
    tab.type("Their email", "cy@example.com")
    tab.click("Invite")
    code = mailed_code("cy", since)
    for step in ["Change cy@example.com", "Withdraw the invitation"] { tab.click(step) }
    expect tab.texts(css(".list small")) == ["coordinator@example.com"]
    expect anonymous().send(Server.reset.set_password(code, "a-password")) fails e
      and e.message == "This link has been used or has expired."
  })
}

test "someone who's disabled can't sign in, and has their boxes again once they're enabled"
    with scenarios, test_tabs {
  play(() => {
    move = Office(room_names: ["Studio", "Kitchen"])
    _ = move.pack(move.ann, 1, "Studio")
    tab = move.coordinator.open_tab("/people")
    for step in ["Change ann@example.com", "Disable"] { tab.click(step) }
    expect anonymous().send(Server.account.sign_in("ann@example.com", "a-password")) fails e
      and e.message == "That account has been disabled."
    expect move.mo.open_tab("/boxes").texts(css("tbody td"))[..2] == ["1", "ann"]

    for step in ["Change ann@example.com", "Enable"] { tab.click(step) }
    expect signed_in("ann").send(Server.boxes.mine()).map(row => Int(row.box.number)) == [1]
  })
}

test "a mover can't invite anyone, give a role or disable an account" with scenarios {
  play(() => {
    ((mo, mo_id), (_, bo_id)) = (invited("mo", :mover), invited("bo"))
    inviting = Server.people.invite("cy", "cy@example.com", :staff)
    expect mo.send(inviting) fails e and e.kind is :forbidden
    expect mo.send(Server.people.set_role(mo_id, :coordinator)) fails e and e.kind is :forbidden
    expect mo.send(Server.people.set_disabled(bo_id, true)) fails e and e.kind is :forbidden
  })
}

test "a coordinator can disable another, even the first, but not themselves" with scenarios {
  play(() => {
    ((ann, ann_id), first) = (invited("ann", :coordinator), signed_in("coordinator"))
    ann.send(Server.people.set_disabled(id_of(ann, "coordinator"), true))
    expect first.send(Server.people.list()) fails e and e.kind is :signed_out
    expect ann.send(Server.people.set_disabled(ann_id, true)) fails e and e.kind is :forbidden
  })
}
