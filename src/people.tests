import test_tabs
import server/scenarios { anonymous, checkpoint }
import ./account
import ./main { play }
import ./people
import ./reset
import ./helpers/accounts { id_of, invited, mailed_code, signed_in }

test "an admin invites a writer, changes their role, and disables them" with scenarios, test_tabs {
  play(() => {
    (office, since) = (signed_in("admin").open_tab("/"), checkpoint())
    office.click("People")
    office.type("Their name", "ann")
    office.type("Their email", "ann@example.com")
    office.type("Their role", "Writer")
    office.click("Invite")
    anonymous().send(Server.reset.set_password(mailed_code("ann", since), "a-password"))

    ann = signed_in("ann")
    expect ann.send(Server.account.me())?.role == :writer
    office.click("Change ann@example.com")
    office.click("Technical staff")
    expect ann.send(Server.account.me())?.role == :technical
    office.click("Change ann@example.com")
    office.click("Disable account")
    expect ann.send(Server.account.my_name()) fails e and e.kind is :signed_out
  })
}

test "nobody but an admin can see or change accounts" with scenarios {
  play(() => {
    ((ann, _), (_, bo_id)) = (invited("ann", each(:reader, :writer, :technical)), invited("bo"))
    inviting = Server.people.invite("cy", "cy@example.com", :reader)
    expect ann.send(inviting) fails e and e.kind is :forbidden
    expect ann.send(Server.people.list()) fails e and e.kind is :forbidden
    expect ann.send(Server.people.set_role(bo_id, :writer)) fails e and e.kind is :forbidden
    expect ann.send(Server.people.set_disabled(bo_id, true)) fails e and e.kind is :forbidden
  })
}

test "an admin can disable another, even the first, but not themselves" with scenarios {
  play(() => {
    ((ann, ann_id), first) = (invited("ann", :admin), signed_in("admin"))
    ann.send(Server.people.set_disabled(id_of(ann, "admin"), true))
    expect first.send(Server.people.list()) fails e and e.kind is :signed_out
    expect ann.send(Server.people.set_disabled(ann_id, true)) fails e and e.kind is :forbidden
  })
}
