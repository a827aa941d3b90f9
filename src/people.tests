import test_tabs
import server/scenarios { anonymous, checkpoint }
import ./helpers/screens { manage }
import ./helpers/users { id_of, invited, mailed_code, signed_in }
import ./main { play }
import ./reset
import ./team

test "an admin invites someone as a manager, demotes them, and marks them as having left"
    with scenarios, test_tabs {
  play(() => {
    (office, since) = (signed_in("admin").open_tab("/team/accounts"), checkpoint())
    office.type("Their name", "ann")
    office.type("Their email", "ann@example.com")
    office.type("Their role", "manager")
    office.click("Invite")
    anonymous().send(Server.reset.set_password(mailed_code("ann", since), "a-password"))

    ann = signed_in("ann")
    expect ann.send(Server.people.list()).size == 2
    manage(office, "ann", "Make engineer")
    expect ann.send(Server.people.list()) fails e and e.kind is :forbidden
    manage(office, "ann", "Mark as having left")
    office.click("Yes, they've left")
    expect ann.send(Server.people.list()) fails e and e.kind is :signed_out
  })
}

test "a manager can't give a role, or change their equals or an admin" with scenarios {
  play(() => {
    ((ann, _), _) = (invited("ann", :manager), invited("bo", :manager))
    inviting = Server.people.invite("cy", "cy@example.com", :manager)
    expect ann.send(inviting) fails e and e.kind is :forbidden
    for person in ann.send(Server.people.list()) {
      expect ann.send(Server.people.set_has_left(person.id, true)) fails e and e.kind is :forbidden
    }
  })
}

test "an admin can disable another, even the first, but not themselves" with scenarios {
  play(() => {
    ((ann, ann_id), first) = (invited("ann", :admin), signed_in("admin"))
    ann.send(Server.people.set_has_left(id_of(ann, "admin"), true))
    expect first.send(Server.people.list()) fails e and e.kind is :signed_out
    expect ann.send(Server.people.set_has_left(ann_id, true)) fails e and e.kind is :forbidden
  })
}

test "inviting someone again doesn't bring them back once they've left" with scenarios {
  play(() => {
    (admin, has_accepted) = (signed_in("admin"), each(true, false))
    inviting = Server.people.invite("Ann", "ann@example.com", :engineer)
    if has_accepted { _ = invited("Ann") } else { admin.send(inviting) }
    admin.send(Server.people.set_has_left(id_of(admin, "Ann"), true))
    expect admin.send(inviting) fails e and e.code == "taken"
    expect admin.send(Server.team.overview()).members.map(it => it.name) == ["Admin"]
  })
}
