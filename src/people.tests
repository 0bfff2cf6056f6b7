import test_tabs { open_tab }
import server/scenarios { anonymous, checkpoint, kill, start }
import ./helpers { coordinator, id_of, joined, mailed_code, signed_in }
import ./main { play }
import ./people
import ./reset

test "a coordinator invites another, demotes them, and disables them" with scenarios, test_tabs {
  play(() => {
    (office, since) = (coordinator().open_tab("/people"), checkpoint())
    office.click("Invite someone")
    office.type("Their name", "ann")
    office.type("Their email", "ann@example.com")
    office.type("Their role", "coordinator")
    office.click("Invite")
    anonymous().send(Server.reset.set_password(mailed_code("ann", since), "a-password"))

    ann = signed_in("ann")
    expect ann.send(Server.people.list()).size == 2
    office.click("Manage ann@example.com")
    office.click("Make a volunteer")
    expect ann.send(Server.people.list()) fails e and e.kind is :forbidden
    office.click("Manage ann@example.com")
    office.click("Disable")
    office.click("Disable them")
    expect ann.send(Server.people.list()) fails e and e.kind is :signed_out
  })
}

test "a volunteer can't invite anyone, give a role or disable someone" with scenarios {
  play(() => {
    (ann, bo) = (joined("ann"), joined("bo"))
    inviting = Server.people.invite("cy", "cy@example.com", :volunteer)
    expect ann.send(inviting) fails e and e.kind is :forbidden
    expect ann.send(Server.people.set_role(id_of(ann), :coordinator)) fails e
      and e.kind is :forbidden
    expect ann.send(Server.people.set_disabled(id_of(bo), true)) fails e and e.kind is :forbidden
  })
}

test "a coordinator can disable another, even the first, but not themselves" with scenarios {
  play(() => {
    (ann, first) = (joined("ann", :coordinator), coordinator())
    ann.send(Server.people.set_disabled(id_of(first), true))
    expect first.send(Server.people.list()) fails e and e.kind is :signed_out
    expect ann.send(Server.people.set_disabled(id_of(ann), true)) fails e and e.kind is :forbidden
  })
}

test "nobody is invited under a name that someone has, but an invitation can be sent again"
    with scenarios {
  play(() => {
    (cora, _) = (coordinator(), joined("Ann"))
    expect cora.send(Server.people.invite("ann", "amy@example.com", :volunteer)) fails e
      and e.field == "name"

    for name in ["Ann W1AW", "Ann W1AW", "ann w1aw"] {
      cora.send(Server.people.invite(name, "amy@example.com", :volunteer))
    }

    expect cora.send(Server.people.list()).map(it => it.name) == ["Coordinator", "Ann", "ann w1aw"]
  })
}

test "each coordinator that the settings add has a name of their own" with scenarios {
  play(() => {
    for login in ["second", "third"] {
      kill()
      start(["ADMIN_EMAIL={login}@example.com"])
    }

    expect signed_in("third").send(Server.people.list()).map(it => it.name)
      == ["Coordinator", "Coordinator 2", "Coordinator 3"]
  })
}
