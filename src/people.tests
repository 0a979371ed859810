import test_tabs { open_tab }
import server/scenarios { anonymous, checkpoint, wait }
import ./main { play }
import ./neighbors
import ./people
import ./reset
import ./helpers/users { disabling, id_of, invited, mailed_code, signed_in }

test "a manager invites a liaison, demotes them, and disables them" with scenarios, test_tabs {
  play(() => {
    (office, since) = (signed_in("admin").open_tab("/account"), checkpoint())
    office.click("People")
    office.click("Invite someone")
    office.type("Their name", "ann")
    office.type("Their email", "ann@example.com")
    office.type("Their role", "liaison")
    office.click("Send invitation")
    anonymous().send(Server.reset.set_password(mailed_code("ann", since), "a-password"))

    ann = signed_in("ann")
    expect ann.send(Server.neighbors.list()).is_empty()
    office.click("Make ann@example.com crew")
    expect ann.send(Server.neighbors.list()) fails e and e.kind is :forbidden
    office.click("Disable ann@example.com")
    expect ann.send(Server.neighbors.list()) fails e and e.kind is :signed_out
  })
}

test "a liaison can't invite anyone, or change anyone's account" with scenarios {
  play(() => {
    ((ann, _), _, _) = (invited("ann", :liaison), invited("bo", :liaison), invited("di", :crew))
    inviting = Server.people.invite("cy", "cy@example.com", each(:crew, :liaison))
    expect ann.send(inviting) fails e and e.kind is :forbidden
    admin = signed_in("admin")
    for person in admin.send(Server.people.list()) {
      expect ann.send(disabling(admin, person.id)) fails e and e.kind is :forbidden
    }
  })
}

test "a manager can disable another, even the first, but not themselves" with scenarios {
  play(() => {
    ((ann, ann_id), first) = (invited("ann", :manager), signed_in("admin"))
    ann.send(disabling(ann, id_of(ann, "admin")))
    expect first.send(Server.people.list()) fails e and e.kind is :signed_out
    expect ann.send(disabling(ann, ann_id)) fails e and e.kind is :forbidden
  })
}

test "a manager disables an invitee, enables them, and deletes them" with scenarios, test_tabs {
  play(() => {
    admin = signed_in("admin")
    admin.send(Server.people.invite("Ann", "ann@example.com", :crew))
    tab = admin.open_tab("/people")
    for (verb, are_disabled) in [("Disable", [false, true]), ("Enable", [false, false])] {
      tab.click("{verb} ann@example.com")
      expect admin.send(Server.people.list()).map(it => it.is_disabled) == are_disabled
    }

    tab.click("Delete ann@example.com")
    expect admin.send(Server.people.list()).map(it => it.email) == ["admin@example.com"]
  })
}

test "a late demotion doesn't give the book back to someone who has just lost it"
    with scenarios, test_tabs {
  play(() => {
    (_, (bo, _)) = (invited("ann", :manager), invited("bo", :manager))
    (slow, quick) = (bo.open_tab("/people"), signed_in("admin").open_tab("/people"))
    slow.set_network(:late_request(5s))
    slow.click("Make ann@example.com liaison")
    quick.click("Make ann@example.com crew")
    wait(20s)
    expect signed_in("ann").send(Server.neighbors.list()) fails e and e.kind is :forbidden
  })
}

test "no late press changes an account that another manager has just changed"
    with scenarios, test_tabs {
  set_time_limit(2m)
  play(() => {
    (admin, (bo, _)) = (signed_in("admin"), invited("bo", :manager))
    admin.send(Server.people.invite("Ann", "ann@example.com", :crew))
    quick = admin.open_tab("/people")
    toggle = each("Disable ann@example.com", "Enable ann@example.com")
    if toggle.starts_with("Enable") { quick.click("Disable ann@example.com") }

    slow = bo.open_tab("/people")
    slow.set_network(:late_request(5s))
    slow.click(each<Text>("Make ann@example.com manager", toggle, "Delete ann@example.com"))
    quick.click(each<Text>("Make ann@example.com liaison", toggle))
    everyone = admin.send(Server.people.list())
    wait(20s)
    expect admin.send(Server.people.list()) == everyone
  })
}
