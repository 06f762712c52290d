import tasks
import test_tabs { css, open_tab }
import server/scenarios { TestClient, anonymous, checkpoint, wait }
import ./account { mailed_code, signed_in }
import ./main { play }
import ./people
import ./reset
import ./roles { Role }
import ./samples { add_kiosk, assign, is_turned_away, office_with, tester, visit_next }
import ./assignments
import ./visits

// Returns someone whom the admin has invited, and their account's id.
pub fn invited(name: Str, role: Role = :tester) -> (TestClient, Text) {
  (admin, since) = (signed_in("admin"), checkpoint())
  admin.send(Server.people.invite(name, "{name}@example.com", role))
  anonymous().send(Server.reset.set_password(mailed_code(name, since), "a-password"))
  (signed_in(name), id_of(admin, name))
}

pub fn id_of(staff: TestClient, name: Str) -> Text {
  everyone = staff.send(Server.people.list())
  copy (everyone.first_where(it => it.email == "{name}@example.com") else panic("not listed")).id
}

test "an admin invites someone, promotes them, and disables them" with scenarios, test_tabs {
  play(() => {
    (office, since) = (signed_in("admin").open_tab("/people"), checkpoint())
    office.click("Invite someone")
    office.type("Their name", "ann")
    office.type("Their email", "ann@example.com")
    office.click("Invite")
    expect office.texts(css("td:nth-child(3)")) == ["Active", "Invited"]
    anonymous().send(Server.reset.set_password(mailed_code("ann", since), "a-password"))

    ann = signed_in("ann")
    expect ann.send(Server.people.list()) fails e and e.kind is :forbidden
    for target in ["Change ann@example.com", "Make coordinator", "Promote"] { office.click(target) }
    expect ann.send(Server.people.list()).size == 2
    for target in ["Change ann@example.com", "Disable", "Disable them"] { office.click(target) }
    expect ann.send(Server.people.list()) fails e and e.kind is :signed_out
    expect office.texts(css("td:nth-child(2)")) == ["Admin", "Coordinator"]
    expect office.texts(css("td:nth-child(3)")) == ["Active", "Disabled"]
  })
}

test "someone who could read the reports never becomes a tester" with scenarios {
  play(() => {
    (office, (ann, ann_id)) = (signed_in("admin"), invited("ann", each(:coordinator, :admin)))
    expect office.send(Server.people.set_role(ann_id, :tester)) fails e
      and e.message.contains("can't become a tester")
    expect office.send(Server.people.invite("ann", "ann@example.com", :tester)) fails _
    _ = office.send(Server.people.set_role(ann_id, :coordinator))
    expect ann.send(Server.account.me()).role is :coordinator
  })
}

test "making a tester a tester changes nothing" with scenarios {
  play(() => {
    (office, (amina, id)) = (office_with(["Baraka"]), invited("amina"))
    given = assign(amina)
    expect office.post_call(Server.people.set_role(id, :tester)).status() == 200
    expect amina.send(Server.assignments.current()) == given
  })
}

test "disabling or promoting a tester frees their kiosk" with scenarios {
  play(() => {
    (office, (amina, id)) = (office_with(["Baraka"]), invited("amina"))
    _ = assign(amina)
    _ = office.send(
      each(Server.people.set_disabled(id, true), Server.people.set_role(id, :coordinator))
    )
    expect assign(tester("brian")).kiosk == "Baraka"
  })
}

test "a request that's on its way as its tester is disabled or promoted takes no kiosk"
    with scenarios {
  play(() => {
    (office, (amina, id)) = (office_with(["Baraka"]), invited("amina"))
    (change, refusal) = each(
      (Server.people.set_disabled(id, true), 401),
      (Server.people.set_role(id, :coordinator), 403),
    )
    statuses = tasks.map_index(2, i => {
      if i == 0 {
        return amina.with_slow_body(2s).post_call(Server.assignments.request()).status()
      }

      wait(500ms)
      office.post_call(change).status()
    })

    expect office.send(Server.visits.open()).is_empty()
    expect statuses == [refusal, 200]
  })
}

test "an invitation that gave the wrong role can be sent again, until it's accepted"
    with scenarios {
  play(() => {
    signed_in("admin").send(Server.people.invite("ann", "ann@example.com", :coordinator))
    wait(1m)
    expect tester("ann").send(Server.account.me()).role is :tester
  })
}

test "a coordinator can't give a role, or change their equals or an admin" with scenarios {
  play(() => {
    ((ann, _), _) = (invited("ann", :coordinator), invited("bo", :coordinator))
    inviting = Server.people.invite("cy", "cy@example.com", :coordinator)
    expect ann.send(inviting) fails e and e.kind is :forbidden
    for person in ann.send(Server.people.list()) {
      expect ann.send(Server.people.set_disabled(person.id, true)) fails e and e.kind is :forbidden
    }
  })
}

test "an admin can disable another, even the first, but not themselves" with scenarios {
  play(() => {
    ((ann, ann_id), first) = (invited("ann", :admin), signed_in("admin"))
    _ = ann.send(Server.people.set_disabled(id_of(ann, "admin"), true))
    expect first.send(Server.people.list()) fails e and e.kind is :signed_out
    expect ann.send(Server.people.set_disabled(ann_id, true)) fails e and e.kind is :forbidden
  })
}

test "a tester who is limited to a county is only sent there" with scenarios, test_tabs {
  play(() => {
    (office, amina) = (office_with(["Baraka"]), tester("amina"))
    _ = add_kiosk(office, "Pwani", :mombasa)
    tab = office.open_tab("/people")
    expect tab.is_visible("Anywhere")
    tab.click("Change amina@example.com")
    tab.click("Choose counties")
    tab.type("Their counties", "momb")
    tab.click("Mombasa")
    tab.click("Save")
    expect tab.is_visible("Mombasa") and not tab.is_visible("Anywhere")
    expect visit_next(amina) == "Pwani" and is_turned_away(amina)
  })
}
