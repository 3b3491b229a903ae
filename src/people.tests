import test_tabs { css, open_tab, wait }
import server/scenarios { TestClient, anonymous, checkpoint }
import ../share/crew { Holder, Profile }
import ./account { mailed_code, signed_in }
import ./crews
import ./main { play }
import ./people
import ./reset
import ./roles { Role }

// Returns someone whom the manager has invited, and their account's id.
pub fn invited(name: Str, role: Role = :crew, crew_id: Text? = none) -> (TestClient, Text) {
  (manager, since) = (signed_in("manager"), checkpoint())
  manager.send(Server.people.invite(name, "{name}@example.com", role, crew_id))
  anonymous().send(Server.reset.set_password(mailed_code(name, since), "a-password"))
  (signed_in(name), id_of(manager, name))
}

fn id_of(staff: TestClient, name: Str) -> Text {
  everyone = staff.send(Server.people.list())
  copy (everyone.first_where(it => it.email == "{name}@example.com") else panic("not listed")).id
}

test "the manager invites someone to the office, demotes them, and disables them"
    with scenarios, test_tabs {
  play(() => {
    (tab, since) = (signed_in("manager").open_tab("/account"), checkpoint())
    tab.click("People")
    tab.click("Invite someone")
    tab.type("Their name", "ann")
    tab.type("Their email", "ann@example.com")
    tab.type("Their role", "Office")
    tab.click("Send invitation")
    anonymous().send(Server.reset.set_password(mailed_code("ann", since), "a-password"))

    ann = signed_in("ann")
    expect ann.send(Server.people.list()).size == 2
    wait(5s)
    tab.click("Change ann")
    tab.click(test_tabs.role(:menuitemradio, "Crew member"))
    tab.click("Change role")
    expect ann.send(Server.people.list()) fails e and e.kind is :forbidden
    tab.click("Change ann")
    tab.click("Disable account")
    expect ann.send(Server.people.list()) fails e and e.kind is :signed_out
  })
}

test "the office can't give a role, or change its equals or the manager" with scenarios {
  play(() => {
    ((ann, _), _) = (invited("ann", :office), invited("bo", :office))
    inviting = Server.people.invite("cy", "cy@example.com", :office, none)
    expect ann.send(inviting) fails e and e.kind is :forbidden
    for person in ann.send(Server.people.list()) {
      expect ann.send(Server.people.set_disabled(person.id, true)) fails e and e.kind is :forbidden
    }
  })
}

test "a manager can disable another, even the first, but not themselves" with scenarios {
  play(() => {
    ((ann, ann_id), first) = (invited("ann", :manager), signed_in("manager"))
    ann.send(Server.people.set_disabled(id_of(ann, "manager"), true))
    expect first.send(Server.people.list()) fails e and e.kind is :signed_out
    expect ann.send(Server.people.set_disabled(ann_id, true)) fails e and e.kind is :forbidden
  })
}

test "the office puts someone on a crew, and takes them off it" with scenarios, test_tabs {
  play(() => {
    profile = Profile { name: "Painters", color: :pink, work: "Paint", allowance: 24 }
    painters = signed_in("manager").send(Server.crews.add(profile))
    ((olive, _), (pat, pat_id)) = (invited("olive", :office), invited("pat"))
    expect pat.send(Server.account.me()).side is none

    tab = olive.open_tab("/people")
    tab.click("Change pat")
    tab.click("Painters")
    expect tab.texts(css("td .holder")) == ["Painters"]
    expect pat.send(Server.account.me()).side == Holder.crew(painters)

    expect olive.send(Server.people.set_crew(pat_id, "plumbers")) fails e and e.kind is :not_found
    olive.send(Server.people.set_crew(pat_id, none))
    expect pat.send(Server.account.me()).side is none
  })
}
