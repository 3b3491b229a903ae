import test_tabs { css }
import server/scenarios
import ./account { signed_in }
import ./main { play }
import ./people { invited }

const painters = Profile { name: "Painters", color: :pink, work: "Paint", allowance: 24 }

test "the manager adds a crew, changes its allowance and retires it" with scenarios, test_tabs {
  play(() => {
    tab = signed_in("manager").open_tab("/settings")
    tab.click("Add a crew")
    tab.type("Name", "Painters")
    tab.type("Usual job", "Two coats")
    tab.type("Usual allowance, in working hours", "0")
    tab.click("Add crew")
    expect tab.is_visible("Enter a whole number of hours, from 1 to 9,999.")
    tab.type("Usual allowance, in working hours", "24")
    tab.click("Add crew")
    expect tab.texts(css(".crews small")) == ["Two coats · 24h allowed"]

    tab.click("Edit Painters")
    tab.type("Usual allowance, in working hours", "30")
    tab.click("Retired, and gets no new jobs")
    tab.click("Save crew")
    expect tab.texts(css(".crews small")) == ["Two coats · 30h allowed"]
    expect tab.is_visible("Retired")
  })
}

test "two crews can't share a name, and only the manager sets them up" with scenarios {
  play(() => {
    (manager, (office, _)) = (signed_in("manager"), invited("olive", :office))
    id = manager.send(Server.crews.add(painters))
    expect manager.send(Server.crews.add(Profile { ..painters, name: " PAINTERS" })) fails e
      and e.message == "Another crew has that name."

    renamed = Profile { ..painters, name: "Decorators" }
    expect office.send(Server.crews.add(renamed)) fails e and e.kind is :forbidden
    expect office.send(Server.crews.update(id, Edit.of(painters, renamed))) fails e
      and e.message == "Only the manager can do that."
  })
}
