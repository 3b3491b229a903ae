// The screen for one vacancy.
import test_tabs { css }
import server/scenarios { wait }
import ../share/crew { Profile }
import ../share/history { Job }
import ./crews
import ./helpers { Property, new_property }
import ./main { play }
import ./plans
import ./screen_helpers { figures, open_form, open_with_reason, rows }
import ./vacancies { Details }

with scenarios, test_tabs

test "the shares, the rent and the strip add up to the whole vacancy" {
  play(() => {
    property = new_property()
    id = property.move_out("Maple 1", ago: 5h)
    property.pass(id, :office, :painters)
    wait(12h)
    property.pass(id, :painters, :cleaners)
    wait(3h)

    tab = property.olive.open_tab("/apartments/{id}")
    expect tab.texts(css(".stats dd"))[..4] == ["20h", "$60", "at $2,160 a month", "Cleaners"]
    expect rows(tab, ".shares") == [
      "Painters Paint | 10h | 12h | 12h | $36 | 2h over",
      "Cleaners Clean | 4h | 3h | 3h | $9 | 1h left",
      "Office Between crews, and waiting for a tenant | 5h | $15",
    ]
    expect tab.texts(css(".stretch")) == ["Office", "Painters", "Cleaners"]
    expect tab.attribute(css(".stretch.color-pink"), "style")
      == "inset-inline-start: 25%; width: 60%;"
    expect tab.texts(css(".history p")) == [
      "Cleaners accepted the keys",
      "Painters offered the keys to Cleaners",
      "Painters accepted the keys",
      "Office offered the keys to Painters",
      "The tenant moved out",
    ]

    wait(1m)
    expect tab.texts(css(".stats dd"))[0] == "20h 1m" and tab.is_visible("59m left")
  })
}

fn jobs_for_new_crews(property: Property, count: Int) -> List<Job> {
  List.filled_by(count, i => {
    profile = Profile { name: "Crew {i + 1}", color: :lime, work: "Mend", allowance: 4 }
    Job { crew_id: property.manager.send(Server.crews.add(profile)), work: "Mend", allowance: 4 }
  })
}

fn open_five_hours_ago(property: Property, jobs: List<Job>) -> Text {
  details = Details { unit: "Maple 1", rent: 2_160 }
  property.olive.send(Server.vacancies.open(details, Clock.now() - 5h, jobs))
}

test "with 40 jobs, the shares table still has the office's row" {
  play(() => {
    property = new_property()
    id = open_five_hours_ago(property, jobs_for_new_crews(property, 40))
    shown = rows(property.olive.open_tab("/apartments/{id}"), ".shares")
    expect shown.size == 41
    expect shown[40] == "Office Between crews, and waiting for a tenant | 5h | $15"
  })
}

// The counts are at and beyond the usual sizes of a page.
test "the shares on the screen add up however many jobs there are, even as one is added" {
  set_time_limit(3m)
  count = each(0, 9, 24, 49, 99, 260)
  play(() => {
    property = new_property()
    jobs = jobs_for_new_crews(property, count + 1)
    id = open_five_hours_ago(property, jobs[..count])
    tab = property.olive.open_tab("/apartments/{id}")
    for added in 0..2 {
      if added > 0 { property.olive.send(Server.plans.add_job(id, jobs[count])) }
      wait(2s)
      crews_first = List.filled_by(count + added, i => "Crew {i + 1}")
      expect tab.texts(css(".shares .holder")) == crews_first + ["Office"]
      expect tab.texts(css(".shares tbody tr > :nth-child(3)")).filter(it => it != "0m") == ["5h"]
      expect tab.texts(css(".shares tbody tr > :nth-child(5)")).filter(it => it != "$0") == ["$15"]
      expect figures(tab) == ["5h", "$15"]
    }
  })
}

test "a crew's page has the hours, and is never sent the money" {
  play(() => {
    property = new_property()
    tab = property.pat.open_tab(
      "/apartments/{property.move_out("Maple 1", ago: 26h, rent: 987_654)}"
    )
    expect tab.texts(css(".stats dd"))[..3] == ["26h", "1d 2h", "Office"]
    expect not tab.screen().contains("$") and not tab.received_text().contains("987654")
  })
}

test "the office corrects a rent, changes the plan and records the move-in" {
  play(() => {
    property = new_property()
    tab = property.olive.open_tab("/apartments/{property.move_out("Maple 1", ago: 24h)}")
    tab.click("More")
    expect not tab.is_visible("Strike out as a mistake")
    tab.click("Correct the name or rent")
    tab.type("Monthly rent, in dollars", "3000")
    tab.click("Save")
    expect tab.texts(css(".stats dd"))[2] == "$100"

    tab.click("Change the job for Painters")
    expect not tab.is_visible("Change the allowance")
    tab.click("Drop this job")
    open_form(tab, "Add a job")
    tab.type("Allowance, in working hours", "3")
    tab.click("Add job")
    expect rows(tab, ".shares")[1] == "Painters Paint | 3h | 0m | 0m | $0 | Not started"

    tab.click("Record the move-in")
    tab.type("Moved in", "2027-03-01T04:00")
    tab.click("Stop the clock")
    expect tab.texts(css(".stats dd")) == ["18h", "$75", "at $3,000 a month"]
  })
}

test "the manager raises an allowance, recalls the keys, and strikes out a vacancy and undoes that" {
  play(() => {
    property = new_property()
    id = property.move_out("Maple 1")
    property.pass(id, :office, :painters)
    wait(12h)
    tab = property.manager.open_tab("/apartments/{id}")
    tab.click("Change the job for Painters")
    tab.click("Change the allowance")
    tab.type("Allowance, in working hours", "16")
    tab.type("Reason", "Smoke stains")
    wait(1m)  // The form stays open while the table under it ticks.
    tab.click("Save")
    expect rows(tab, ".shares")[0] == "Painters Paint | 16h | 12h 1m | 12h 1m | $36 | 3h 59m left"

    for (item, button) in [
      ("Recall the keys", "Recall"),
      ("Strike out as a mistake", "Strike out"),
      ("Put back on the clock", "Restart the clock"),
    ] {
      open_with_reason(tab, item)
      tab.click(button)
    }

    expect tab.texts(css(".history p"))[..4] == [
      "The manager put this vacancy back",
      "The manager struck out this vacancy",
      "The manager recalled the keys",
      "The allowance for Painters went from 10h to 16h",
    ]
  })
}
