// An apartment's screen follows other people's changes, which mustn't disturb a form that's open.
import test_tabs
import server/scenarios { wait }
import ../share/crew { Profile }
import ../share/history { Job }
import ./crews
import ./helpers { Property, new_property }
import ./main { play }
import ./plans
import ./vacancies { Details }

with scenarios, test_tabs

// `clicks` open it. Its first field is typed in, and the others are left as they were suggested.
data Form { is_managers: Bool, clicks: List<Text>, fields: List<Text> }

const forms: List<Form> = [
  Form { is_managers: false, clicks: ["Contest time"], fields: ["Reason", "From", "Until"] },
  Form { is_managers: false, clicks: ["Pass on Maple 1"], fields: ["Note, if any"] },
  Form { is_managers: true, clicks: ["Reassign time"], fields: ["Reason", "From", "Until"] },
  Form { is_managers: true, clicks: ["More", "Recall the keys"], fields: ["Reason"] },
  Form { is_managers: true, clicks: ["More", "Correct the name or rent"], fields: ["Apartment"] },
  Form {
    is_managers: true,
    clicks: ["More", "Correct the move-out time"],
    fields: ["Reason", "Moved out"],
  },
  Form {
    is_managers: true,
    clicks: ["More", "Add a job"],
    fields: ["Job", "Crew", "Allowance, in working hours"],
  },
  Form {
    is_managers: true,
    clicks: ["Change the job for Painters", "Change the allowance"],
    fields: ["Reason", "Allowance, in working hours"],
  },
]

fn job_for_new_crew(property: Property, name: Str, hours: Int) -> Job {
  profile = Profile { name, color: :lime, work: "Mend", allowance: hours }
  Job { crew_id: property.manager.send(Server.crews.add(profile)), work: "Mend", allowance: hours }
}

test "a form keeps what's in it while others add to each list on the screen, or take from it" {
  set_time_limit(3m)
  form = copy forms[each(0..forms.size)]
  play(() => {
    property = new_property()
    roofing = job_for_new_crew(property, "Roofers", 7)
    _ = job_for_new_crew(property, "Plumbers", 8)
    tiling = job_for_new_crew(property, "Tilers", 9)
    jobs = [copy roofing] + property.usual_jobs()
    details = Details { unit: "Maple 1", rent: 900 }
    id = property.olive.send(Server.vacancies.open(details, Clock.now(), jobs))
    property.pass(id, :office, :painters)
    wait(9h)
    property.pass(id, :painters, :cleaners)
    wait(1h)
    property.pass(id, :cleaners, :painters)
    wait(1h)

    person = copy if form.is_managers { property.manager } else { property.pat }
    tab = person.open_tab("/apartments/{id}")
    for target in form.clicks { tab.click(target) }
    tab.type(form.fields[0], "Half a thought")
    before = form.fields.map(label => tab.value(label))

    property.contest(id, Clock.now() - 9h, Clock.now() - 8h, :office)
    property.rule(id, 0, Clock.now() - 9h, Clock.now() - 8h, :office)
    property.olive.send(Server.plans.drop_job(id, roofing.crew_id))
    property.olive.send(Server.plans.add_job(id, tiling))
    _ = job_for_new_crew(property, "Glaziers", 6)
    wait(1m)
    expect form.fields.map(label => tab.value(label)) == before
  })
}
