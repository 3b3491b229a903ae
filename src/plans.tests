import test_tabs { css }
import server/scenarios { wait }
import ./helpers { Property, new_property }
import ./keys
import ./main { play }

with scenarios

test "the office drops a job and adds it again, until its crew has been offered the keys" {
  play(() => {
    property = new_property()
    (olive, id) = (copy property.olive, property.move_out("Maple 1"))
    dropping = Server.plans.drop_job(id, property.painters)
    adding =
      Server.plans.add_job(id, Job { crew_id: property.painters, work: "Touch up", allowance: 2 })
    expect olive.send(adding) fails e and e.message.contains("already has a job")
    expect property.pat.send(dropping) fails e and e.kind is :forbidden
    olive.send(dropping)
    expect property.pat.send(adding) fails e and e.kind is :forbidden
    olive.send(adding)
    expect property.ledger(id).jobs.map(job => job.allowance) == [4, 2]

    property.offer(id, :office, :painters)
    expect olive.send(dropping) fails e and e.message.contains("has to stay")
    property.pat.send(Server.keys.accept(property.keys(id)))
    property.pass(id, :painters, :office)
    expect olive.send(dropping) fails e and e.message.contains("has to stay")
  })
}

test "a job stays once its crew was offered the keys, however that offer ended" with test_tabs {
  play(() => {
    property = new_property()
    (manager, id) = (copy property.manager, property.move_out("Maple 1"))
    property.pass(id, :office, :painters)
    tab = property.olive.open_tab("/apartments/{id}")
    expect tab.is_visible("Change the job for Cleaners")

    property.offer(id, :painters, :cleaners)
    match each(0..4) {
      0 => property.cleo.send(Server.keys.send_back(property.keys(id), "Wet paint"))
      1 => property.pat.send(Server.keys.withdraw(property.keys(id)))
      2 => manager.send(Server.keys.recall(property.keys(id), "A leak"))
      else => {
        property.move_in(id, Clock.now(), by: manager)
        property.put_back(id, :move_in)
      }
    }

    expect property.olive.send(Server.plans.drop_job(id, property.cleaners)) fails e
      and e.message.contains("has to stay")
    tab.reload()
    expect not tab.is_visible("Change the job for Cleaners")
  })
}

test "only the manager changes an allowance, and only the one that she saw" {
  play(() => {
    property = new_property()
    id = property.move_out("Maple 1")
    seen = Seen.of(property.usual_jobs()[0])
    for other in [copy property.pat, copy property.olive] {
      expect other.send(Server.plans.set_allowance(id, seen, 99, "Smoke")) fails e
        and e.kind is :forbidden
    }

    property.manager.send(Server.plans.set_allowance(id, seen, 16, "Smoke"))
    expect property.manager.send(Server.plans.set_allowance(id, seen, 12, "Smoke")) fails e
      and e.code == "changed_elsewhere"
    expect property.ledger(id).jobs.map(job => job.allowance) == [16, 4]
  })
}

test "a crew doesn't accept keys on an allowance that it hasn't seen" {
  play(() => {
    property = new_property()
    id = property.move_out("Maple 1")
    property.offer(id, :office, :painters)
    for_ten_hours = property.keys(id)
    property.manager.send(
      Server.plans.set_allowance(id, Seen.of(property.usual_jobs()[0]), 5, "One wall")
    )
    expect property.pat.send(Server.keys.accept(for_ten_hours)) fails e
      and e.code == "changed_elsewhere"
  })
}

// ## A job whose allowance the manager has changed

fn set_painters_allowance(property: Property, id: Str, hours: Int) {
  job = property.ledger(id).job_of(property.holder(:painters)) else panic("they have a job")
  property.manager.send(Server.plans.set_allowance(id, Seen.of(job), hours, "One wall"))
}

test "the office can't undo the manager's cut, even from an earlier screen" with test_tabs {
  play(() => {
    property = new_property()
    id = property.move_out("Maple 1")
    tab = property.olive.open_tab("/apartments/{id}")
    tab.click("Change the job for Painters")
    tab.set_network(:late_request(2s))
    tab.click("Drop this job")
    set_painters_allowance(property, id, 4)
    wait(5s)
    expect property.ledger(id).jobs.map(job => job.allowance) == [4, 4]
    expect tab.is_visible("The manager has changed that job's allowance, so only she can drop it.")
    expect not tab.is_visible("Change the job for Painters")
    expect tab.is_visible("Change the job for Cleaners")
    tab.close()

    property.pass(id, :office, :painters)
    wait(8h)
    property.pass(id, :painters, :cleaners)
    expect property.manager.open_tab("/wall").texts(css(".ranking li"))[0]
      == "1 Painters 200% of allowance 8h of 4h 0 of 1 on time"
  })
}

test "a job stays the manager's when she changes it back, until she drops it" with test_tabs {
  play(() => {
    property = new_property()
    (olive, id) = (copy property.olive, property.move_out("Maple 1"))
    set_painters_allowance(property, id, 4)
    set_painters_allowance(property, id, 10)
    dropping = Server.plans.drop_job(id, property.painters)
    expect olive.send(dropping) fails e and e.kind is :forbidden
    olive.send(Server.plans.drop_job(id, property.cleaners))

    tab = property.manager.open_tab("/apartments/{id}")
    tab.click("Change the job for Painters")
    tab.click("Drop this job")
    olive.send(Server.plans.add_job(id, Job {
      crew_id: property.painters,
      work: "Paint",
      allowance: 6,
    }))

    expect olive.open_tab("/apartments/{id}").is_visible("Change the job for Painters")
    olive.send(dropping)
    expect property.ledger(id).jobs.is_empty()
  })
}

test "once its crew has been offered the keys, the manager's job stays too" {
  play(() => {
    property = new_property()
    id = property.move_out("Maple 1")
    set_painters_allowance(property, id, 4)
    property.offer(id, :office, :painters)
    for person in [copy property.olive, copy property.manager] {
      expect person.send(Server.plans.drop_job(id, property.painters)) fails e
        and e.message.contains("has to stay")
    }
  })
}
