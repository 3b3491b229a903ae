import server/scenarios
import ./helpers { new_property }
import ./keys
import ./main { play }

with scenarios

test "the office drops a job and adds it again, until its crew has been offered the keys" {
  play(() => {
    property = new_property()
    (olive, id) = (copy property.olive, property.move_out("Maple 1"))
    dropping = Server.plans.drop_job(id, property.painters)
    adding =
      Server.plans.add_job(id, Job { crew_id: property.painters, work: "Touch up", allowance: 2 })
    expect olive.send(adding) fails e and e.message.contains("already has a job")
    expect property.pat.send(dropping) fails e and e.kind is :forbidden
    olive.send(dropping)
    expect property.pat.send(adding) fails e and e.kind is :forbidden
    olive.send(adding)
    expect property.ledger(id).jobs.map(job => job.allowance) == [4, 2]

    property.offer(id, :office, :painters)
    expect olive.send(dropping) fails e and e.message.contains("has to stay")
    property.pat.send(Server.keys.accept(property.keys(id)))
    property.pass(id, :painters, :office)
    expect olive.send(dropping) fails e and e.message.contains("has to stay")
  })
}

test "only the manager changes an allowance, and only the one that she saw" {
  play(() => {
    property = new_property()
    id = property.move_out("Maple 1")
    seen = Seen.of(property.usual_jobs()[0])
    for other in [copy property.pat, copy property.olive] {
      expect other.send(Server.plans.set_allowance(id, seen, 99, "Smoke")) fails e
        and e.kind is :forbidden
    }

    property.manager.send(Server.plans.set_allowance(id, seen, 16, "Smoke"))
    expect property.manager.send(Server.plans.set_allowance(id, seen, 12, "Smoke")) fails e
      and e.code == "changed_elsewhere"
    expect property.ledger(id).jobs.map(job => job.allowance) == [16, 4]
  })
}

test "a crew doesn't accept keys on an allowance that it hasn't seen" {
  play(() => {
    property = new_property()
    id = property.move_out("Maple 1")
    property.offer(id, :office, :painters)
    for_ten_hours = property.keys(id)
    property.manager.send(
      Server.plans.set_allowance(id, Seen.of(property.usual_jobs()[0]), 5, "One wall")
    )
    expect property.pat.send(Server.keys.accept(for_ten_hours)) fails e
      and e.code == "changed_elsewhere"
  })
}
