// Recording a move-in, and how far back the office may date one.
import server/scenarios { wait }
import ./helpers { Property, new_property, wait_until, working_property }
import ./keys
import ./main { play }
import ./vacancies

with scenarios

test "a move-in stops every clock and ends an offer, until the manager puts it back" {
  play(() => {
    property = new_property()
    id = property.move_out("Maple 1", ago: 1h)
    property.pass(id, :office, :painters)
    property.offer(id, :painters, :cleaners)
    offered = property.keys(id)
    wait(3h)
    property.olive.send(Server.vacancies.move_in(offered, Clock.now() - 1h))
    expect property.shares(id) == [60, 120, 0]
    expect property.cleo.send(Server.keys.accept(offered)) fails e
      and e.message == "The new tenant has already moved in."

    putting_back = Server.vacancies.put_back(property.keys(id), :move_in, "Wrong apartment")
    expect property.olive.send(putting_back) fails e and e.kind is :forbidden
    property.manager.send(putting_back)
    expect property.shares(id) == [60, 180, 0]
  })
}

// ## A move-in that's recorded late

test "only the manager dates a move-in before a handoff, and nobody before the move-out" {
  play(() => {
    property = new_property()
    id = property.move_out("Maple 1", ago: 5h)
    property.pass(id, :office, :painters)
    expect property.move_in(id, Clock.now() - 6h, by: property.manager) fails e
      and e.message == "The move-in has to be between the move-out and now."

    backdated = Server.vacancies.move_in(property.keys(id), Clock.now() - 2h)
    expect property.olive.send(backdated) fails e and e.message.contains("only the manager")
    property.manager.send(backdated)
    expect property.shares(id) == [180, 0, 0]
  })
}

// The office had the keys for an hour, and the painters have had them for the 30 since.
fn painted_for_30_hours(property: Property) -> Text {
  id = property.move_out("Maple 1", ago: 1h)
  property.pass(id, :office, :painters)
  wait(30h)
  id
}

test "the office's move-in can't take away time that the manager has reassigned" {
  play(() => {
    property = new_property()
    id = painted_for_30_hours(property)
    property.reassign(id, Clock.now() - 10h, Clock.now(), :cleaners)
    for ago in [30h, 10h, 1m] {
      expect property.move_in(id, Clock.now() - ago) fails e
        and e.kind is :forbidden
        and e.message.contains("has been ruled on")
    }

    property.move_in(id, Clock.now())
    expect property.shares(id) == [60, 1_200, 600]
  })
}

test "nor time that she ruled should stay where it was" {
  play(() => {
    property = new_property()
    id = painted_for_30_hours(property)
    property.contest(id, Clock.now() - 2h, Clock.now(), :office)
    property.rule(id, 0, Clock.now() - 2h, Clock.now(), :painters)
    expect property.move_in(id, Clock.now() - 1m) fails e
      and e.message.contains("has been ruled on")
    property.move_in(id, Clock.now())
    expect property.shares(id) == [60, 1_800, 0]
  })
}

test "the office's move-in takes at most an hour from the crew that has the keys" {
  play(() => {
    property = new_property()
    id = painted_for_30_hours(property)
    for ago in [30h, 29h + 59m, 61m] {
      expect property.move_in(id, Clock.now() - ago) fails e
        and e.kind is :forbidden
        and e.message.contains("over an hour")
    }

    property.move_in(id, Clock.now() - 60m)
    expect property.shares(id) == [60, 1_740, 0]
  })
}

test "the office's hour for a late move-in is on the clock, even when none of it counts" {
  play(() => {
    property = working_property()
    wait_until(6, "10:00")
    id = property.move_out("Maple 1")
    property.pass(id, :office, :cleaners)
    wait(3h)
    expect property.move_in(id, Clock.now() - 61m) fails e and e.message.contains("over an hour")
    property.move_in(id, Clock.now() - 1h)
    expect property.shares(id) == [0, 0, 120]
  })
}

test "the office can take off any amount of its own time" {
  play(() => {
    property = new_property()
    id = painted_for_30_hours(property)
    property.pass(id, :painters, :office)
    wait(48h)
    property.move_in(id, Clock.now() - 48h)
    expect property.shares(id) == [60, 1_800, 0]
  })
}

test "the manager may take away what she likes, and undoing the move-in brings it all back" {
  play(() => {
    property = new_property()
    id = painted_for_30_hours(property)
    property.reassign(id, Clock.now() - 10h, Clock.now(), :cleaners)
    property.move_in(id, Clock.now() - 30h, by: property.manager)
    expect property.shares(id) == [60, 0, 0]
    property.put_back(id, :move_in)
    expect property.shares(id) == [60, 1_200, 600]
  })
}
