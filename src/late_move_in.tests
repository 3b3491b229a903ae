import server/scenarios { wait }
import ./helpers { Property, new_property }
import ./main { play }

with scenarios

// The office had the keys for an hour, and the painters have had them for the 30 since.
fn painted_for_30_hours(property: Property) -> Text {
  id = property.move_out("Maple 1", ago: 1h)
  property.pass(id, :office, :painters)
  wait(30h)
  id
}

test "the office's move-in can't take away time that the manager has reassigned" {
  play(() => {
    property = new_property()
    id = painted_for_30_hours(property)
    property.reassign(id, Clock.now() - 10h, Clock.now(), :cleaners)
    for ago in [30h, 10h, 1m] {
      expect property.move_in(id, Clock.now() - ago) fails e
        and e.kind is :forbidden
        and e.message.contains("has been ruled on")
    }

    property.move_in(id, Clock.now())
    expect property.shares(id) == [60, 1_200, 600]
  })
}

test "nor time that she ruled should stay where it was" {
  play(() => {
    property = new_property()
    id = painted_for_30_hours(property)
    property.contest(id, Clock.now() - 2h, Clock.now(), :office)
    property.rule(id, 0, Clock.now() - 2h, Clock.now(), :painters)
    expect property.move_in(id, Clock.now() - 1m) fails e
      and e.message.contains("has been ruled on")
    property.move_in(id, Clock.now())
    expect property.shares(id) == [60, 1_800, 0]
  })
}

test "the office's move-in takes at most an hour from the crew that has the keys" {
  play(() => {
    property = new_property()
    id = painted_for_30_hours(property)
    for ago in [30h, 29h + 59m, 61m] {
      expect property.move_in(id, Clock.now() - ago) fails e
        and e.kind is :forbidden
        and e.message.contains("over an hour")
    }

    property.move_in(id, Clock.now() - 60m)
    expect property.shares(id) == [60, 1_740, 0]
  })
}

test "the office can take off any amount of its own time" {
  play(() => {
    property = new_property()
    id = painted_for_30_hours(property)
    property.pass(id, :painters, :office)
    wait(48h)
    property.move_in(id, Clock.now() - 48h)
    expect property.shares(id) == [60, 1_800, 0]
  })
}

test "the manager may take away what she likes, and reopening brings it all back" {
  play(() => {
    property = new_property()
    id = painted_for_30_hours(property)
    property.reassign(id, Clock.now() - 10h, Clock.now(), :cleaners)
    property.move_in(id, Clock.now() - 30h, by: property.manager)
    expect property.shares(id) == [60, 0, 0]
    property.put_back(id, :move_in)
    expect property.shares(id) == [60, 1_200, 600]
  })
}
