import server/scenarios { TestClient, wait }
import ./helpers { Property, new_property }
import ./main { play }
import ./vacancies

with scenarios

// The office had the keys for an hour, and the painters have had them for the 30 since.
fn being_painted(property: Property) -> Text {
  id = property.move_out("Maple 1", ago: 1h)
  property.pass(id, :office, :painters)
  wait(30h)
  id
}

fn move_in(property: Property, person: TestClient, id: Str, ago: Duration) {
  person.send(Server.vacancies.move_in(property.keys(id), Clock.now() - ago))
}

test "the office's move-in can't take away time that the manager has reassigned" {
  play(() => {
    property = new_property()
    id = being_painted(property)
    property.reassign(id, Clock.now() - 10h, Clock.now(), :cleaners)
    for ago in [30h, 10h, 1m] {
      expect move_in(property, property.olive, id, ago) fails e
        and e.kind is :forbidden
        and e.message.contains("has been ruled on")
    }

    move_in(property, property.olive, id, 0s)
    expect property.shares(id) == [60, 1_200, 600]
  })
}

test "nor time that she ruled should stay where it was" {
  play(() => {
    property = new_property()
    id = being_painted(property)
    property.contest(id, Clock.now() - 2h, Clock.now(), :office)
    property.rule(id, 0, Clock.now() - 2h, Clock.now(), :painters)
    expect move_in(property, property.olive, id, 1m) fails e
      and e.message.contains("has been ruled on")
    move_in(property, property.olive, id, 0s)
    expect property.shares(id) == [60, 1_800, 0]
  })
}

test "the office's move-in takes at most an hour from the crew that has the keys" {
  play(() => {
    property = new_property()
    id = being_painted(property)
    for ago in [30h, 29h + 59m, 61m] {
      expect move_in(property, property.olive, id, ago) fails e
        and e.kind is :forbidden
        and e.message.contains("over an hour")
    }

    move_in(property, property.olive, id, 60m)
    expect property.shares(id) == [60, 1_740, 0]
  })
}

test "the office can take off any amount of its own time" {
  play(() => {
    property = new_property()
    id = being_painted(property)
    property.pass(id, :painters, :office)
    wait(48h)
    move_in(property, property.olive, id, 48h)
    expect property.shares(id) == [60, 1_800, 0]
  })
}

test "the manager may take away what she likes, and reopening brings it all back" {
  play(() => {
    property = new_property()
    id = being_painted(property)
    property.reassign(id, Clock.now() - 10h, Clock.now(), :cleaners)
    move_in(property, property.manager, id, 30h)
    expect property.shares(id) == [60, 0, 0]
    property.manager.send(Server.vacancies.put_back(property.keys(id), :move_in, "Wrong apartment"))
    expect property.shares(id) == [60, 1_200, 600]
  })
}
