import server/scenarios { TestClient, wait }
import ./contests { Statement }
import ./helpers { Property, Side, new_property }
import ./main { play }
import ./vacancies

with scenarios

// The office had the keys for an hour, and the painters have had them for the 30 since.
fn being_painted(property: Property) -> Text {
  id = property.move_out("Maple 1", ago: 1h)
  property.pass(id, :office, :painters)
  wait(30h)
  id
}

fn hours_ago(property: Property, from: Int, to: Int, side: Side) -> Statement {
  Statement {
    from: Clock.now() - 1h * from,
    to: Clock.now() - 1h * to,
    whose: property.holder(side),
    reason: "They were in the way",
  }
}

fn move_in(property: Property, person: TestClient, id: Str, ago: Duration) {
  person.send(Server.vacancies.move_in(property.keys(id), Clock.now() - ago))
}

test "the office's move-in can't take away time that the manager has reassigned" {
  play(() => {
    property = new_property()
    id = being_painted(property)
    property.manager.send(Server.contests.reassign(id, hours_ago(property, 10, 0, :cleaners)))
    for ago in [30h, 10h, 1m] {
      expect move_in(property, property.olive, id, ago) fails e
        and e.kind is :forbidden
        and e.message.contains("has been ruled on")
    }

    move_in(property, property.olive, id, 0s)
    expect property.shares(id) == [60, 1_200, 600]
  })
}

test "nor time that she ruled should stay where it was" {
  play(() => {
    property = new_property()
    id = being_painted(property)
    property.pat.send(Server.contests.raise(id, hours_ago(property, 2, 0, :office)))
    property.manager.send(Server.contests.rule(id, 0, hours_ago(property, 2, 0, :painters)))
    expect move_in(property, property.olive, id, 1m) fails e
      and e.message.contains("has been ruled on")
    move_in(property, property.olive, id, 0s)
    expect property.shares(id) == [60, 1_800, 0]
  })
}

test "the office's move-in takes at most an hour from the crew that has the keys" {
  play(() => {
    property = new_property()
    id = being_painted(property)
    for ago in [30h, 29h + 59m, 61m] {
      expect move_in(property, property.olive, id, ago) fails e
        and e.kind is :forbidden
        and e.message.contains("over an hour")
    }

    move_in(property, property.olive, id, 60m)
    expect property.shares(id) == [60, 1_740, 0]
  })
}

test "the office can take off any amount of its own time" {
  play(() => {
    property = new_property()
    id = being_painted(property)
    property.pass(id, :painters, :office)
    wait(48h)
    move_in(property, property.olive, id, 48h)
    expect property.shares(id) == [60, 1_800, 0]
  })
}

test "the manager may take away what she likes, and reopening brings it all back" {
  play(() => {
    property = new_property()
    id = being_painted(property)
    property.manager.send(Server.contests.reassign(id, hours_ago(property, 10, 0, :cleaners)))
    move_in(property, property.manager, id, 30h)
    expect property.shares(id) == [60, 0, 0]
    property.manager.send(Server.vacancies.put_back(property.keys(id), :move_in, "Wrong apartment"))
    expect property.shares(id) == [60, 1_200, 600]
  })
}
