import tasks
import server/scenarios { wait }
import ./helpers { Property, Side, new_property }
import ./main { play }
import ./vacancies

with scenarios

// The office had the keys from 8:00, the painters from 10:00 and the cleaners from 22:00. It's now
// 23:00.
pub fn painted_slowly(property: Property) -> Text {
  id = property.move_out("Maple 1", ago: 2h)
  property.pass(id, :office, :painters)
  wait(12h)
  property.pass(id, :painters, :cleaners)
  wait(1h)
  id
}

// Says that the time between those hours of today was that side's.
pub fn hours(property: Property, from: Int, to: Int, side: Side) -> Statement {
  midnight = Clock.now().round_down(24h)
  Statement {
    from: midnight + 1h * from,
    to: midnight + 1h * to,
    whose: property.holder(side),
    reason: "The stove was late",
  }
}

test "a contest moves nothing until the manager rules, and she may grant part of it" {
  play(() => {
    property = new_property()
    id = painted_slowly(property)
    property.pat.send(Server.contests.raise(id, hours(property, 12, 17, :office)))
    expect property.shares(id) == [120, 720, 60]
    expect property.manager.send(Server.contests.count_open()) == 1

    ruling = Server.contests.rule(id, 0, hours(property, 13, 16, :office))
    for other in [copy property.pat, copy property.olive] {
      expect other.send(ruling) fails e and e.kind is :forbidden
      expect other.send(Server.contests.reassign(id, hours(property, 18, 19, :cleaners))) fails e
        and e.kind is :forbidden
    }

    property.manager.send(ruling)
    expect property.shares(id) == [300, 540, 60]
    expect property.manager.send(Server.contests.count_open()) == 0
    expect property.manager.send(ruling) fails e
      and e.message == "That contest has already been settled."
  })
}

test "a crew can contest only its own past time, and only once" {
  play(() => {
    property = new_property()
    id = painted_slowly(property)
    property.pat.send(Server.contests.raise(id, hours(property, 12, 14, :office)))
    property.manager.send(Server.contests.rule(id, 0, hours(property, 12, 14, :painters)))
    expect property.shares(id) == [120, 720, 60]

    refused: List<(Int, Int, Side, Text)> = [
      (9, 11, :office, "only contest time that's charged to your crew"),
      (21, 23, :office, "only contest time that's charged to your crew"),
      (6, 7, :office, "wasn't empty"),
      (20, 30, :office, "in the future"),
      (16, 16, :office, "has to be after the start"),
      (15, 16, :painters, "who else"),
      (13, 15, :office, "already contested"),
    ]
    for (from, to, side, words) in refused {
      expect property.pat.send(Server.contests.raise(id, hours(property, from, to, side))) fails e
        and e.message.contains(words)
    }

    expect property.olive.send(Server.contests.raise(id, hours(property, 8, 9, :painters))) fails e
      and e.message == "Only a crew can contest time."
  })
}

test "contested time stays put until its contest is settled" {
  play(() => {
    property = new_property()
    (manager, id) = (copy property.manager, painted_slowly(property))
    property.pat.send(Server.contests.raise(id, hours(property, 12, 17, :office)))
    moving = Server.contests.reassign(id, hours(property, 16, 18, :cleaners))
    expect manager.send(moving) fails e and e.message.contains("Rule on the contest first")
    expect manager.send(Server.contests.rule(id, 0, hours(property, 16, 18, :office))) fails e
      and e.message.contains("stay within")
    expect manager.send(Server.vacancies.move_in(property.keys(id), Clock.now() - 8h)) fails e
      and e.message.contains("contested")
    expect property.cleo.send(Server.contests.drop(id, 0)) fails e
      and e.message.contains("Only the crew that raised")

    property.pat.send(Server.contests.drop(id, 0))
    manager.send(moving)
    expect property.shares(id) == [120, 600, 180]
  })
}

test "time can still be contested and ruled on after the move-in" {
  play(() => {
    property = new_property()
    id = painted_slowly(property)
    property.olive.send(Server.vacancies.move_in(property.keys(id), Clock.now()))
    property.pat.send(Server.contests.raise(id, hours(property, 20, 22, :cleaners)))
    property.manager.send(Server.contests.rule(id, 0, hours(property, 20, 22, :cleaners)))
    expect property.shares(id) == [120, 600, 180]
  })
}

test "of two rulings on one contest at once, just one is saved" {
  play(() => {
    property = new_property()
    id = painted_slowly(property)
    property.pat.send(Server.contests.raise(id, hours(property, 12, 14, :office)))
    rulings = [Side.office, Side.cleaners].map(
      side => Server.contests.rule(id, 0, hours(property, 12, 14, side))
    )
    worked = tasks.map_index(2, i => property.manager.post_call(rulings[i]).status() == 200)
    expect worked[0] != worked[1]
    expect property.shares(id) == if worked[0] { [240, 600, 60] } else { [120, 600, 180] }
  })
}
