import tasks
import test_tabs { css }
import server/scenarios { wait }
import ./helpers { Property, Side, at_hour, new_property }
import ./main { play }
import ./plans

with scenarios

// The office had the keys from 8:00, the painters from 10:00 and the cleaners from 22:00. It's now
// 23:00.
fn painted_slowly(property: Property) -> Text {
  id = property.move_out("Maple 1", ago: 2h)
  property.pass(id, :office, :painters)
  wait(12h)
  property.pass(id, :painters, :cleaners)
  wait(1h)
  id
}

test "a contest moves nothing until the manager rules, and she may grant part of it" {
  play(() => {
    property = new_property()
    id = painted_slowly(property)
    property.contest(id, at_hour(12), at_hour(17), :office)
    expect property.shares(id) == [120, 720, 60]
    expect property.manager.send(Server.contests.count_open()) == 1

    ruling = Server.contests.rule(id, 0, property.statement(at_hour(13), at_hour(16), :office))
    moving = Server.contests.reassign(id, property.statement(at_hour(18), at_hour(19), :cleaners))
    for other in [copy property.pat, copy property.olive] {
      expect other.send(ruling) fails e and e.kind is :forbidden
      expect other.send(moving) fails e and e.kind is :forbidden
    }

    property.manager.send(ruling)
    expect property.shares(id) == [300, 540, 60]
    expect property.manager.send(Server.contests.count_open()) == 0
    expect property.manager.send(ruling) fails e
      and e.message == "That contest has already been settled."
  })
}

test "a crew can contest only its own past time, and only once" {
  play(() => {
    property = new_property()
    id = painted_slowly(property)
    property.contest(id, at_hour(12), at_hour(14), :office)
    property.rule(id, 0, at_hour(12), at_hour(14), :painters)
    expect property.shares(id) == [120, 720, 60]

    refused: List<(Int, Int, Side, Text)> = [
      (9, 11, :office, "only contest time that's charged to your crew"),
      (21, 23, :office, "only contest time that's charged to your crew"),
      (6, 7, :office, "wasn't empty"),
      (20, 30, :office, "in the future"),
      (16, 16, :office, "has to be after the start"),
      (15, 16, :painters, "who else"),
      (13, 15, :office, "already contested"),
    ]
    for (from, to, side, words) in refused {
      expect property.contest(id, at_hour(from), at_hour(to), side) fails e
        and e.message.contains(words)
    }

    offices_plea = property.statement(at_hour(8), at_hour(9), :painters)
    expect property.olive.send(Server.contests.raise(id, offices_plea)) fails e
      and e.message == "Only a crew can contest time."
  })
}

test "contested time stays put until its contest is settled" {
  play(() => {
    property = new_property()
    (manager, id) = (copy property.manager, painted_slowly(property))
    property.contest(id, at_hour(12), at_hour(17), :office)
    moving = Server.contests.reassign(id, property.statement(at_hour(16), at_hour(18), :cleaners))
    expect manager.send(moving) fails e and e.message.contains("Rule on the contest first")
    expect property.rule(id, 0, at_hour(16), at_hour(18), :office) fails e
      and e.message.contains("stay within")
    expect property.move_in(id, Clock.now() - 8h, by: manager) fails e
      and e.message.contains("contested")
    expect property.cleo.send(Server.contests.drop(id, 0)) fails e
      and e.message.contains("Only the crew that raised")

    property.pat.send(Server.contests.drop(id, 0))
    manager.send(moving)
    expect property.shares(id) == [120, 600, 180]
  })
}

test "time can still be contested and ruled on after the move-in" {
  play(() => {
    property = new_property()
    id = painted_slowly(property)
    property.move_in(id, Clock.now())
    property.contest(id, at_hour(20), at_hour(22), :cleaners)
    property.rule(id, 0, at_hour(20), at_hour(22), :cleaners)
    expect property.shares(id) == [120, 600, 180]
  })
}

test "of two rulings on one contest at once, just one is saved" {
  play(() => {
    property = new_property()
    id = painted_slowly(property)
    property.contest(id, at_hour(12), at_hour(14), :office)
    rulings = [Side.office, Side.cleaners].map(
      side => Server.contests.rule(id, 0, property.statement(at_hour(12), at_hour(14), side))
    )
    worked = tasks.map_index(2, i => property.manager.post_call(rulings[i]).status() == 200)
    expect worked[0] != worked[1]
    expect property.shares(id) == if worked[0] { [240, 600, 60] } else { [120, 600, 180] }
  })
}

// ## The job of a crew that a contest names

// The painters have had the keys since the move-out at 10:00, and nobody has offered them to the
// cleaners. It's now 13:00.
fn three_hours_in(property: Property) -> Text {
  id = property.move_out("Maple 1")
  property.pass(id, :office, :painters)
  wait(3h)
  id
}

const awaits_a_ruling =
  "An open contest names that crew, so its job has to stay until that's settled."

test "nobody drops the job of a crew that an open contest names" with test_tabs {
  play(() => {
    property = new_property()
    id = three_hours_in(property)
    property.contest(id, at_hour(10), at_hour(12), :cleaners)
    for person in [copy property.olive, copy property.manager] {
      expect person.send(Server.plans.drop_job(id, property.cleaners)) fails e
        and e.message == awaits_a_ruling
    }

    expect not property.olive.open_tab("/apartments/{id}").is_visible("Change the job for Cleaners")
    tab = property.manager.open_tab("/apartments/{id}")
    tab.click("Change the job for Cleaners")
    expect tab.is_visible("Change the allowance") and not tab.is_visible("Drop this job")

    property.rule(id, 0, at_hour(10), at_hour(12), :cleaners)
    expect property.shares(id) == [0, 60, 120]
  })
}

test "a job can be dropped once no open contest names its crew" with test_tabs {
  play(() => {
    property = new_property()
    id = three_hours_in(property)
    property.contest(id, at_hour(10), at_hour(11), :cleaners)
    property.contest(id, at_hour(12), at_hour(13), :cleaners)
    property.pat.send(Server.contests.drop(id, 0))
    expect property.olive.send(Server.plans.drop_job(id, property.cleaners)) fails e
      and e.message == awaits_a_ruling

    property.rule(id, 1, at_hour(12), at_hour(13), :office)
    tab = property.olive.open_tab("/apartments/{id}")
    tab.click("Change the job for Cleaners")
    tab.click("Drop this job")
    expect property.ledger(id).parties() == [property.holder(:painters), :office]
  })
}

test "of a contest that names a crew and a drop of its job at once, just one is saved" {
  play(() => {
    property = new_property()
    id = three_hours_in(property)
    raising = Server.contests.raise(id, property.statement(at_hour(10), at_hour(12), :cleaners))
    dropping = Server.plans.drop_job(id, property.cleaners)
    contest_place = each(0, 1)
    worked = tasks.map_index(2, i => {
      if i == contest_place { return property.pat.post_call(raising).status() == 200 }
      property.olive.post_call(dropping).status() == 200
    })

    expect worked[0] != worked[1]
    expect property.ledger(id).is_party(property.holder(:cleaners)) == worked[contest_place]
  })
}

// ## Through the page

test "the painters contest a wait, and the ruling leaves the original in sight" with test_tabs {
  play(() => {
    property = new_property()
    address = "/apartments/{painted_slowly(property)}"
    (pat, manager) = (property.pat.open_tab(address), property.manager.open_tab("/contests"))
    expect manager.is_visible("Nothing is waiting for a ruling.")
    pat.click("Contest time")
    pat.type("From", "2027-03-01T17:00")
    pat.type("Reason", "Waiting for the stove")
    expect pat.is_visible("Whose were those 5h?")
    pat.click("Ask for a ruling")
    expect pat.attribute(css(".contested"), "style") == "inset-inline-start: 60%; width: 33.33%;"
    expect pat.is_visible("Drop this contest") and not pat.is_visible("Rule on it")

    wait(2s)
    expect manager.is_visible("Contests (1)")
    manager.click("Rule on it")
    manager.type("Until", "2027-03-01T20:00")
    manager.type("Reason", "It came at eight")
    manager.click("Make the ruling")
    expect manager.has_text(css(".outcome"), "The manager moved 3h to Office.")

    wait(2s)
    expect pat.name_of(css(".charged .strip")) == "Office 5h, Painters 9h, Cleaners 1h"
    expect pat.name_of(css(".as-held .strip")) == "Office 2h, Painters 12h, Cleaners 1h"
    expect pat.count(css(".charged .color-office > .original.color-pink")) == 1
    expect pat.count(css(".contested")) == 0
  })
}

test "the manager reassigns a stretch, which the office isn't offered" with test_tabs {
  play(() => {
    property = new_property()
    address = "/apartments/{painted_slowly(property)}"
    olive = property.olive.open_tab(address)
    expect not olive.is_visible("Reassign time") and not olive.is_visible("Contest time")

    tab = property.manager.open_tab(address)
    tab.click("Reassign time")
    tab.type("Stretch", "0")
    tab.type("Reason", "They were due at eight")
    tab.click("Reassign")
    expect tab.is_visible("That time is already theirs.")
    tab.click("Painters")
    tab.click("Reassign")
    expect tab.name_of(css(".charged .strip")) == "Painters 14h, Cleaners 1h"
  })
}

test "a contest that's turned down or dropped is listed as settled" with test_tabs {
  play(() => {
    property = new_property()
    id = painted_slowly(property)
    property.contest(id, at_hour(12), at_hour(14), :office)
    property.rule(id, 0, at_hour(12), at_hour(14), :painters)
    property.contest(id, at_hour(15), at_hour(16), :office)

    tab = property.pat.open_tab("/contests")
    tab.click("Drop this contest")
    outcomes = tab.texts(css(".outcome"))
    expect outcomes.size == 2 and outcomes[0] == "The crew dropped this contest."
    expect outcomes[1].starts_with("The manager left it with Painters.")
  })
}

test "the Contests screen has every open contest, and the last 30 settled ones" with test_tabs {
  set_time_limit(2m)
  play(() => {
    property = new_property()
    for number in 1..=33 {
      id = property.move_out("Elm {number}")
      property.pass(id, :office, :painters)
      wait(10m)
      property.contest(id, Clock.now() - 10m, Clock.now(), :office)
      if number > 1 { property.pat.send(Server.contests.drop(id, 0)) }
    }

    tab = property.manager.open_tab("/contests")
    expect tab.texts(css(".contest a")) == ["Elm 1"] + List.filled_by(30, i => "Elm {33 - i}")
    expect tab.texts(css(".contest:first-child .badge")) == ["Awaiting a ruling"]
    expect tab.count(css(".outcome")) == 30 and tab.is_visible("Contests (1)")
  })
}

test "a ruling on an earlier stretch leaves a half-written contest as it was" with test_tabs {
  play(() => {
    property = new_property()
    id = painted_slowly(property)
    property.contest(id, at_hour(12), at_hour(14), :office)
    property.pass(id, :cleaners, :painters)
    wait(50m)

    tab = property.pat.open_tab("/apartments/{id}")
    tab.click("Contest time")
    tab.type("From", "2027-03-01T23:10")
    tab.type("Reason", "No power")
    property.rule(id, 0, at_hour(12), at_hour(14), :office)
    wait(2s)
    expect ["From", "Until", "Reason"].map(label => tab.value(label))
      == ["2027-03-01T23:10", "2027-03-01T23:50", "No power"]
  })
}
