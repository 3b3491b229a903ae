import tasks
import test_tabs { open_blank_tab }
import server/scenarios { kill, start, wait }
import ./account { sign_in_by_form }
import ./helpers { new_property }
import ./keys
import ./main { play }
import ./people { invited }
import ./screen_helpers { rows }

with scenarios

const maple = Details { unit: "Maple 1", rent: 2_160 }

test "a crew sees a vacancy without its rent" {
  play(() => {
    property = new_property()
    reading = Server.vacancies.one(property.move_out("Maple 1"))
    expect property.pat.send(reading).unit == "Maple 1"
    expect property.pat.send(reading).rent is none
    expect property.olive.send(reading).rent == 2_160
    expect invited("wall", :display).0.send(reading).rent == 2_160
  })
}

test "a move-out needs a time that has passed, and one job each for crews that take them" {
  play(() => {
    property = new_property()
    (olive, now, jobs) = (copy property.olive, Clock.now(), property.usual_jobs())
    expect olive.send(Server.vacancies.open(maple, now + 1h, jobs)) fails e
      and e.message.contains("in the future")
    expect olive.send(Server.vacancies.open(maple, Moment.epoch(), jobs)) fails e
      and e.message == "Check the year."
    expect olive.send(Server.vacancies.open(maple, now, jobs + jobs)) fails e
      and e.message.contains("only one job")

    painters = copy olive.send(Server.crews.list())[0].profile
    var retired = copy painters
    retired.is_retired = true
    _ = property.manager.send(Server.crews.update(property.painters, Edit.of(painters, retired)))
    expect olive.send(Server.vacancies.open(maple, now, jobs)) fails e
      and e.message.contains("is retired")
  })
}

test "when two people record the same move-out at once, one is refused" {
  play(() => {
    property = new_property()
    clerks = [copy property.olive, copy property.manager]
    units = ["Maple 1", "maple 1 "]
    replies = tasks.map_index(2, i => {
      clerks[i].post_call(
        Server.vacancies.open(Details { ..maple, unit: units[i] }, Clock.now(), [])
      )
    })

    expect replies.count(reply => reply.status() == 200) == 1
    expect replies.count(reply => reply.contains("already on the clock")) == 1
  })
}

test "a move-out that's sent again after a crash is saved once" {
  play(() => {
    same_call = new_property().olive.with_header("idempotency-key", "k1")
    opening = Server.vacancies.open(maple, Clock.now(), [])
    id = same_call.send(opening)
    kill()
    start([])
    expect same_call.send(opening) == id
  })
}

test "a move-in stops every clock and ends an offer, until the manager reopens it" {
  play(() => {
    property = new_property()
    id = property.move_out("Maple 1", ago: 1h)
    property.pass(id, :office, :painters)
    property.offer(id, :painters, :cleaners)
    offered = property.keys(id)
    wait(3h)
    property.olive.send(Server.vacancies.move_in(offered, Clock.now() - 1h))
    expect property.shares(id) == [60, 120, 0]
    expect property.cleo.send(Server.keys.accept(offered)) fails e
      and e.message == "The new tenant has already moved in."

    reopening = Server.vacancies.put_back(property.keys(id), :move_in, "Wrong apartment")
    expect property.olive.send(reopening) fails e and e.kind is :forbidden
    property.manager.send(reopening)
    expect property.shares(id) == [60, 180, 0]
  })
}

test "only the manager dates a move-in before a handoff, and nobody before the move-out" {
  play(() => {
    property = new_property()
    id = property.move_out("Maple 1", ago: 5h)
    property.pass(id, :office, :painters)
    expect property.move_in(id, Clock.now() - 6h, by: property.manager) fails e
      and e.message == "The move-in has to be between the move-out and now."

    backdated = Server.vacancies.move_in(property.keys(id), Clock.now() - 2h)
    expect property.olive.send(backdated) fails e and e.message.contains("only the manager")
    property.manager.send(backdated)
    expect property.shares(id) == [180, 0, 0]
  })
}

test "an apartment's next vacancy can't overlap its last, unless that's struck out" {
  play(() => {
    property = new_property()
    first = property.move_out("Maple 1", ago: 5h)
    property.move_in(first, Clock.now() - 2h)
    expect property.move_out("Maple 1", ago: 3h) fails e
      and e.message.contains("already on the clock")
    second = property.move_out("Maple 1", ago: 2h)

    reopening = Server.vacancies.put_back(property.keys(first), :move_in, "They never came")
    expect property.manager.send(reopening) fails e and e.message.contains("already on the clock")
    striking = Server.vacancies.strike_out(property.keys(second), "Entered twice")
    expect property.olive.send(striking) fails e and e.kind is :forbidden
    property.manager.send(striking)
    property.manager.send(reopening)
  })
}

test "an apartment that's on the clock can't go on it again with other spaces in its name" {
  play(() => {
    property = new_property()
    (_, other) = (property.move_out("Maple 1"), property.move_out("Maple 2"))
    for unit in ["Maple  1", "maple\u{a0}1"] {
      expect property.move_out(unit) fails e and e.message.contains("already on the clock")
      renaming = Edit.of(Details { ..maple, unit: "Maple 2" }, Details { ..maple, unit })
      expect property.olive.send(Server.vacancies.correct(other, renaming)) fails e
        and e.message.contains("already on the clock")
    }

    for unit in ["Maple 11", "Maple #1", "Maple1"] { _ = property.move_out(unit) }
    expect property.olive.send(Server.vacancies.still_empty()).size == 5
  })
}

test "a vacancy can't be reopened over a later one whose name is spaced differently" {
  play(() => {
    property = new_property()
    first = property.move_out("Maple 1")
    wait(1h)
    property.move_in(first, Clock.now())
    wait(1h)
    _ = property.move_out("Maple  1")
    expect property.put_back(first, :move_in) fails e and e.message.contains("already on the clock")
  })
}

test "a finished vacancy that's struck out comes back as it was, even if there's a later one" {
  play(() => {
    property = new_property()
    id = property.move_out("Maple 1", ago: 1h)
    property.pass(id, :office, :painters)
    wait(5h)
    property.move_in(id, Clock.now())
    wait(100h)
    if each(false, true) { _ = property.move_out("Maple 1") }

    property.strike_out(id)
    property.put_back(id, :strike_out_when_let)
    expect property.shares(id) == [60, 300, 0]
  })
}

// ## Through the page

test "the office records Saturday's move-out in its own time zone, with one job" with test_tabs {
  play(() => {
    (_, tab) = (new_property(), open_blank_tab())
    tab.set_time_zone("America/New_York")
    tab.visit("/apartments")
    sign_in_by_form(tab, "olive", "a-password")
    expect tab.is_visible("No move-out has been recorded yet.")
    tab.click("Record a move-out")
    tab.type("Apartment", "Maple 1")
    tab.type("Monthly rent, in dollars", "1500")
    tab.type("Moved out", "2027-03-02T05:00")
    tab.click("Painters")
    tab.type("Working hours for Cleaners", "6")
    tab.click("Start the clock")
    expect tab.is_visible("That's in the future. Record it once it has happened.")

    tab.type("Moved out", "2027-02-27T05:00")
    tab.click("Start the clock")
    expect rows(tab, ".shares") == [
      "Cleaners Clean | 6h | 0m | 0m | $0 | Not started",
      "Office Between crews, and waiting for a tenant | 48h | $100",
    ]
  })
}

test "the list has each vacancy's length, and its lost rent for all but a crew" with test_tabs {
  play(() => {
    property = new_property()
    let_again = property.move_out("Oak 2", ago: 50h)
    property.move_in(let_again, Clock.now() - 20h)
    _ = property.move_out("Maple 1", ago: 5h)
    expect rows(property.olive.open_tab("/apartments"), "table") == [
      "Maple 1 | Empty | Mar 1, 2027, 5:00 AM | 5h | $15",
      "Oak 2 | Moved in | Feb 27, 2027, 8:00 AM | 1d 6h | $90",
    ]

    phone = property.pat.open_tab("/apartments")
    expect rows(phone, "table")[0] == "Maple 1 | Empty | Mar 1, 2027, 5:00 AM | 5h"
    expect not phone.is_visible("Record a move-out")
  })
}
