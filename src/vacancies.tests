import test_tabs { open_blank_tab }
import server/scenarios { kill, start }
import ./account { sign_in_by_form }
import ./helpers { new_property }
import ./main { play }
import ./people { invited }
import ./screen_helpers { rows }

with scenarios

const maple = Details { unit: "Maple 1", rent: 2_160 }

test "a crew sees a vacancy without its rent" {
  play(() => {
    property = new_property()
    reading = Server.vacancies.one(property.move_out("Maple 1"))
    expect property.pat.send(reading).unit == "Maple 1"
    expect property.pat.send(reading).rent is none
    expect property.olive.send(reading).rent == 2_160
    expect invited("wall", :display).0.send(reading).rent == 2_160
  })
}

test "a move-out needs a time that has passed, and one job each for crews that take them" {
  play(() => {
    property = new_property()
    (olive, now, jobs) = (copy property.olive, Clock.now(), property.usual_jobs())
    expect olive.send(Server.vacancies.open(maple, now + 1h, jobs)) fails e
      and e.message.contains("in the future")
    expect olive.send(Server.vacancies.open(maple, Moment.epoch(), jobs)) fails e
      and e.message == "Check the year."
    expect olive.send(Server.vacancies.open(maple, now, jobs + jobs)) fails e
      and e.message.contains("only one job")

    painters = copy olive.send(Server.crews.list())[0].profile
    var retired = copy painters
    retired.is_retired = true
    _ = property.manager.send(Server.crews.update(property.painters, Edit.of(painters, retired)))
    expect olive.send(Server.vacancies.open(maple, now, jobs)) fails e
      and e.message.contains("is retired")
  })
}

test "a move-out that's sent again after a crash is saved once" {
  play(() => {
    same_call = new_property().olive.with_header("idempotency-key", "k1")
    opening = Server.vacancies.open(maple, Clock.now(), [])
    id = same_call.send(opening)
    kill()
    start([])
    expect same_call.send(opening) == id
  })
}

// ## Through the page

test "the office records Saturday's move-out in its own time zone, with one job" with test_tabs {
  play(() => {
    (_, tab) = (new_property(), open_blank_tab())
    tab.set_time_zone("America/New_York")
    tab.visit("/apartments")
    sign_in_by_form(tab, "olive", "a-password")
    expect tab.is_visible("No move-out has been recorded yet.")
    tab.click("Record a move-out")
    tab.type("Apartment", "Maple 1")
    tab.type("Monthly rent, in dollars", "1500")
    tab.type("Moved out", "2027-03-02T05:00")
    tab.click("Painters")
    tab.type("Working hours for Cleaners", "6")
    tab.click("Start the clock")
    expect tab.is_visible("That's in the future. Record it once it has happened.")

    tab.type("Moved out", "2027-02-27T05:00")
    tab.click("Start the clock")
    expect rows(tab, ".shares") == [
      "Cleaners Clean | 6h | 0m | 0m | $0 | Not started",
      "Office Between crews, and waiting for a tenant | 48h | $100",
    ]
  })
}

test "the list has each vacancy's length, and its lost rent for all but a crew" with test_tabs {
  play(() => {
    property = new_property()
    let_again = property.move_out("Oak 2", ago: 50h)
    property.move_in(let_again, Clock.now() - 20h)
    _ = property.move_out("Maple 1", ago: 5h)
    expect rows(property.olive.open_tab("/apartments"), "table") == [
      "Maple 1 | Empty | Mar 1, 2027, 5:00 AM | 5h | $15",
      "Oak 2 | Moved in | Feb 27, 2027, 8:00 AM | 1d 6h | $90",
    ]

    phone = property.pat.open_tab("/apartments")
    expect rows(phone, "table")[0] == "Maple 1 | Empty | Mar 1, 2027, 5:00 AM | 5h"
    expect not phone.is_visible("Record a move-out")
  })
}
