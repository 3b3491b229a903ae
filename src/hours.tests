import tasks
import time { TimeOfDay }
import server/scenarios { move_clock, wait }
import ../share/calendar { open_between, usual_week }
import ../share/working_hours { Opening }
import ./helpers { march, new_property, wait_until, working_property }
import ./main { play }
import ./people { invited }

with scenarios

test "the office, a crew member and a wall display can see the hours, and can't change them" {
  play(() => {
    property = working_property()
    property.manager.send(Server.hours.close_date(march(8)))
    saved = property.manager.send(Server.hours.list())
    expect saved.map(it => it.change) == [:week_set(usual_week()), :date_closed(march(8))]
    expect saved.all(it => it.at == minute_of(Clock.now()))

    (display, _) = invited("wall", :display)
    to_tokyo = Edit.of(usual_week(), usual_week("Asia/Tokyo"))
    why = "Only the manager can do that."
    for person in [property.olive, property.pat, display] {
      expect person.send(Server.hours.set_week(to_tokyo)) fails e and e.message == why
      expect person.send(Server.hours.close_date(march(9))) fails e and e.message == why
      expect person.send(Server.hours.open_date(march(8))) fails e and e.message == why
      expect person.send(Server.hours.list()) == saved
    }
  })
}

fn with_tuesday(opening: Opening?) -> Week {
  var week = usual_week()
  week.days[1] = opening
  week
}

test "a week that can't be worked is refused, with the reason" {
  play(() => {
    property = new_property()
    (early, late) = (TimeOfDay.of(8, 0, 30), TimeOfDay.of(17, 0, 0))
    to_the_second = Opening { opens: early else panic("a time"), closes: late else panic("a time") }
    for (week, why) in [
      (Week { zone: "UTC", days: List.filled(7, none) }, "At least one day has to be open."),
      (with_tuesday(open_between(1_020, 480)), "Tuesday has to close later than it opens"),
      (with_tuesday(open_between(480, 480)), "Tuesday has to close later than it opens"),
      (with_tuesday(to_the_second), "Give Tuesday's times in whole minutes."),
      (usual_week("Mars/Olympus"), "There's no such time zone."),
    ] {
      expect property.set_week(week) fails e and e.message.starts_with(why)
    }

    expect property.manager.send(Server.hours.list()).is_empty()
    property.set_week(with_tuesday(open_between(1_439, 1_440)))
  })
}

test "a date is closed or opened only from today on, by the property's clock" {
  play(() => {
    property = new_property()
    manager = copy property.manager
    expect manager.send(Server.hours.close_date(march(8))) fails e and e.message.contains("first")

    property.set_week(usual_week("Asia/Tokyo"))
    wait_until(1, "14:59")
    manager.send(Server.hours.close_date(march(1)))
    manager.send(Server.hours.open_date(march(1)))
    expect manager.send(Server.hours.open_date(march(1))) fails e and e.message.contains("isn't")
    manager.send(Server.hours.close_date(march(1)))
    expect manager.send(Server.hours.close_date(march(1))) fails e and e.message.contains("already")

    wait(1m)  // It's now the 2nd in Tokyo.
    expect manager.send(Server.hours.open_date(march(1))) fails e and e.message.contains("past")
    property.set_week(usual_week("UTC"))
    manager.send(Server.hours.open_date(march(1)))
  })
}

test "of two weeks that are saved at once, one stands and the other is told of it" {
  play(() => {
    property = working_property()
    saves = ["Asia/Tokyo", "Europe/Berlin"].map(
      zone => Server.hours.set_week(Edit.of(usual_week(), usual_week(zone)))
    )
    worked = tasks.map_index(2, i => property.manager.post_call(saves[i]).status() == 200)
    expect worked[0] != worked[1]
    expect property.manager.send(Server.hours.list()).size == 2
  })
}

test "saving the same week again is no change, and changes stay in order if the clock goes back" {
  play(() => {
    property = working_property()
    property.set_week(usual_week())
    set_at = minute_of(Clock.now())
    move_clock(-2h)
    property.manager.send(Server.hours.close_date(march(1)))
    expect property.manager.send(Server.hours.list()).map(it => it.at) == [set_at, set_at]
  })
}
