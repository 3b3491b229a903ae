// The mail about an offer, and when one becomes overdue.
import random
import test_tabs { css }
import server/scenarios { Checkpoint, checkpoint, kill, last_as_reply, start, wait }
import ../share/calendar { is_a_working_minute, loaded_zones, open_between, random_change }
import ../share/minutes { moment_of }
import ../share/working_hours { Change, Week }
import ./helpers {
  Property, in_march, mail_counts, march, new_property, painted_on_friday, wait_until,
  working_property,
}
import ./hours
import ./keys
import ./main { play }
import ./people { invited }
import ./screen_helpers { shares_shown }

with scenarios, test_tabs

test "the receiver hears of an offer, and with the manager hears once that it's overdue" {
  play(() => {
    property = new_property()
    (id, since) = (property.move_out("Maple 1"), checkpoint())
    property.offer(id, :office, :painters)
    wait(1h + 58m)
    expect mail_counts(since) == [0, 0, 1, 0]

    kill()
    wait(1h)
    start([])
    wait(9h)
    expect mail_counts(since) == [1, 0, 2, 0]
    expect last_as_reply(since.outgoing_calls("MAIL pat@example.com"))
      .contains("Overdue: the keys to Maple 1 are still waiting for Painters")
  })
}

test "nobody is chased for an offer that was answered, but the next offer is chased" {
  play(() => {
    property = new_property()
    id = property.move_out("Maple 1")
    property.offer(id, :office, :painters)
    wait(1h)
    since = checkpoint()
    property.pat.send(Server.keys.accept(property.keys(id)))
    wait(5h)
    expect mail_counts(since) == [0, 0, 0, 0]
    property.offer(id, :painters, :office)
    wait(3h)
    expect mail_counts(since) == [2, 2, 0, 0]
  })
}

test "someone who has left a crew gets none of its mail" {
  play(() => {
    property = new_property()
    (_, leaver) = invited("lee", :crew, property.painters)
    property.olive.send(Server.people.set_disabled(leaver, true))
    since = checkpoint()
    property.offer(property.move_out("Maple 1"), :office, :painters)
    wait(3h)
    expect since.outgoing_calls("MAIL lee@example.com").is_empty()
  })
}

test "the pages flag a handoff once it has waited as long as the manager allows" {
  play(() => {
    property = new_property()
    expect property.olive.send(Server.alerts.set_answer_hours(Edit.of(2, 9))) fails e
      and e.kind is :forbidden
    settings = property.manager.open_tab("/settings")
    settings.type("Working hours to answer", "3")
    settings.click("Save")
    settings.close()

    property.offer(property.move_out("Maple 1"), :office, :painters)
    wait(2h + 59m)
    (pat, cleo) = (property.pat.open_tab("/"), property.cleo.open_tab("/"))
    expect pat.texts(css(".handoff-note")) == ["Office → Painters, waiting 2h 59m."]
    wait(1m)
    expect pat.texts(css(".handoff-note")) == ["Overdue. Office → Painters, waiting 3h."]
    expect cleo.texts(css(".whose")) == ["Office → Painters, overdue"]
  })
}

// ## The time to answer runs only in working hours

// Whether the cleaners' phone, and the wall in both of its places, flag the one handoff.
fn is_flagged(property: Property) -> Bool {
  (phone, wall) = (property.cleo.open_tab("/"), property.manager.open_tab("/wall"))
  flags = [
    phone.count(css(".urgent")), wall.count(css(".overdue")), wall.count(css(".whose .danger")),
  ]
  phone.close()
  wall.close()
  expect flags == [0, 0, 0] or flags == [1, 1, 1]
  flags[0] == 1
}

// The cleaners have had the first mail about the offer, and nothing more until that time.
fn expect_to_become_overdue(property: Property, since: Checkpoint, day: Int, clock: Str) {
  wait(in_march(day, clock) - 20s - Clock.now())
  expect not is_flagged(property) and mail_counts(since) == [0, 0, 0, 0]
  wait(30s)
  expect is_flagged(property) and mail_counts(since) == [1, 0, 0, 1]
}

// Returns once the first mail about the offer has gone, which is at once.
fn offered_on_friday(property: Property, at: Str = "16:00") -> (Text, Checkpoint) {
  before = checkpoint()
  id = painted_on_friday(property, offered: at)
  wait(10s)
  expect mail_counts(before)[3] == 1
  (id, checkpoint())
}

test "an offer is overdue as soon as it has waited two working hours, and is mailed about once" {
  (offered, day, due) = each(("16:00", 8, "09:00"), ("15:00", 5, "17:00"), ("22:00", 8, "10:00"))
  play(() => {
    property = working_property()
    (_, since) = offered_on_friday(property, at: offered)
    expect_to_become_overdue(property, since, day, due)
    wait(48h)
    expect mail_counts(since) == [1, 0, 0, 1]
  })
}

test "an offer that's answered in working time was never overdue, even in a replay" {
  play(() => {
    property = working_property()
    (id, since) = offered_on_friday(property)
    wait_until(8, "08:00")
    property.cleo.send(Server.keys.accept(property.keys(id)))
    wait_until(8, "11:00")
    wall = property.manager.open_tab("/wall")
    wall.type("Time", "4319")
    expect wall.texts(css(".whose")) == ["Painters → Cleaners"] and wall.count(css(".overdue")) == 0
    expect mail_counts(since) == [0, 0, 0, 0]
  })
}

test "closing a date puts off an offer that's waiting, but not one that's overdue" {
  play(() => {
    property = working_property()
    (id, since) = offered_on_friday(property)
    manager = copy property.manager
    wait_until(6, "12:00")
    manager.send(Server.hours.close_date(march(8)))
    expect_to_become_overdue(property, since, 9, "09:00")

    wait_until(9, "12:00")
    manager.send(Server.hours.close_date(march(9)))
    wait_until(9, "17:00")
    expect shares_shown(property, id)[0] == "Painters Paint | 10h | 105h | 13h | $315 | 3h over"
    expect manager.send(Server.hours.close_date(march(5))) fails e and e.message.contains("past")
    expect manager.send(Server.hours.open_date(march(8))) fails e and e.message.contains("past")
    wait(48h)
    expect is_flagged(property) and mail_counts(since) == [1, 0, 0, 1]
  })
}

test "longer hours bring an offer's time forward, even across a restart" {
  play(() => {
    property = working_property()
    (_, since) = offered_on_friday(property)
    wait_until(6, "12:00")
    property.set_week(Week { zone: "UTC", days: List.filled(7, open_between(480, 1_020)) })
    kill()
    start([])
    expect_to_become_overdue(property, since, 6, "13:00")
  })
}

test "a new offer isn't held to the time of the one before it" {
  play(() => {
    property = working_property()
    _ = property.manager.send(Server.alerts.set_answer_hours(Edit.of(2, 9_999)))
    (id, _) = offered_on_friday(property, at: "09:00")
    _ = property.manager.send(Server.alerts.set_answer_hours(Edit.of(9_999, 1)))
    property.pat.send(Server.keys.withdraw(property.keys(id)))
    property.offer(id, :painters, :cleaners)
    wait(10s)
    expect_to_become_overdue(property, checkpoint(), 5, "10:00")
  })
}

test "however the hours change, the mail goes in the minute that a plain count gives" {
  set_time_limit(3m)
  seed = each(0..12)
  play(() => {
    var dice = random.new(u32(seed))
    (property, zones) = (working_property(), loaded_zones())
    wait_until(1, "16:00")
    property.offer(property.move_out("Maple 1"), :office, :cleaners)
    wait(30s)
    since = checkpoint()
    var amendments = property.manager.send(Server.hours.list())
    var now = minute_of(Clock.now()), waited = 0, changes_left = 10
    while changes_left > 0 or waited <= 120 {
      makes_a_change = changes_left > 0 and dice.below(150) == 0
      is_near = waited is 119 | 120 and is_a_working_minute(amendments, zones, now)
      if makes_a_change or is_near {
        wait(moment_of(now) + 40s - Clock.now())
        expect mail_counts(since) == if waited < 120 { [0, 0, 0, 0] } else { [1, 0, 0, 1] }
      }

      if makes_a_change {
        try_change(property, random_change(edit dice, now))
        amendments = property.manager.send(Server.hours.list())
        changes_left -= 1
      }

      if is_a_working_minute(amendments, zones, now) { waited += 1 }
      now += 1
    }

    wait(24h)
    expect mail_counts(since) == [1, 0, 0, 1]
  })
}

// A date may be refused, as past or as already closed.
fn try_change(property: Property, change: Change) {
  match change {
    :week_set(week) => property.set_week(week)
    :date_closed(date) => _ = property.manager.post_call(Server.hours.close_date(date))
    :date_opened(date) => _ = property.manager.post_call(Server.hours.open_date(date))
  }
}
