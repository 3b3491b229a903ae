// Which refusal someone is given, when an entry could be refused for more than one reason.
import calls { Seen }
import test_tabs
import server/scenarios
import ./helpers { at_hour, in_march, new_property, wait_until }
import ./main { play }
import ./plans
import ./screen_helpers { figures, rows }

with scenarios

const keys_changed_hands = "The keys changed hands after that, so only the manager can record it."
const struck_out = "This vacancy was struck out as a mistake."
const already_let = "The new tenant has already moved in."
const out_of_range = "The move-in has to be between the move-out and now."

test "the office hears that a move-in takes the manager, and she hears that it's contested" {
  play(() => {
    property = new_property()
    id = property.move_out("Maple 1")
    wait_until(1, "12:00")
    property.pass(id, :office, :painters)
    wait_until(1, "15:00")
    property.contest(id, at_hour(13), in_march(1, "14:30"), :office)

    over_an_hour = "That takes over an hour off a crew's clock, so only the manager can record it."
    contested = "Some of the time after that is contested. The manager has to rule on it first."
    for (time, to_office, to_manager) in [
      ("09:00", out_of_range, out_of_range),
      ("11:00", keys_changed_hands, contested),
      ("13:30", over_an_hour, contested),
      ("14:15", contested, contested),
    ] {
      expect property.move_in(id, in_march(1, time)) fails e and e.message == to_office
      expect property.move_in(id, in_march(1, time), by: property.manager) fails e
        and e.message == to_manager
    }

    property.move_in(id, in_march(1, "14:30"))
    expect property.shares(id) == [120, 150, 0]
  })
}

test "the office can move either end of a vacancy up to a ruling, and no further" with test_tabs {
  play(() => {
    property = new_property()
    id = property.move_out("Maple 1")
    wait_until(1, "15:00")
    property.reassign(id, at_hour(11), at_hour(12), :painters)

    expect property.correct_move_out(id, in_march(1, "11:01")) fails e
      and e.message
        == "Some of the time in between has been ruled on, so only the manager can correct it."
    property.correct_move_out(id, at_hour(11))
    expect property.move_in(id, in_march(1, "11:59")) fails e
      and e.message
        == "Some of the time after that has been ruled on, so only the manager can record it."
    property.move_in(id, at_hour(12))

    tab = property.olive.open_tab("/apartments/{id}")
    expect figures(tab) == ["1h", "$3"]
    expect rows(tab, ".shares")[0] == "Painters Paint | 10h | 1h | 1h | $3 | Not started"
  })
}

test "once the clock has stopped, only a move-in is still said to take the manager" {
  is_struck_out = each(false, true)
  play(() => {
    property = new_property()
    id = property.move_out("Maple 1", ago: 4h)
    cleaning = Seen.of(property.usual_jobs()[1])
    property.manager.send(Server.plans.set_allowance(id, cleaning, 5, "A big oven"))
    property.reassign(id, at_hour(7), at_hour(8), :painters)
    property.pass(id, :office, :painters)
    if is_struck_out { property.strike_out(id) } else { property.move_in(id, Clock.now()) }

    stopped = if is_struck_out { struck_out } else { already_let }
    expect property.move_in(id, at_hour(9)) fails e
      and e.kind is :forbidden
      and e.message == keys_changed_hands
    expect property.move_in(id, at_hour(5)) fails e and e.kind is :invalid and e.message == stopped
    expect property.olive.send(Server.plans.drop_job(id, property.cleaners)) fails e
      and e.kind is :invalid
      and e.message == stopped

    // A move-out can still be corrected after the move-in.
    expect property.correct_move_out(id, at_hour(9)) fails e
      and (e.kind is :invalid) == is_struck_out
      and e.message.contains(if is_struck_out { struck_out } else { "has been ruled on" })
  })
}
