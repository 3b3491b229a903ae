// Devices whose clocks are wrong.
import test_tabs { css }
import time
import server/scenarios { wait }
import ../site/src/now { DeviceClock }
import ./helpers { new_property }
import ./main { play }

with scenarios, test_tabs

// It's right until `from`, and then out by `error`.
data WrongClock { error: Duration, from: Moment = Moment.epoch() }

WrongClock is DeviceClock {
  fn now(self) -> Moment {
    Clock.now() + if Clock.now() >= @from { @error } else { 0s }
  }
}

test "a phone that's ahead counts down by the server's time"
    with DeviceClock = WrongClock { error: 5h } {
  play(() => {
    property = new_property()
    id = property.move_out("Maple 1")
    property.pass(id, :office, :cleaners)
    property.offer(id, :cleaners, :painters)
    wait(1h)
    cleo = property.cleo.open_tab("/")
    wait(Clock.now().round_up(10s) + 500ms - Clock.now())
    expect cleo.texts(css(".face")) == ["2:59:50 left of 4h"]
    expect cleo.texts(css(".handoff-note")) == ["Cleaners → Painters, waiting 1h."]
  })
}

test "on a device that's behind, the forms suggest the server's time"
    with DeviceClock = WrongClock { error: -5h } {
  play(() => {
    property = new_property()
    tab = property.olive.open_tab("/apartments/new")
    expect tab.value("Moved out") == "2027-03-01T10:00"

    id = property.move_out("Maple 1", ago: 9h)
    tab.visit("/apartments/{id}")
    tab.click("Record the move-in")
    tab.click("Stop the clock")
    expect property.shares(id) == [540, 0, 0] and property.ledger(id).status is :occupied(_)
  })
}

const five_past_ten = time.parse("2027-03-01T10:05:00Z") else panic("it's a valid time")

test "a wall whose clock jumps is put right, and stays right through an outage"
    with DeviceClock = WrongClock { error: 3h, from: five_past_ten } {
  set_time_limit(3m)
  play(() => {
    property = new_property()
    _ = property.move_out("Maple 1", ago: 1h)
    wall = property.manager.open_tab("/wall")
    wait(15m + 5s)
    expect wall.texts(css(".length")) == ["1h 15m"]
    wall.set_network(:offline)
    wait(20m)
    expect wall.texts(css(".length")) == ["1h 35m"]
  })
}

test "a move-in that's recorded just after the device's clock jumps has the right time"
    with DeviceClock = WrongClock { error: -3h, from: five_past_ten } {
  play(() => {
    property = new_property()
    id = property.move_out("Maple 1", ago: 9h)
    tab = property.olive.open_tab("/apartments/{id}")
    wait(6m)
    tab.click("Record the move-in")
    tab.click("Stop the clock")
    expect property.shares(id) == [546, 0, 0]
  })
}

const errors: List<Duration> = [0s, -48h, 2m, 0s, -2m, 1h]

// Every other minute, it's out by the next of `errors`.
data JumpyClock {}

JumpyClock is DeviceClock {
  fn now(self) -> Moment {
    Clock.now() + errors[Clock.now().seconds() / 120 % errors.size]
  }
}

test "however a device's clock jumps, the page has the right time as soon as it can ask"
    with DeviceClock = JumpyClock {} {
  set_time_limit(3m)
  play(() => {
    tab = new_property().olive.open_tab("/apartments/new")
    wait(5s)
    for jump in 1..=errors.size {
      wait(2m)
      expect tab.value("Moved out") == "2027-03-01T10:{(jump * 2).zero_pad(2)}"
    }

    // This jump comes at 10:14, in an outage.
    tab.set_network(:offline)
    wait(3m)
    tab.set_network(:ok)
    wait(30s)
    expect tab.value("Moved out") == "2027-03-01T10:15"
  })
}
