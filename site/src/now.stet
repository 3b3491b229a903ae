// The time on the page's clocks, which is the server's.
import locale
import ../../share/minutes { Minute, Span, minute_of, moment_of }
import ../../src/clock

// This is a port so that a test can set it wrong.
pub port DeviceClock {
  now() -> Moment
}

pub data BrowserClock {}

pub BrowserClock is DeviceClock {
  fn now(self) -> Moment { Clock.now() }
}

// The server draws a screen first, and has no DeviceClock.
var device_time = Clock.now()
var correction = 0s

// Only a running clock's face reads `moment`, so the rest is drawn again just once a minute.
pub live moment = @device_time + @correction
pub live minute = minute_of(@moment)

// The clocks run for as long as this is drawn.
pub view Clockwork() {
  // How often the device's clock has been set, or the device has slept.
  var jumps = 0

  task tick {
    var last_tick = DeviceClock.now()
    loop {
      @device_time = DeviceClock.now()
      if not (0s <= @device_time - last_tick <= 10s) { @jumps += 1 }
      last_tick = @device_time
      await sleep(@moment.round_down(1s) + 1s - @moment)
    }
  }

  task correct {
    restart on @jumps

    loop {
      // In an outage, the last correction has to do.
      if (some(await Server.clock.now()) catch _ { none }) is some(server_time) {
        @device_time = DeviceClock.now()
        @correction = server_time - @device_time
        await sleep(15m)
      } else {
        await sleep(10s)
      }
    }
  }
}

pub fn describe(at: Minute) -> Text { locale.date_time(moment_of(at), :month_and_day) }
pub fn describe_with_year(at: Minute) -> Text { locale.date_time(moment_of(at)) }
pub fn describe_span(span: Span) -> Text { "{describe(span.from)} to {describe(span.to)}" }
