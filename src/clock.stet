// The server's time, and the times that people enter.
import calls
import server/backend { Now, User }
import ../share/minutes { Minute, minute_of }

// Lets a page run its clocks by the server's time, whatever its device's is.
export query now(_: User, now: Now) -> Moment { now }

const year_2000 = Moment.from_seconds(946_684_800)

// A form offers the time on its device, which may be a little ahead of the server's.
const clock_slack = 5m

pub fn past_minute(moment: Moment, now: Moment, field: Str) -> Minute {
  if moment > now + clock_slack {
    fail calls.invalid("That's in the future. Record it once it has happened.", field: field)
  }

  if moment < year_2000 { fail calls.invalid("Check the year.", field: field) }
  minute_of(min(moment, now))
}
