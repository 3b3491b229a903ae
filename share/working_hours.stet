// All that's saved about the working hours is a list of the manager's changes. calendar.stet works
// out from that which minutes are working minutes.
import json { Json }
import time { Date, TimeOfDay }
import ./minutes { Minute, minutes_a_day }

pub const day_names: List<Text> = [
  "Monday",
  "Tuesday",
  "Wednesday",
  "Thursday",
  "Friday",
  "Saturday",
  "Sunday",
]

// A closing time of 0:00 is the midnight that ends the day.
pub data Opening { opens: TimeOfDay, closes: TimeOfDay }

// These two are in minutes since the day began.
pub fn Opening.from(self) -> Int { @opens.hour * 60 + @opens.minute }

pub fn Opening.to(self) -> Int {
  minutes = @closes.hour * 60 + @closes.minute
  if minutes == 0 { minutes_a_day } else { minutes }
}

// `zone` is a name such as "Europe/Berlin". `days` starts on Monday, and a closed one is none.
pub data Week { zone: Text, days: List<Opening?> } where days.size == 7, "A week has seven days."

pub const midnight = TimeOfDay { hour: 0, minute: 0, second: 0, ms: 0 }

// This is the week that the manager's first one replaces.
pub const round_the_clock = Week {
  zone: "UTC",
  days: List.filled(7, some(Opening { opens: midnight, closes: midnight })),
}

pub type Change = week_set(week: Week) | date_closed(date: Date) | date_opened(date: Date)

// It applies from the minute `at`, in which it was saved. `by` is the person's name.
pub data Amendment { at: Minute, by: Text, change: Change }

// Everyone who is signed in is sent all of it.
pub Amendment is Json

// Returns none if the hours have never been set.
pub fn latest_week(amendments: [Amendment]) -> Week? {
  for amendment in reverse amendments {
    if amendment.change is :week_set(week) { return week }
  }

  none
}
