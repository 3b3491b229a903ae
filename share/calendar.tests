import random
import time { Date, TimeOfDay }
import ./minutes { minute_of }
import ./working_hours { Change, Opening }

fn at(utc: Str) -> Minute {
  minute_of(time.parse("2027-{utc}:00Z") else panic("it's a time"))
}

fn reading(minutes: Int) -> TimeOfDay {
  TimeOfDay.of(minutes / 60 % 24, minutes % 60, 0) else panic("it's a time of day")
}

// The times are in minutes since the day began.
pub fn open_between(from: Int, to: Int) -> Opening? {
  Opening { opens: reading(from), closes: reading(to) }
}

// Monday to Friday, 8:00 to 17:00.
pub fn usual_week(zone: Str = "UTC") -> Week {
  Week {
    zone,
    days: List.filled_by(7, day => if day < 5 { open_between(480, 1_020) } else { none }),
  }
}

fn only_sundays(zone: Str, from: Int, to: Int) -> Calendar {
  days = List.filled_by(7, day => if day == 6 { open_between(from, to) } else { none })
  Calendar.of([Amendment { at: 0, by: "Marta", change: :week_set(Week { zone, days }) }])
}

test "until the hours are set, every minute is a working minute" {
  calendar =
    Calendar.of([Amendment { at: at("03-01T20:00"), by: "Marta", change: :week_set(usual_week()) }])

  expect Calendar.of([]).working_minutes(0, forever) == forever
  expect calendar.working_minutes(at("02-28T20:00"), at("03-02T09:00")) == 25 * 60
}

test "a day works from its opening time to just before its closing time" {
  calendar = only_sundays("Asia/Kathmandu", 481, 1_440)
  expect not calendar.is_working(at("03-07T02:15")) and calendar.is_working(at("03-07T02:16"))
  expect calendar.is_working(at("03-07T18:14")) and not calendar.is_working(at("03-07T18:15"))
}

test "a time that the clocks skip never counts, and one that they repeat counts twice" {
  calendar = only_sundays("America/New_York", 90, 150)
  expect calendar.working_minutes(at("03-13T00:00"), at("03-16T00:00")) == 30
  expect calendar.working_minutes(at("11-06T00:00"), at("11-09T00:00")) == 90

  skipped = only_sundays("America/New_York", 120, 180)
  expect skipped.first_minute(at("03-13T00:00"), forever, true) == at("03-21T06:00")
}

// This follows the ticket's words, and shares nothing with the calendar.
pub fn is_a_working_minute(
  amendments: [Amendment],
  zones: Map<Text, Zone>,
  minute: Minute,
) -> Bool {
  var week: Week? = none, closed = Set<Date>()
  for amendment in amendments {
    if amendment.at > minute { break }
    match amendment.change {
      :week_set(new) => week = new
      :date_closed(date) => _ = closed.add(date)
      :date_opened(date) => _ = closed.swap_remove(date)
    }
  }

  hours = week else return true
  clock = (zones.get(hours.zone) else panic("it's loaded")).to_local(moment_of(minute))
  today = hours.days[clock.date.weekday() - 1] else return false
  not closed.has(clock.date)
    and clock.time >= today.opens
    and (clock.time < today.closes or today.closes == reading(0))
}

// Havana's clocks change at midnight, and Lord Howe's by half an hour.
const zone_names: List<Text> = [
  "UTC",
  "America/New_York",
  "America/Havana",
  "Australia/Lord_Howe",
  "Asia/Kathmandu",
  "Pacific/Kiritimati",
  "Pacific/Pago_Pago",
]

pub fn loaded_zones() -> Map<Text, Zone> {
  Map.of(zone_names, name => (name, tzdata.load(name) else panic("it's a zone")))
}

pub fn random_change(edit dice: random.Rng, now: Minute) -> Change {
  date = time.date(moment_of(now)).plus_days(dice.below(3) - 1) else panic("it's a date")
  match dice.below(5) {
    0 | 1 => :date_closed(date)
    2 => :date_opened(date)
    else => {
      var days = List<Opening?>()
      for _ in 0..7 {
        // Many days open or close near midnight, which is when the clocks change.
        from = dice.below([1, 180, 1_440][dice.below(3)])
        to = [1_440, min(from + 90, 1_440), from + 1 + dice.below(1_440 - from)][dice.below(3)]
        days.push(if dice.below(4) == 0 { none } else { open_between(from, to) })
      }

      :week_set(Week { zone: zone_names[dice.below(zone_names.size)], days })
    }
  }
}

test "the calendar agrees with reading the clock each minute" (seed: u32) {
  set_time_limit(2m)
  var dice = random.new(seed), amendments = List<Amendment>()
  start = at(["03-13T00:00", "04-02T12:00", "10-01T12:00", "11-06T00:00"][dice.below(4)])
  end = start + 3 * minutes_a_day
  var now = start
  for _ in 0..dice.below(9) {
    // Some changes share a minute.
    if dice.below(3) > 0 { now += dice.below(600) }
    amendments.push(Amendment { at: now, by: "Marta", change: random_change(edit dice, now) })
  }

  (calendar, zones) = (Calendar.of(amendments), loaded_zones())
  expected = List.filled_by(end - start, i => is_a_working_minute(amendments, zones, start + i))
  expect List.filled_by(end - start, i => calendar.is_working(start + i)) == expected

  var drawn = List.filled(end - start, true)
  for gap in calendar.breaks(Span { from: start, to: end }) {
    for minute in gap.from..gap.to { drawn[minute - start] = false }
  }

  expect drawn == expected

  skipped = dice.below(end - start)
  rest = expected[skipped..]
  expect calendar.working_minutes(start + skipped, end) == rest.count(it => it)
  for wanted in [false, true] {
    expect calendar.first_minute(start + skipped, end, wanted)
      == start + skipped + (rest.find(wanted) else rest.size)
  }
}
