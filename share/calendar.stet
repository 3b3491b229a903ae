// Which minutes are working minutes, once the changes to the hours have been played through.
import time { Date }
import tzdata
import zone { LocalTime, Zone }
import ./minutes { Minute, Span, forever, minutes_a_day, moment_of }
import ./working_hours { Amendment, Week }

data Era { since: Minute, week: Week, zone: Zone }
data Closure { since: Minute, is_closed: Bool }

// In each list, a later item wins over an earlier one.
pub type Calendar {
  eras: List<Era> = [],
  closures: Map<Int, List<Closure>> = Map(),  // by the date's day number
}

pub fn Calendar.of(amendments: [Amendment]) -> Calendar {
  claim identical(amended(amendments, amendments.size), some(result))

  var calendar = Calendar {}
  for done, amendment in amendments {
    invariant identical(amended(amendments, done), some(calendar))

    calendar.apply(amendment)
  }

  calendar
}

// The calendar after the first `count` amendments.
spec fn amended(amendments: [Amendment], count: Int) -> Calendar? {
  if count <= 0 { return Calendar {} }
  (try amended(amendments, count - 1)).after(try amendments.get(count - 1))
}

// This is `apply` for claims, which can't edit. To a proof, it's none if that panics.
fn Calendar.after(self, amendment: Amendment) -> Calendar? {
  var next = copy self
  next.apply(amendment)
  next
}

// The amendment has to be one that src/hours_referee.stet let in.
fn Calendar.apply(edit self, amendment: Amendment) {
  claim every minute in 0..amendment.at { @is_working(minute) == (old self).is_working(minute) }

  since = amendment.at
  match amendment.change {
    :week_set(week) => {
      zone = tzdata.load(week.zone) else panic("only a known zone is saved")
      @eras.push(Era { since, week, zone })
    }
    :date_closed(date) | :date_opened(date) => {
      is_closed = amendment.change is :date_closed(_)
      @closures.get_or_insert(date.day_number(), []).push(Closure { since, is_closed })
    }
  }
}

pub fn Calendar.is_working(self, minute: Minute) -> Bool {
  era = @era_at(minute) else return true
  local = era.local(minute)
  day = local.floor_div(minutes_a_day)
  opening = era.opening_on(day) else return false
  opening.from() <= local.floor_mod(minutes_a_day) < opening.to() and not @is_closed(day, minute)
}

fn Calendar.era_at(self, minute: Minute) -> read Era? { @eras.last_where(it => it.since <= minute) }

// Returns none if the hours hadn't been set by then, so that the property had no zone.
pub fn Calendar.clock_at(self, minute: Minute) -> LocalTime? {
  (try @era_at(minute)).zone.to_local(moment_of(minute))
}

// Whether the date with that day number stood closed at that minute.
pub fn Calendar.is_closed(self, day: Int, minute: Minute) -> Bool {
  closures = @closures.get(day) else return false
  closures.last_where(it => it.since <= minute)?.is_closed else false
}

// Those that are closed after the latest change, in order.
pub fn Calendar.closed_dates(self) -> List<Date> {
  days = @closures.keys().filter(day => @is_closed(day, forever)).sorted()
  days.map(day => Date.from_day_number(day))
}

// What the property's clock reads, in minutes since it read the start of 1970.
fn Era.local(self, minute: Minute) -> Int {
  minute + Int(@zone.offset_at(moment_of(minute)).seconds).floor_div(60)
}

// Day 0 was a Thursday.
fn Era.opening_on(self, day: Int) -> working_hours.Opening? { @week.days[(day + 3).floor_mod(7)] }

// The working minutes from `start` to `end`, counted one at a time.
pub spec fn Calendar.minutes_worked(self, start: Minute, end: Minute) -> Int {
  if end <= start { return 0 }
  @minutes_worked(start, end - 1) + if @is_working(end - 1) { 1 } else { 0 }
}

pub fn Calendar.working_minutes(self, start: Minute, end: Minute) -> Int {
  claim result == @minutes_worked(start, end)

  var total = 0, from = start
  while from < end {
    invariant start <= from <= max(start, end) and total == @minutes_worked(start, from)

    to = @next_change(from, end)
    proof counts_a_run(self, start, from, to)
    if @is_working(from) { total += to - from }
    from = to
  }

  total
}

// Returns the first minute from `start` on that's a working minute, or else is not, as `is_working`
// says. If there's none before `end`, it returns that.
pub fn Calendar.first_minute(self, start: Minute, end: Minute, is_working: Bool) -> Minute {
  require start <= end
  claim start <= result <= end and (result == end or @is_working(result) == is_working)
  claim every minute in start..result { @is_working(minute) != is_working }

  var from = start
  while from < end and @is_working(from) != is_working { from = @next_change(from, end) }
  from
}

// The parts of that span that are outside working hours, in order.
pub fn Calendar.breaks(self, span: Span) -> List<Span> {
  var found = List<Span>(), from = @first_minute(span.from, span.to, false)
  while from < span.to {
    to = @first_minute(from, span.to, true)
    found.push(Span { from, to })
    from = @first_minute(to, span.to, false)
  }

  found
}

// Returns a minute after `from`, up to which nothing opens or closes.
fn Calendar.next_change(self, from: Minute, end: Minute) -> Minute {
  require from < end
  claim from < result <= end
  claim every minute in from..result { @is_working(minute) == @is_working(from) }

  era_end = @next_era(from, end)
  era = @era_at(from) else return era_end
  local = era.local(from)
  (day, of_day) = (local.floor_div(minutes_a_day), local.floor_mod(minutes_a_day))
  edge = match era.opening_on(day) {
    some(opening) if of_day < opening.from() => opening.from()
    some(opening) if of_day < opening.to() => opening.to()
    else => minutes_a_day
  }

  next = @next_closure(day, from, era.next_shift(from, min(era_end, from + edge - of_day)))
  prove every minute in from..next {
    era.local(minute).floor_div(minutes_a_day) == day
      and era.local(minute).floor_mod(minutes_a_day) == of_day + minute - from
  }

  next
}

// Each of these three returns `end`, unless what it's named for comes sooner.

fn Calendar.next_era(self, from: Minute, end: Minute) -> Minute {
  require from < end
  claim from < result <= end
  claim every minute in from..result { identical(@era_at(minute), @era_at(from)) }

  @eras.filter(it => from < it.since < end).map(it => it.since).min() else end
}

fn Calendar.next_closure(self, day: Int, from: Minute, end: Minute) -> Minute {
  require from < end
  claim from < result <= end
  claim every minute in from..result { @is_closed(day, minute) == @is_closed(day, from) }

  closures = @closures.get(day) else return end
  closures.filter(it => from < it.since < end).map(it => it.since).min() else end
}

// A shift is when the clocks go forward or back.
fn Era.next_shift(self, from: Minute, end: Minute) -> Minute {
  require from < end
  claim from < result <= end
  claim every minute in from..result { @local(minute) == @local(from) + minute - from }

  shift = @zone.next_change(moment_of(from)) else return end
  min(end, shift.micros().ceil_div(60_000_000))
}

// ## Lemmas

// However many changes follow the first `kept`, they alter no minute that came before them.
pub proof fn the_past_stays(amendments: [Amendment], kept: Int, minute: Minute) {
  require 0 <= kept <= amendments.size
  require every i in kept..amendments.size { minute < amendments[i].at }
  claim if Calendar.of(amendments[..kept]) returns earlier
      and Calendar.of(amendments) returns later {
    later.is_working(minute) == earlier.is_working(minute)
  }

  prove every n in 0..=kept {
    identical(amended(amendments[..kept], n), amended(amendments, n))
  }

  prove every n in kept..=amendments.size {
    if amended(amendments, n) is some(later) {
      amended(amendments, kept) is some(earlier)
        and later.is_working(minute) == earlier.is_working(minute)
    }
  }
}

proof fn counts_a_run(calendar: Calendar, start: Minute, from: Minute, to: Minute) {
  require start <= from <= to
  require every minute in from..to { calendar.is_working(minute) == calendar.is_working(from) }
  claim calendar.minutes_worked(start, to)
    == calendar.minutes_worked(start, from) + if calendar.is_working(from) { to - from } else { 0 }

  if from < to { counts_a_run(calendar, start, from, to - 1) }
}
