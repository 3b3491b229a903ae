// Decides which changes may be made to the working hours.
import time { Date }
import tzdata
import ../share/calendar { Calendar }
import ../share/minutes { Minute }
import ../share/working_hours { Amendment, Week, day_names }

// Returns why the amendment can't be made, or none if it can.
pub fn refusal(calendar: Calendar, amendment: Amendment) -> Text? {
  match amendment.change {
    :week_set(week) => week_refusal(week)
    :date_closed(date) => date_refusal(calendar, date, amendment.at, is_closing: true)
    :date_opened(date) => date_refusal(calendar, date, amendment.at, is_closing: false)
  }
}

fn week_refusal(week: Week) -> Text? {
  if tzdata.load(week.zone) is none {
    return "There's no such time zone. Choose one from the list, such as America/New_York."
  }

  if week.days.all(it => it is none) { return "At least one day has to be open." }
  for place, day in week.days {
    opening = day else continue
    if [opening.opens, opening.closes].any(it => it.second != 0 or it.ms != 0) {
      return "Give {day_names[place]}'s times in whole minutes."
    }

    if opening.from() >= opening.to() {
      return "{day_names[place]} has to close later than it opens, and by midnight."
    }
  }

  none
}

fn date_refusal(calendar: Calendar, date: Date, now: Minute, is_closing: Bool) -> Text? {
  today = calendar.clock_at(now)?.date else return "Set the working week and its time zone first."
  if date < today {
    return "That date is past. Only today or a later one can be closed or opened."
  }

  if calendar.is_closed(date.day_number(), now) != is_closing { return none }
  if is_closing { "That date is already closed." } else { "That date isn't closed." }
}
