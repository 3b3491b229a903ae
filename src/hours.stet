// The property's working hours. Everyone sees them, and the manager sets them.
import calls { Edit }
import time { Date }
import server/backend { Tx, User }
import server/saved_state
import ../share/minutes { minute_of }
import ../share/working_hours { Amendment, Change, Week, latest_week, round_the_clock }
import ./access
import ./account
import ./alerts
import ./hours_referee
import ./state { State }

// Every change so far, oldest first.
export query list(_: User, db: State) -> List<Amendment> { db.hours.all().values() }

export mutation set_week(edit db: State, edit tx: Tx, change: Edit<Week>) -> Week {
  access.check_manager(tx.role)
  current = latest_week(db.hours.all().values())
  week = change.over(current else round_the_clock)
  if week != current { amend(edit db, tx, :week_set(week)) }
  week
}

export mutation close_date(edit db: State, edit tx: Tx, date: Date) {
  access.check_manager(tx.role)
  amend(edit db, tx, :date_closed(date))
}

export mutation open_date(edit db: State, edit tx: Tx, date: Date) {
  access.check_manager(tx.role)
  amend(edit db, tx, :date_opened(date))
}

fn amend(edit db: State, tx: saved_state.Tx, take change: Change) {
  // Every minute before this one stays a working minute, or stays not one.
  claim if succeeds and (old db).calendar() returns earlier and db.calendar() returns later {
    every minute in 0..minute_of(tx.now) { later.is_working(minute) == earlier.is_working(minute) }
  }

  number = db.next_amendment_number()

  // Changes stay in order even if the server's clock is set back.
  at = max(minute_of(tx.now), db.hours.get(number - 1)?.at else 0)
  amendment = Amendment { at, by: account.name_of(db, tx.user_id), change }
  if hours_referee.refusal(db.calendar(), amendment) is some(reason) { fail calls.invalid(reason) }
  spec (rows, added) = (db.hours.entries(), amendment)
  prove every row in rows { row.0 < number }
  db.hours.insert(number, amendment)
  prove db.hours.entries() == rows + [(number, added)]
  alerts.watch_all(edit db, minute_of(tx.now))
}
