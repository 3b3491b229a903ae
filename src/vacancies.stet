// Empty apartments, from move-out to move-in.
import calls { Edit, Seen }
import server/backend { Staff, Tx, User }
import ../share/history { Event, History, Job, Reason, is_one_job_each }
import ../share/ledger { Keys, Ledger, Status }
import ../share/minutes { Minute, forever, minute_of }
import ../share/rent { Rent }
import ../share/stop { Stop }
import ../share/vacancy { Unit, Vacancy }
import ./access
import ./clock { past_minute }
import ./crews
import ./journal
import ./state { SavedVacancy, State }

// What can be corrected later without touching the clock.
pub data Details { unit: Unit, rent: Rent }

pub data Summary { key id: Text, unit: Unit, moved_out: Minute, status: Status, rent: Rent? }

export query list(user: User, db: State) -> List<Summary> {
  db.vacancies.all().keys().map(id => {
    found = access.vacancy(db, user, id)
    ledger = Ledger.of(found.history)
    Summary {
      id,
      unit: found.unit,
      moved_out: ledger.moved_out,
      status: ledger.status,
      rent: found.rent,
    }
  })
}

export query still_empty(user: User, db: State) -> List<Vacancy> {
  db.vacancies.all_with_key(it => it.ended, forever).keys().map(id => access.vacancy(db, user, id))
}

export query one(user: User, db: State, id: Text) -> Vacancy { access.vacancy(db, user, id) }

// Starts the clock, with the keys in the office.
export mutation open(
  _: Staff,
  edit db: State,
  edit tx: Tx,
  details: Details,
  moved_out: Moment,
  jobs: List<Job>,
) -> Text {
  for job in jobs { crews.check_takes_jobs(db, job.crew_id) }
  if not is_one_job_each(jobs) {
    fail calls.invalid("A crew can have only one job in an apartment.")
  }

  id = tx.new_id()
  history = History { moved_out: past_minute(moved_out, tx.now, "moved_out"), jobs }
  db.vacancies.insert(id, SavedVacancy { unit: details.unit, history })
  db.set_rent(id, details.rent)
  id
}

// It would be `correct_details`, but a route has to keep its name.
export mutation correct(staff: Staff, edit db: State, id: Text, change: Edit<Details>) -> Details {
  saved = access.saved_vacancy(db, id)
  rent =
    access.rent(db, User.of_staff(staff), id) else panic("the office sees every vacancy's rent")
  details = change.over(Details { unit: saved.unit, rent })
  db.vacancies.put(id, SavedVacancy { ..saved, unit: details.unit })
  db.set_rent(id, details.rent)
  details
}

// `seen` is the move-out as the person saw it.
export mutation correct_move_out(
  _: Staff,
  edit db: State,
  edit tx: Tx,
  id: Text,
  seen: Seen<Minute>,
  moved_out: Moment,
  reason: Reason,
) {
  was = journal.ledger_of(db, id).moved_out
  seen.check_unchanged(was, message: "This move-out has just been corrected. Look again first.")
  to = past_minute(moved_out, tx.now, "moved_out")
  journal.record(edit db, tx, id, :move_out_corrected(was, to, reason))
}

// Stops the clock, whoever has the keys.
export mutation move_in(_: Staff, edit db: State, edit tx: Tx, seen: Seen<Keys>, at: Moment) {
  journal.move_keys(edit db, tx, seen, :moved_in(past_minute(at, tx.now, "at")))
}

export mutation strike_out(edit db: State, edit tx: Tx, seen: Seen<Keys>, reason: Reason) {
  journal.move_keys(edit db, tx, seen, :voided(reason))
}

// `stop` is what the form said that it would undo.
export mutation put_back(
  edit db: State,
  edit tx: Tx,
  seen: Seen<Keys>,
  stop: Stop,
  reason: Reason,
) {
  // Only `:reopened` undoes a move-in, as promises.stet proves.
  claim before journal.record(event: added) { stop is :move_in or added is :restored(_) }

  access.check_manager(tx.role)
  status = journal.ledger_of(db, seen.value.vacancy_id).status
  if stop.obstacle(status) is some(why) { fail calls.invalid(why) }
  event = if stop is :move_in { Event.reopened(reason) } else { Event.restored(reason) }
  journal.move_keys(edit db, tx, seen, event)
}
