// Who may see and do what. Queries and mutations ask here, and don't test the user themselves.
import calls
import server/backend { User }
import server/private_rows
import server/saved_state { Tx }
import ../share/crew { Holder }
import ../share/history { Event }
import ../share/ledger { Ledger }
import ../share/minutes { Minute }
import ../share/rent { Rent }
import ../share/vacancy { Vacancy }
import ./account
import ./late_move_in
import ./move_out_referee { correction_refusal, crosses_a_ruling }
import ./roles { Role }
import ./state { SavedVacancy, State }

// What the page needs to know to offer someone just what the server would allow.
pub data Viewer { name: Text, side: Holder?, sees_rents: Bool, is_office: Bool, is_manager: Bool }

pub fn viewer(db: State, user: User) -> Viewer {
  Viewer {
    name: account.name_of(db, user.id),
    side: db.side_of(user.id, user.role),
    sees_rents: user.role >= Role.display.rank,
    is_office: user.role >= Role.office.rank,
    is_manager: user.role >= Role.manager.rank,
  }
}

fn check_office(rank: Int) {
  if rank < Role.office.rank { fail calls.forbidden("Only the office can do that.") }
}

pub fn check_manager(rank: Int) {
  if rank < Role.manager.rank { fail calls.forbidden("Only the manager can do that.") }
}

// This is the only way to a rent, as main.stet claims. Only the server's sign-in check can make a
// User, so a route can't ask with anyone's role but its caller's.
pub fn rent(db: State, user: User, vacancy_id: Str) -> Rent? {
  claim if user.role == Role.crew.rank { result is none }

  if user.role < Role.display.rank { return none }
  stored = try db.rents.get(vacancy_id)
  stored.read(private_rows.read_as(stored.owner))?.monthly
}

// Everyone who is signed in may see every history.
pub fn saved_vacancy(db: State, id: Str) -> SavedVacancy {
  db.vacancies.get(id) else fail calls.not_found("There's no such apartment on the clock.")
}

pub fn vacancy(db: State, user: User, id: Str) -> Vacancy {
  claim if succeeds and user.role == Role.crew.rank { result.rent is none }

  saved = saved_vacancy(db, id)
  Vacancy { id, unit: saved.unit, history: saved.history, rent: rent(db, user, id) }
}

// Returns whom the caller acts for, if their role lets them add this kind of event.
pub fn acting_side(db: State, tx: Tx, ledger: Ledger, event: Event, now: Minute) -> Holder {
  match event {
    :offered(..) | :accepted | :sent_back(_) | :withdrawn => {}
    :contested(_) | :contest_dropped(_) => {}
    :moved_in(at) => check_may_move_in(tx.role, ledger, at, now)
    :move_out_corrected(was, to, _) => check_may_correct(tx.role, ledger, was, to, now)
    :job_added(_) => check_office(tx.role)
    :job_dropped(crew_id) => check_may_drop(tx.role, ledger, crew_id)
    :ruled(..) | :reassigned(_) | :allowance_changed(..) => check_manager(tx.role)
    :recalled(_) | :voided(_) | :reopened(_) | :restored(_) => check_manager(tx.role)
  }

  db.side_of(tx.user_id, tx.role)
    else fail calls.forbidden("This account isn't on a crew, so it can only watch.")
}

fn check_may_drop(rank: Int, ledger: Ledger, crew_id: Text) {
  check_office(rank)

  // The referee has better words for a job that not even the manager can drop.
  if rank >= Role.manager.rank or not ledger.is_droppable(crew_id) { return }
  if ledger.adjusted_jobs.has(crew_id) {
    fail calls.forbidden("The manager has changed that job's allowance, so only she can drop it.")
  }
}

fn check_may_move_in(rank: Int, ledger: Ledger, at: Minute, now: Minute) {
  check_office(rank)

  // The referee has better words for a move-in that's dated before the move-out.
  if rank >= Role.manager.rank or at < ledger.moved_out { return }
  if late_move_in.needs_manager(ledger, at, now) is some(reason) { fail calls.forbidden(reason) }
}

fn check_may_correct(rank: Int, ledger: Ledger, was: Minute, to: Minute, now: Minute) {
  check_office(rank)
  if rank >= Role.manager.rank or not crosses_a_ruling(ledger, to) { return }

  // The referee has better words for a correction that not even the manager can make.
  if ledger.status is not :void(..) and correction_refusal(ledger, :office, was, to, now) is none {
    fail calls.forbidden(
      "Some of the time in between has been ruled on, so only the manager can correct it."
    )
  }
}
