// Who may see and do what. Queries and mutations ask here, and don't test the user themselves.
import calls
import server/backend { User }
import server/private_rows
import server/saved_state { Tx }
import ../share/crew { Holder }
import ../share/history { Entry, Event }
import ../share/ledger { Ledger }
import ../share/rent { Rent }
import ../share/vacancy { Vacancy }
import ./account
import ./referee
import ./roles { Role }
import ./state { SavedVacancy, State }

// What the page needs to know to offer someone just what the server would allow.
pub data Viewer { name: Text, side: Holder?, sees_rents: Bool, is_office: Bool, is_manager: Bool }

pub fn viewer(db: State, user: User) -> Viewer {
  Viewer {
    name: account.name_of(db, user.id),
    side: db.side_of(user.id, user.role),
    sees_rents: user.role >= Role.display.rank,
    is_office: user.role >= Role.office.rank,
    is_manager: user.role >= Role.manager.rank,
  }
}

fn check_office(rank: Int) {
  if rank < Role.office.rank { fail calls.forbidden("Only the office can do that.") }
}

pub fn check_manager(rank: Int) {
  if rank < Role.manager.rank { fail calls.forbidden("Only the manager can do that.") }
}

// This is the only way to a rent, as main.stet claims. Only the server's sign-in check can make a
// User, so a route can't ask with anyone's role but its caller's.
pub fn rent(db: State, user: User, vacancy_id: Str) -> Rent? {
  claim if user.role == Role.crew.rank { result is none }

  if user.role < Role.display.rank { return none }
  stored = try db.rents.get(vacancy_id)
  stored.read(private_rows.read_as(stored.owner))?.monthly
}

// Everyone who is signed in may see every history.
pub fn saved_vacancy(db: State, id: Str) -> SavedVacancy {
  db.vacancies.get(id) else fail calls.not_found("There's no such apartment on the clock.")
}

pub fn vacancy(db: State, user: User, id: Str) -> Vacancy {
  claim if succeeds and user.role == Role.crew.rank { result.rent is none }

  saved = saved_vacancy(db, id)
  Vacancy { id, unit: saved.unit, history: saved.history, rent: rent(db, user, id) }
}

// ## Adding to a history

// Returns whom the caller acts for, if their role lets them add this kind of event.
pub fn acting_side(db: State, tx: Tx, event: Event) -> Holder {
  match event {
    :offered(..) | :accepted | :sent_back(_) | :withdrawn => {}
    :contested(_) | :contest_dropped(_) => {}
    :moved_in(_) | :move_out_corrected(..) => check_office(tx.role)
    :job_added(_) | :job_dropped(_) => check_office(tx.role)
    :ruled(..) | :reassigned(_) | :allowance_changed(..) => check_manager(tx.role)
    :recalled(_) | :voided(_) | :reopened(_) | :restored(_) => check_manager(tx.role)
  }

  db.side_of(tx.user_id, tx.role)
    else fail calls.forbidden("This account isn't on a crew, so it can only watch.")
}

// Fails with the referee's reason, if it has one that holds for someone of that rank.
pub fn check_entry(rank: Int, ledger: Ledger, entry: Entry) {
  refusal = referee.refusal(ledger, entry)

  // The office is sent to the manager only for an entry that she could add. The one exception is a
  // move-in, for which that comes before any other reason unless it's dated before the move-out.
  may_refer = refusal is none or (entry.event is :moved_in(at) and at >= ledger.moved_out)
  if rank < Role.manager.rank and may_refer {
    if referee.needs_manager(ledger, entry) is some(reason) { fail calls.forbidden(reason) }
  }

  if refusal is some(reason) { fail calls.invalid(reason) }
}
