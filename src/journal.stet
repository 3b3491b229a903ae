// The one way that anything is added to a vacancy's history.
import calls
import server/saved_state { Tx }
import ../share/history { Entry, Event }
import ../share/ledger { Ledger }
import ../share/minutes { minute_of }
import ./access
import ./account
import ./referee
import ./state { State }

pub fn record(edit db: State, tx: Tx, id: Str, take event: Event) {
  var saved = access.saved_vacancy(db, id)
  side = access.acting_side(db, tx, event)

  // Entries stay in order even if the server's clock is set back.
  at = max(minute_of(tx.now), saved.history.latest())
  entry = Entry { at, by: account.name_of(db, tx.user_id), side, event }
  if referee.refusal(Ledger.of(saved.history), entry) is some(reason) { fail calls.invalid(reason) }
  saved.history.entries.push(entry)
  db.vacancies.put(id, saved)
}

pub fn ledger_of(db: State, id: Str) -> Ledger { Ledger.of(access.saved_vacancy(db, id).history) }
