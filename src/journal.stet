// The one way that anything is added to a vacancy's history.
import calls { Seen }
import server/saved_state { Tx }
import ../share/history { Entry, Event }
import ../share/ledger { Keys, Ledger }
import ../share/minutes { minute_of }
import ./access
import ./account
import ./soundness
import ./state { State }

pub fn record(edit db: State, tx: Tx, id: Str, take event: Event) {
  var saved = access.saved_vacancy(db, id)
  ledger = Ledger.of(saved.history)

  // Entries stay in order even if the server's clock is set back.
  at = max(minute_of(tx.now), saved.history.latest())
  side = access.acting_side(db, tx, event)
  entry = Entry { at, by: account.name_of(db, tx.user_id), side, event }
  access.check_entry(tx.role, ledger, entry)
  spec (earlier, added) = (saved.history, entry)
  saved.history.entries.push(entry)
  proof soundness.stays_sound(earlier, added, saved.history)
  db.vacancies.put(id, saved)
}

pub fn ledger_of(db: State, id: Str) -> Ledger { Ledger.of(access.saved_vacancy(db, id).history) }

// The referee's refusals say more, so they come first. If the keys aren't as the person saw them,
// the failure takes the new entry out again.
pub fn move_keys(edit db: State, tx: Tx, seen: Seen<Keys>, take event: Event) {
  id = seen.value.vacancy_id
  current = ledger_of(db, id).keys(id)
  record(edit db, tx, id, event)
  seen.check_unchanged(
    current,
    message: "Something about these keys has just changed. Look again first.",
  )
}
