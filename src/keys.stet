// Passing an apartment's keys from hand to hand.
import calls { Seen }
import server/backend { Tx }
import ../share/crew { Holder }
import ../share/history { Event, Note, Reason }
import ../share/ledger { Keys }
import ../share/minutes { minute_of }
import ./alerts
import ./journal
import ./state { State }

export mutation offer(edit db: State, edit tx: Tx, seen: Seen<Keys>, to: Holder, note: Note) {
  hours = db.answer_hours
  journal.move_keys(edit db, tx, seen, :offered(to, note, hours))
  alerts.announce(db, edit tx, seen.value.vacancy_id, is_overdue: false)
  calendar = db.calendar()
  alerts.watch(edit db, calendar, seen.value.vacancy_id, minute_of(tx.now))
}

export mutation accept(edit db: State, edit tx: Tx, seen: Seen<Keys>) {
  journal.move_keys(edit db, tx, seen, :accepted)
}

export mutation send_back(edit db: State, edit tx: Tx, seen: Seen<Keys>, reason: Reason) {
  journal.move_keys(edit db, tx, seen, :sent_back(reason))
}

export mutation withdraw(edit db: State, edit tx: Tx, seen: Seen<Keys>) {
  journal.move_keys(edit db, tx, seen, :withdrawn)
}

export mutation recall(edit db: State, edit tx: Tx, seen: Seen<Keys>, reason: Reason) {
  journal.move_keys(edit db, tx, seen, :recalled(reason))
}
