// Passing an apartment's keys from hand to hand.
import calls { Seen }
import server/backend { Tx }
import ../share/crew { Holder }
import ../share/history { Event, Note, Reason }
import ../share/ledger { Keys }
import ./journal
import ./state { State }

export mutation offer(edit db: State, edit tx: Tx, seen: Seen<Keys>, to: Holder, note: Note) {
  move(edit db, tx, seen, :offered(to, note))
}

export mutation accept(edit db: State, edit tx: Tx, seen: Seen<Keys>) {
  move(edit db, tx, seen, :accepted)
}

export mutation send_back(edit db: State, edit tx: Tx, seen: Seen<Keys>, reason: Reason) {
  move(edit db, tx, seen, :sent_back(reason))
}

export mutation withdraw(edit db: State, edit tx: Tx, seen: Seen<Keys>) {
  move(edit db, tx, seen, :withdrawn)
}

export mutation recall(edit db: State, edit tx: Tx, seen: Seen<Keys>, reason: Reason) {
  move(edit db, tx, seen, :recalled(reason))
}

// The referee's refusals say more, so they come first. If the keys aren't as the person saw them,
// the failure takes the new entry out again.
fn move(edit db: State, tx: Tx, seen: Seen<Keys>, take event: Event) {
  id = seen.value.vacancy_id
  current = journal.ledger_of(db, id).keys(id)
  journal.record(edit db, tx, id, event)
  seen.check_unchanged(
    current,
    message: "Something about these keys has just changed. Look again first.",
  )
}
