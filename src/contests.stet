// A crew contests a stretch of time, and the manager rules on whose it was.
import calls
import server/backend { Tx, User }
import ../share/crew { Holder }
import ../share/history { Attribution, Reason }
import ../share/ledger { Ledger }
import ../share/minutes { Span, forever }
import ../share/vacancy { Vacancy }
import ./access
import ./clock { past_minute }
import ./journal
import ./state { State }

// An Attribution as a form sends it.
pub data Statement { from: Moment, to: Moment, whose: Holder, reason: Reason }

fn Statement.checked(self, now: Moment) -> Attribution {
  span = Span.between(past_minute(@from, now, "from"), past_minute(@to, now, "to"))
    else fail calls.invalid("The end has to be after the start.", field: "to")
  Attribution { span, whose: @whose, reason: @reason }
}

export mutation raise(edit db: State, edit tx: Tx, id: Text, statement: Statement) {
  journal.record(edit db, tx, id, :contested(statement.checked(tx.now)))
}

export mutation drop(edit db: State, edit tx: Tx, id: Text, number: Int) {
  journal.record(edit db, tx, id, :contest_dropped(number))
}

// A contest can't be edited, and its time can't be moved while it's open. So its number is enough
// to say what the manager saw.
export mutation rule(edit db: State, edit tx: Tx, id: Text, number: Int, statement: Statement) {
  journal.record(edit db, tx, id, :ruled(number, statement.checked(tx.now)))
}

// Moves time that nobody has contested.
export mutation reassign(edit db: State, edit tx: Tx, id: Text, statement: Statement) {
  journal.record(edit db, tx, id, :reassigned(statement.checked(tx.now)))
}

const settled_vacancies_shown = 30

// Gives every vacancy that has an open contest, and the latest of those whose contests are settled.
export query list(user: User, db: State) -> List<Vacancy> {
  wanted = db.vacancies.count_by(it => it.contested, forever) + settled_vacancies_shown
  ids = db.vacancies.all_by(it => it.contested).reversed().limit(wanted).keys()
  ids.map(id => access.vacancy(db, user, id))
}

export query count_open(_: User, db: State) -> Int {
  disputed = db.vacancies.all_with_key(it => it.contested, forever).values()
  disputed.sum(saved => Ledger.of(saved.history).open_contests().size)
}
