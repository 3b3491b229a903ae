// The ranking starts afresh with each season, which lasts until the manager starts the next.
import calls { Edit }
import server/backend { Tx, User }
import ../share/crew { Name }
import ../share/ledger { Ledger }
import ../share/minutes { Span, forever, minute_of }
import ../share/vacancy { Vacancy }
import ./access
import ./state { State }

pub data Season { name: Name, span: Span }

// `vacancies` has those that were empty at any time in the season.
pub data Board { season: Season, vacancies: List<Vacancy> }

// The first season runs from the beginning, and has no row until it's renamed.
fn all_seasons(db: State) -> List<Season> {
  var starts = db.seasons.all().keys()
  if not starts.has(0) { starts.insert(0, 0) }
  List.filled_by(starts.size, i => Season {
    name: db.seasons.get(starts[i]) else "Opening season",
    span: Span { from: starts[i], to: starts.get(i + 1) else forever },
  })
}

// A season goes by the minute at which it started. With none, this finds the current one.
fn find(db: State, start: Int?) -> Season {
  all_seasons(db).last_where(season => start is none or season.span.from == start)
    else fail calls.not_found("There's no such season.")
}

// The newest comes first.
export query list(_: User, db: State) -> List<Season> { all_seasons(db).reversed() }

export query board(user: User, db: State, start: Int?) -> Board {
  season = find(db, start)
  ids = db.vacancies.all_by(it => it.ended).from(season.span.from).keys()
  vacancies = ids
    .map(id => access.vacancy(db, user, id))
    .filter(it => Ledger.of(it.history).moved_out < season.span.to)
  Board { season, vacancies }
}

export mutation begin(edit db: State, edit tx: Tx, name: Name) {
  access.check_manager(tx.role)
  start = minute_of(tx.now)
  if start <= find(db, none).span.from { fail calls.invalid("A season has only just begun.") }
  db.seasons.insert(start, name)
}

export mutation rename(edit db: State, edit tx: Tx, start: Int, change: Edit<Name>) -> Name {
  access.check_manager(tx.role)
  season = find(db, start)
  name = change.over(season.name)
  db.seasons.put(season.span.from, name)
  name
}
