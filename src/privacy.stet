// Proves that what a crew member reads doesn't depend on any rent, not even by its order or by a
// refusal. Each query that sends rents to anyone needs a function here. Nothing calls them, and
// main.stet imports this file so that they're proved.
import server/backend { User }
import ../share/rent { Rent }
import ./contests
import ./roles { Role }
import ./seasons
import ./state { State }
import ./vacancies

pub data NewRent { vacancy_id: Text, monthly: Rent }

type Outcome<T, E> = replied(T) | refused(E)

fn outcome<T, E>(ask: fn() -> T fails E) -> Outcome<T, E> {
  :replied(ask() catch refusal { return :refused(refusal) })
}

pub fn one_hides_rents(edit db: State, user: User, new: NewRent, id: Text) -> ProofOnly<Bool>
    fails nothing {
  claim result

  before = outcome(() => vacancies.one(user, db, id))
  db.set_rent(new.vacancy_id, new.monthly)
  after = outcome(() => vacancies.one(user, db, id))
  proof_only(user.role != Role.crew.rank or identical(before, after))
}

pub fn list_hides_rents(edit db: State, user: User, new: NewRent) -> ProofOnly<Bool> fails nothing {
  claim result

  before = outcome(() => vacancies.list(user, db))
  db.set_rent(new.vacancy_id, new.monthly)
  after = outcome(() => vacancies.list(user, db))
  proof_only(user.role != Role.crew.rank or identical(before, after))
}

pub fn still_empty_hides_rents(edit db: State, user: User, new: NewRent) -> ProofOnly<Bool>
    fails nothing {
  claim result

  before = outcome(() => vacancies.still_empty(user, db))
  db.set_rent(new.vacancy_id, new.monthly)
  after = outcome(() => vacancies.still_empty(user, db))
  proof_only(user.role != Role.crew.rank or identical(before, after))
}

pub fn contest_list_hides_rents(edit db: State, user: User, new: NewRent) -> ProofOnly<Bool>
    fails nothing {
  claim result

  before = outcome(() => contests.list(user, db))
  db.set_rent(new.vacancy_id, new.monthly)
  after = outcome(() => contests.list(user, db))
  proof_only(user.role != Role.crew.rank or identical(before, after))
}

pub fn board_hides_rents(edit db: State, user: User, new: NewRent, start: Int?) -> ProofOnly<Bool>
    fails nothing {
  claim result

  before = outcome(() => seasons.board(user, db, start))
  db.set_rent(new.vacancy_id, new.monthly)
  after = outcome(() => seasons.board(user, db, start))
  proof_only(user.role != Role.crew.rank or identical(before, after))
}
