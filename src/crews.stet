// The crews. Everyone sees them, and the manager sets them up.
import calls { Edit }
import unicode
import server/backend { Tx, User }
import ../share/crew { Crew, Profile }
import ./access
import ./state { SavedCrew, State }

// They come in the order that they were added, which is the order of a new vacancy's jobs.
export query list(_: User, db: State) -> List<Crew> {
  db.crews.all().map(row => Crew { id: row.key(), profile: row.value().profile })
}

export mutation add(edit db: State, edit tx: Tx, profile: Profile) -> Text {
  access.check_manager(tx.role)
  id = tx.new_id()
  check_name_is_free(db, id, profile.name)
  db.crews.insert(id, SavedCrew { profile })
  id
}

export mutation update(edit db: State, edit tx: Tx, id: Text, change: Edit<Profile>) -> Profile {
  access.check_manager(tx.role)
  profile = change.over(find(db, id))
  check_name_is_free(db, id, profile.name)
  db.crews.put(id, SavedCrew { profile })
  profile
}

pub fn find(db: State, id: Str) -> Profile {
  db.crews.get(id)?.profile else fail calls.not_found("There's no such crew.")
}

pub fn check_takes_jobs(db: State, id: Str) {
  profile = find(db, id)
  if profile.is_retired { fail calls.invalid("The crew “{profile.name}” is retired.") }
}

fn check_name_is_free(db: State, id: Str, name: Str) {
  (other_id, _) = db.crews.find(it => it.name, unicode.name_key(name)) else return
  if other_id != id {
    fail calls.invalid("Another crew has that name.", field: "name")
  }
}
