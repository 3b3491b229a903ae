// Lets the manager try the app on made-up apartments, and clear them away afterward.
import calls
import unicode
import server/backend { Tx, User }
import ../share/crew { Profile }
import ../share/ledger { Ledger }
import ../share/minutes { minute_of }
import ./access
import ./sample_stories { profiles, stories }
import ./state { SavedCrew, SavedVacancy, State }

pub type Sample = on_offer | loaded | not_needed

export query status(_: User, db: State) -> Sample {
  if db.vacancies.size() == 0 { return :on_offer }
  if sample_ids(db).is_empty() { :not_needed } else { :loaded }
}

export mutation load(edit db: State, edit tx: Tx) {
  access.check_manager(tx.role)
  if db.vacancies.size() > 0 {
    fail calls.invalid("The sample can only be loaded before the first move-out.")
  }

  var crew_ids = List<Text>()
  for profile in profiles { crew_ids.push(find_or_add_crew(edit db, edit tx, profile)) }
  for story in stories {
    invariant every key: Text { db.vacancies.row(key)?.is_sample != false }

    (id, history) = (tx.new_id(), story.history(crew_ids, minute_of(tx.now)))
    chased_move = Ledger.of(history).key_moves  // Nobody is mailed about a made-up handoff.
    db.vacancies.insert(id, SavedVacancy {
      unit: story.unit,
      history,
      chased_move,
      is_sample: true,
    })

    db.set_rent(id, story.rent)
  }
}

// The crews stay, since real people and jobs may have been given to them by now.
export mutation clear(edit db: State, edit tx: Tx) {
  access.check_manager(tx.role)
  for id in sample_ids(db) {
    db.vacancies.remove(id)
    db.rents.remove(id)
  }
}

fn sample_ids(db: State) -> List<Text> {
  // The sample is loaded before anything else, so its ids come first.
  db.vacancies.all()
    .limit(stories.size)
    .keys()
    .filter(id => db.vacancies.get(id)?.is_sample == true)
}

fn find_or_add_crew(edit db: State, edit tx: Tx, profile: Profile) -> Text {
  if db.crews.find(it => it.name, unicode.name_key(profile.name)) is some((found, _)) {
    return found
  }

  id = tx.new_id()
  db.crews.insert(id, SavedCrew { profile })
  id
}
