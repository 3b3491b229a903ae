// What the server saves. Rows are held in memory, and each change is synced to a log on disk before
// the reply is sent.
import unicode
import server/members
import server/private_rows { Private }
import server/saved_state
import server/store
import ../share/calendar { Calendar }
import ../share/crew { Holder, Hours, Name, Profile }
import ../share/history { History }
import ../share/ledger { Ledger }
import ../share/minutes { Minute, forever, moment_of }
import ../share/rent { Rent }
import ../share/vacancy { Unit }
import ../share/working_hours { Amendment }
import ./roles { Role }
import ./rules
import ./soundness

pub type UserName = Text
  where not it.is_blank() and it.char_count() <= 100, "Enter a name of up to 100 characters."

pub data SavedCrew { profile: Profile }

pub data CrewIndexes { name: store.Index<Text> }

pub CrewIndexes is store.Indexes<Text, SavedCrew> {
  fn add_keys(edit self, _id: Text, saved: SavedCrew) {
    @name.add_unique(unicode.name_key(saved.profile.name))
  }
}

// `chased_move` is the ledger's `key_moves` at the last offer that was reported overdue. `check_at`
// is when to see whether the latest offer is, and is none for one from before working hours.
pub data SavedVacancy {
  unit: Unit,
  history: History,
  chased_move: Int = 0,
  check_at: Minute? = none,
  is_sample: Bool = false,
}

// Names with the same key are one apartment's. Case and outer spaces are ignored, and any run of
// white space counts as one space.
pub fn apartment_key(unit: Str) -> Text { unicode.words(unicode.name_key(unit)).join(" ") }

// `ended` is `forever` for an apartment that's still empty. `contested` is when its latest contest
// was raised, or `forever` while one is open.
pub data VacancyIndexes {
  unit: store.Index<Text>,
  ended: store.Index<Int>,
  contested: store.Index<Int>,
  overdue: store.Due,
}

pub VacancyIndexes is store.Indexes<Text, SavedVacancy> {
  fn add_keys(edit self, _id: Text, saved: SavedVacancy) {
    @unit.add(apartment_key(saved.unit))
    ledger = Ledger.of(saved.history)
    if ledger.status is :void(..) { return }
    @ended.add(ledger.ended() else forever)
    if ledger.handoff is some(handoff) and saved.chased_move != ledger.key_moves {
      @overdue.add(moment_of(saved.check_at else (handoff.at + handoff.hours_to_answer * 60)))
    }

    latest = ledger.contests.last() else return
    @contested.add(if ledger.open_contests().is_empty() { latest.at } else { forever })
  }
}

pub data SavedRent { monthly: Rent }

pub type State {
  // By user id. Others are shown these, and not email addresses.
  pub names: store.Table<Text, UserName> = store.Table(),
  pub crews: store.Table<Text, SavedCrew, store.InMemory, CrewIndexes> = store.Table(),
  pub memberships: store.Table<Text, Text> = store.Table(),  // a crew's id, by user id
  pub vacancies: store.Table<Text, SavedVacancy, store.InMemory, VacancyIndexes> = store.Table(),
  pub seasons: store.Table<Int, Name> = store.Table(),     // by the minute at which each started
  pub hours: store.Table<Int, Amendment> = store.Table(),  // numbered from 0, in order

  // By the vacancy's id. Only access.rent can look inside these.
  pub rents: store.Table<Text, Private<SavedRent>> = store.Table(),

  // A handoff is overdue once it has waited this many working hours.
  pub answer_hours: Hours = 2,
}

pub State is store.Tables

// Returns whom a user acts for. That's none for a wall display, and for someone with no crew yet.
pub fn State.side_of(self, user_id: Str, rank: Int) -> Holder? {
  claim (result == some(Holder.office)) == (rank >= Role.office.rank)
  claim if result is some(:crew(id)) { rank == Role.crew.rank and @memberships.row(user_id) == id }

  if rank >= Role.office.rank { return :office }
  if rank != Role.crew.rank { return none }
  :crew(try @memberships.get(user_id))
}

pub fn State.calendar(self) -> Calendar { Calendar.of(@hours.all().values()) }

pub fn State.next_amendment_number(self) -> Int { (@hours.all().keys().last() else -1) + 1 }

pub fn State.set_rent(edit self, vacancy_id: Str, monthly: Rent) {
  @rents.put(vacancy_id, Private("office", SavedRent { monthly }))
}

pub const database = saved_state.Database<State>.new()

// Users sign in with an email address that they've shown is theirs. Their session is in a cookie.
pub const store_options: saved_state.Options = saved_state.Options {
  members: members.Options {
    token_transport: :cookie,
    names: :confirmed_emails,
    top_role: Role.manager.rank,  // This lets one manager remove another who has left.
  },
}

pub State is saved_state.Stored {
  keeps_members = true
  keeps_jobs = true
  staff_role = Role.office.rank

  // This is checked after every change too, and at the first start on rows from another release.
  fn invariants(before: State, after: State, edit checks: saved_state.Checks) {
    all_sound = after.vacancies.all_changes(
      before.vacancies,
      (_, _, now) => now is not some(saved) or soundness.is_sound(saved.history),
    )
    checks.guard_rule("every history is sound", all_sound)
  }

  // This runs after every change, whichever mutation or job made it. If a rule is broken, nothing
  // is saved. state.tests breaks each of them on purpose.
  //
  // `keeps_rule`, with the `proved require` after it, also proves that no route or job ever breaks
  // its rule, since each refuses first in its own words. `guard_rule` is for the one rule that an
  // honest request can break, which gives the refusal itself.
  fn rules(before: State, after: State, edit tx: saved_state.Tx) {
    State { names, crews, memberships, vacancies, seasons, hours: _, rents, answer_hours } = after
    is_office = tx.role >= Role.office.rank
    is_manager = tx.role >= Role.manager.rank

    // Who may change what
    only_own_name = names.all_changes(before.names, (id, _, _) => is_office or id == tx.user_id)
    kept_names = tx.keeps_rule("only the office sets someone else's name", only_own_name)
    proved require kept_names

    office_places_people = memberships.all_changes(before.memberships, (_, _, _) => is_office)
    kept_places = tx.keeps_rule("only the office puts someone on a crew", office_places_people)
    proved require kept_places

    office_sets_rents = rents.all_changes(before.rents, (_, _, _) => is_office)
    kept_rents = tx.keeps_rule("only the office sets a rent", office_sets_rents)
    proved require kept_rents

    office_opens = vacancies.all_new_values(before.vacancies, saved => saved.unit, _ => is_office)
    kept_units = tx.keeps_rule("only the office opens or renames a vacancy", office_opens)
    proved require kept_units

    manager_sets_crews =
      crews.all_changes(before.crews, (_, _, saved) => is_manager and saved is not none)
    kept_crews =
      tx.keeps_rule("only the manager changes a crew, and none is removed", manager_sets_crews)
    proved require kept_crews

    keeps_settings = answer_hours == before.answer_hours
      and seasons.all_changes(before.seasons, (_, _, _) => false)
    kept_settings =
      tx.keeps_rule("only the manager changes the settings", is_manager or keeps_settings)
    proved require kept_settings

    // How the hours and the vacancies may change
    rules.about_hours(before, after, edit tx)
    rules.about_histories(before, after, edit tx)
    rules.about_overlaps(before, after, edit tx)
  }
}
