// What the server saves. Rows are held in memory, and each change is synced to a log on disk before
// the reply is sent.
import unicode
import server/members
import server/saved_state
import server/store
import ../share/crew { Holder, Profile }
import ./roles { Role }

pub type UserName = Text
  where not it.is_blank() and it.char_count() <= 100, "Enter a name of up to 100 characters."

pub data SavedCrew { profile: Profile }

pub data CrewIndexes { name: store.Index<Text> }

pub CrewIndexes is store.Indexes<Text, SavedCrew> {
  fn add_keys(edit self, _id: Text, saved: SavedCrew) {
    @name.add_unique(unicode.name_key(saved.profile.name))
  }
}

pub type State {
  // By user id. Others are shown these, and not email addresses.
  pub names: store.Table<Text, UserName> = store.Table(),
  pub crews: store.Table<Text, SavedCrew, store.InMemory, CrewIndexes> = store.Table(),
  pub memberships: store.Table<Text, Text> = store.Table(),  // a crew's id, by user id
}

pub State is store.Tables

// Returns whom a user acts for. That's none for a wall display, and for someone with no crew yet.
pub fn State.side_of(self, user_id: Str, rank: Int) -> Holder? {
  claim (result == some(Holder.office)) == (rank >= Role.office.rank)
  claim if result is some(:crew(id)) { rank == Role.crew.rank and @memberships.row(user_id) == id }

  if rank >= Role.office.rank { return :office }
  if rank != Role.crew.rank { return none }
  :crew(try @memberships.get(user_id))
}

pub const database = saved_state.Database<State>.new()

// Users sign in with an email address that they've shown is theirs. Their session is in a cookie.
pub const store_options: saved_state.Options = saved_state.Options {
  members: members.Options {
    token_transport: :cookie,
    names: :confirmed_emails,
    top_role: Role.manager.rank,  // This lets one manager remove another who has left.
  },
}

pub State is saved_state.Stored {
  keeps_members = true
  keeps_jobs = true
  staff_role = Role.office.rank

  // This runs after every change, whichever mutation or job made it. If a rule is broken, nothing
  // is saved. state.tests breaks each of them on purpose.
  fn rules(before: State, after: State, edit tx: saved_state.Tx) {
    State { names, crews, memberships } = after
    is_office = tx.role >= Role.office.rank
    is_manager = tx.role >= Role.manager.rank

    only_own_name = names.all_changes(before.names, (id, _, _) => is_office or id == tx.user_id)
    tx.guard_rule("only the office sets someone else's name", only_own_name)

    office_places_people = memberships.all_changes(before.memberships, (_, _, _) => is_office)
    tx.guard_rule("only the office puts someone on a crew", office_places_people)

    manager_sets_crews =
      crews.all_changes(before.crews, (_, _, saved) => is_manager and saved is not none)
    kept_crews =
      tx.keeps_rule("only the manager changes a crew, and none is removed", manager_sets_crews)
    proved require kept_crews
  }
}
