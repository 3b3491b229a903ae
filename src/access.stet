// Who may see and do what. Queries and mutations ask here, and don't test the user themselves.
import calls
import server/backend { User }
import ../share/crew { Holder }
import ./account
import ./roles { Role }
import ./state { State }

// What the page needs to know to offer someone just what the server would allow.
pub data Viewer { name: Text, side: Holder?, is_office: Bool, is_manager: Bool }

pub fn viewer(db: State, user: User) -> Viewer {
  Viewer {
    name: account.name_of(db, user.id),
    side: db.side_of(user.id, user.role),
    is_office: user.role >= Role.office.rank,
    is_manager: user.role >= Role.manager.rank,
  }
}

pub fn check_manager(rank: Int) {
  if rank < Role.manager.rank { fail calls.forbidden("Only the manager can do that.") }
}
