// Who may see and do what. Queries and mutations get their rows from these functions, and don't
// test the user themselves.
import server/backend { User }
import ../share/sides { Capacity }
import ./matter { Matter }
import ./state { State }

// A matter, and what the user is in it. Only this module can make one.
pub check Visit {
  pub readonly id: Text,
  pub readonly matter: Matter,
  pub readonly capacity: Capacity,
}

fn find_visit(db: State, user: User, id: Str) -> Visit? {
  saved = try db.matters.get(id)
  capacity = try saved.capacity_of(user.id)
  Visit { id, matter: saved, capacity }
}

// All of the user's matters, newest first.
pub fn visits(db: State, user: User) -> List<Visit> {
  ids = db.matters.all_with_key(it => it.member, user.id).reversed().keys()
  ids.filter_map(id => find_visit(db, user, id))
}
