// The list of someone's matters.
import server/backend { User }
import ./access
import ./state { State }

pub data Entry { key id: Text, title: Text }

export query list(user: User, db: State) -> List<Entry> {
  access.visits(db, user).map(visit => Entry { id: visit.id, title: visit.matter.heading.title })
}
