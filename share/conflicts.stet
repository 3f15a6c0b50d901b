// Options that can't go together.
import ./clauses { Clause, Clauses, Position }

pub const max_conflicts = 20

// `first` and `second` are two options' ids, so it follows them when they're reworded or moved. Its
// own id only lets a form tell its rows apart.
pub data Conflict { key id: Int, first: Int, second: Int }

pub type Conflicts = List<Conflict> where it.size <= max_conflicts, "List at most 20 conflicts."

// What the mediator drafts, and opens a round on.
pub data Agenda { clauses: Clauses = [], conflicts: Conflicts = [] }

// Returns none unless just one option has this id.
pub fn position_of(clauses: [Clause], option_id: Int) -> Position? {
  var found = List<Position>()
  for i, clause in clauses {
    for j, option in clause.options {
      if option.id == option_id { found.push(Position { clause: i, option: j }) }
    }
  }

  [only] = found else return none
  only
}
