// Options that can't go together, and the packages that those leave.
import ./clauses { Clause, Clauses, Package, Position, Term, all_packages, is_package }

pub const max_conflicts = 20

// `first` and `second` are two options' ids, so it follows them when they're reworded or moved. Its
// own id only lets a form tell its rows apart.
pub data Conflict { key id: Int, first: Int, second: Int }

pub type Conflicts = List<Conflict> where it.size <= max_conflicts, "List at most 20 conflicts."

// What the mediator prepares, and opens a round on. Until then, nobody else can see it.
pub data Agenda { clauses: Clauses = [], conflicts: Conflicts = [] }

// Returns none unless just one option has this id.
pub fn position_of(clauses: [Clause], option_id: Int) -> Position? {
  claim if result is some(at) {
    at.is_in(clauses) and clauses[at.clause].options[at.option].id == option_id
  }

  var found = List<Position>()
  for i, clause in clauses {
    for j, option in clause.options {
      if option.id == option_id { found.push(Position { clause: i, option: j }) }
    }
  }

  [only] = found else return none
  only
}

// Puts a saved conflict into words.
pub fn Conflict.terms(self, clauses: [Clause]) -> List<Term> {
  [@first, @second].map(id => {
    position = position_of(clauses, id) else panic("a conflict is saved only with its options")
    position.term(clauses)
  })
}

// Whether it picks an option for each clause, and doesn't have both options of any conflict.
pub spec fn is_possible(clauses: [Clause], conflicts: [Conflict], package: [Int]) -> Bool {
  is_package(clauses, package) and every conflict in conflicts {
    not (has_option(clauses, package, conflict.first)
      and has_option(clauses, package, conflict.second))
  }
}

spec fn has_option(clauses: [Clause], package: [Int], option_id: Int) -> Bool {
  any i in 0..clauses.size {
    clauses[i].options.get(package.get(i) else -1)?.id == option_id
  }
}

// They come in the mediator's order.
pub fn possible_packages(clauses: [Clause], conflicts: [Conflict]) -> List<Package> {
  claim every package in result { is_possible(clauses, conflicts, package) }
  claim every package: Package {
    if is_possible(clauses, conflicts, package) { result.has(package) }
  }

  var packages = all_packages(clauses)
  packages.retain(package => not has_conflict(clauses, conflicts, package))
  packages
}

// This stops at the first one, since a mediator's list asks it of each matter.
pub fn has_possible_package(clauses: [Clause], conflicts: [Conflict]) -> Bool {
  claim result == any package: Package { is_possible(clauses, conflicts, package) }

  all_packages(clauses).any(package => not has_conflict(clauses, conflicts, package))
}

fn has_conflict(clauses: [Clause], conflicts: [Conflict], package: [Int]) -> Bool {
  conflicts.any(it => picks(clauses, package, it.first) and picks(clauses, package, it.second))
}

fn picks(clauses: [Clause], package: [Int], option_id: Int) -> Bool {
  claim if is_package(clauses, package) { result == has_option(clauses, package, option_id) }

  for i, clause in clauses {
    if clause.options[package[i]].id == option_id { return true }
  }

  false
}
