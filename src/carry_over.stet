// Starts a lawyer's sheet for a new round from the one that they last saved.
import ../share/clauses { Clause }
import ../share/scoring { Points, Sheet }

// A sheet, with the round that it was for.
pub data Scored { number: Int, clauses: List<Clause>, sheet: Sheet }

// `unscored` has the clause's and the option's position for each option that had no points to
// carry.
pub data Carried { sheet: Sheet, unscored: List<(Int, Int)> }

// Options are matched by their words, so one that the mediator has reworded never inherits points
// that were given to something else.
pub fn Scored.carry_to(self, clauses: [Clause]) -> Carried {
  var carried = Carried {
    sheet: Sheet { ..Sheet.blank(clauses), minimum: @sheet.minimum },
    unscored: [],
  }

  for i, clause in clauses {
    for j, option in clause.options {
      match @points_for(clause.title, option.wording) {
        some(points) => carried.sheet.points[i][j] = points
        none => carried.unscored.push((i, j))
      }
    }
  }

  carried
}

fn Scored.points_for(self, title: Str, wording: Str) -> Points? {
  i = try @clauses.find_where(clause => clause.title == title)
  j = try @clauses[i].options.find_where(option => option.wording == wording)
  @sheet.points_for(i, j)
}
