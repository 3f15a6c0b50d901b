// Starts a lawyer's sheet for a new round from the one that they last saved.
import ../share/clauses { Clause, Position, Term }
import ../share/conflicts { Conflict, possible_packages }
import ../share/scoring { Points, Sheet }
import ./legible

// A sheet, with the round that it was for.
pub data Scored { number: Int, clauses: List<Clause>, conflicts: List<Conflict>, sheet: Sheet }

// `unscored` has the clause's and the option's position for each option that had no points to
// carry. `lost_red_lines` are those that had no option to go to, in their old words.
pub data Carried { sheet: Sheet, unscored: List<(Int, Int)>, lost_red_lines: List<Term> }

// Options are matched by their words, so one that the mediator has reworded never inherits points
// or a red line that was meant for something else.
pub fn Scored.carry_to(self, clauses: [Clause]) -> Carried {
  // No red line is dropped in silence: it's on an option with the same words, or it's named as
  // lost.
  claim every line in @sheet.red_lines {
    result.lost_red_lines.has(line.term(@clauses)) or any carried in result.sheet.red_lines {
      words_at(clauses, carried) == words_at(@clauses, line)
    }
  }

  // And none is put on words that its lawyer didn't mark.
  claim every carried in result.sheet.red_lines {
    any line in @sheet.red_lines { words_at(clauses, carried) == words_at(@clauses, line) }
  }

  // One whose words are still listed is always carried.
  claim every line in @sheet.red_lines {
    every here: Position {
      if here.is_in(clauses) and words_at(clauses, here) == words_at(@clauses, line) {
        result.sheet.red_lines.has(here) and not result.lost_red_lines.has(line.term(@clauses))
      }
    }
  }

  // An option has the points that were given to its words. If those are new, it's marked, at 0.
  claim every here: Position {
    if here.is_in(clauses) and result.unscored.has((here.clause, here.option)) {
      result.sheet.points_for(here.clause, here.option) == 0 and every there: Position {
        not (there.is_in(@clauses) and words_at(@clauses, there) == words_at(clauses, here))
      }
    } else if here.is_in(clauses) {
      any there: Position {
        there.is_in(@clauses)
          and words_at(@clauses, there) == words_at(clauses, here)
          and result.sheet.points_for(here.clause, here.option)
            == @sheet.points_for(there.clause, there.option)
      }
    }
  }

  marked = @sheet.red_lines.map(line => line.term(@clauses))
  red_lines = positions(clauses).filter(position => marked.has(position.term(clauses)))
  still_marked = red_lines.map(line => line.term(clauses))
  var carried = Carried {
    sheet: Sheet { ..Sheet.blank(clauses), minimum: @sheet.minimum, red_lines },
    unscored: [],
    lost_red_lines: marked.filter(term => not still_marked.has(term)),
  }

  for i, clause in clauses {
    for j, option in clause.options {
      match @points_for(clause.title, option.wording) {
        some(points) => carried.sheet.points[i][j] = points
        none => carried.unscored.push((i, j))
      }
    }
  }

  carried
}

// Two options are the same if this is.
fn words_at(clauses: [Clause], position: Position) -> (Text, Text) {
  term = position.term(clauses)
  (legible.words_of(term.title), legible.words_of(term.wording))
}

fn Scored.points_for(self, title: Str, wording: Str) -> Points? {
  i = try @clauses.find_where(clause => clause.title == title)
  j = try @clauses[i].options.find_where(option => option.wording == wording)
  @sheet.points_for(i, j)
}

fn positions(clauses: [Clause]) -> List<Position> {
  var all = List<Position>()
  for i, clause in clauses {
    for j in 0..clause.options.size { all.push(Position { clause: i, option: j }) }
  }

  all
}

// The packages have changed since a sheet was saved, so its minimum may no longer mean what it did.
// `earlier_best` is its best total then, or none if its red lines left nothing.
pub data Revision { earlier_best: Int? }

// Returns none if the same options and conflicts are listed, in any order.
pub fn Scored.revision_in(self, clauses: [Clause], conflicts: [Conflict]) -> Revision? {
  if Set.of(options_in_words(clauses)) == Set.of(options_in_words(@clauses))
      and Set.of(conflicts_in_words(clauses, conflicts))
        == Set.of(conflicts_in_words(@clauses, @conflicts)) {
    return none
  }

  Revision { earlier_best: @sheet.best_total(possible_packages(@clauses, @conflicts)) }
}

fn options_in_words(clauses: [Clause]) -> List<Term> {
  positions(clauses).map(position => position.term(clauses))
}

// Each is listed both ways round, since it means the same either way.
fn conflicts_in_words(clauses: [Clause], conflicts: [Conflict]) -> List<List<Term>> {
  pairs = conflicts.map(conflict => conflict.terms(clauses))
  pairs + pairs.map(pair => pair.reversed())
}
