// Starts a lawyer's sheet for a new round from the one that they last saved.
import ../share/clauses { Clause, Position, Term }
import ../share/conflicts { Conflict, possible_packages }
import ../share/scoring { Points, Sheet }
import ../share/words { words_of }

// A sheet, with the round that it was for.
pub data Scored { number: Int, clauses: List<Clause>, conflicts: List<Conflict>, sheet: Sheet }

// `unscored` has the clause's and the option's position for each option that had no points to
// carry. `lost_red_lines` are those that had no option to go to, in their old words.
pub data Carried { sheet: Sheet, unscored: List<(Int, Int)>, lost_red_lines: List<Term> }

// Options are matched by their words, so one that the mediator has reworded never inherits points
// or a red line that was meant for something else.
pub fn Scored.carry_to(self, clauses: [Clause]) -> Carried {
  // No red line is dropped in silence: it's on an option with the same words, or it's named as
  // lost.
  claim every line in @sheet.red_lines {
    result.lost_red_lines.has(line.term(@clauses)) or any carried in result.sheet.red_lines {
      words_at(clauses, carried) == words_at(@clauses, line)
    }
  }

  // And none is put on words that its lawyer didn't mark.
  claim every carried in result.sheet.red_lines {
    any line in @sheet.red_lines { words_at(clauses, carried) == words_at(@clauses, line) }
  }

  // One whose words are still listed is always carried.
  claim every line in @sheet.red_lines {
    every here: Position {
      if here.is_in(clauses) and words_at(clauses, here) == words_at(@clauses, line) {
        result.sheet.red_lines.has(here) and not result.lost_red_lines.has(line.term(@clauses))
      }
    }
  }

  // An option has the points that were given to its words. If those are new, it's marked, at 0.
  claim every here: Position {
    if here.is_in(clauses) and result.unscored.has((here.clause, here.option)) {
      result.sheet.points_for(here.clause, here.option) == 0 and every there: Position {
        not (there.is_in(@clauses) and words_at(@clauses, there) == words_at(clauses, here))
      }
    } else if here.is_in(clauses) {
      any there: Position {
        there.is_in(@clauses)
          and words_at(@clauses, there) == words_at(clauses, here)
          and result.sheet.points_for(here.clause, here.option)
            == @sheet.points_for(there.clause, there.option)
      }
    }
  }

  matches = @matches_in(clauses)
  points = List.filled_by(clauses.size, i => List.filled_by(clauses[i].options.size, j => {
    @points_carried_to(Position { clause: i, option: j }, clauses, matches)
  }))

  red_lines = positions(clauses)
    .filter(here => matches.any(it => it.to == here and @sheet.red_lines.has(it.from)))
  unscored = positions(clauses).filter(here => not matches.any(it => it.to == here))
  lost = @sheet.red_lines.filter(line => not matches.any(it => it.from == line))
  lost_red_lines = lost.map(line => line.term(@clauses))

  // A red line that has a match is carried, and one that's lost has words that aren't listed.
  prove every it in matches {
    if @sheet.red_lines.has(it.from) { red_lines.has(it.to) }
  }

  prove every line in @sheet.red_lines {
    lost.has(line) or any it in matches { it.from == line }
  }

  prove every line in lost {
    line.is_in(@clauses) and lost_red_lines.has(line.term(@clauses))
  }

  prove every term in lost_red_lines {
    every here: Position {
      not (here.is_in(clauses) and words_at(clauses, here) == Words(term))
    }
  }

  Carried {
    sheet: Sheet { points, minimum: @sheet.minimum, red_lines },
    unscored: unscored.map(it => (it.clause, it.option)),
    lost_red_lines,
  }
}

// An option of the earlier round, and one of the new round that has the same words. Points and red
// lines both go by these.
data Match { from: Position, to: Position }

fn Scored.matches_in(self, clauses: [Clause]) -> List<Match> {
  claim every it in result {
    it.from.is_in(@clauses)
      and it.to.is_in(clauses)
      and words_at(@clauses, it.from) == words_at(clauses, it.to)
  }

  claim every from: Position {
    every to: Position {
      if from.is_in(@clauses)
          and to.is_in(clauses)
          and words_at(@clauses, from) == words_at(clauses, to) {
        any it in result { it.from == from and it.to == to }
      }
    }
  }

  (earlier, later) = (listed_in(@clauses), listed_in(clauses))
  later.flat_map(to => {
    same = earlier.filter(from => from.words == to.words)
    same.map(from => Match { from: from.at, to: to.at })
  })
}

// Working out an option's words is the slow part, so it's done once for each.
data Listed { at: Position, words: Words }

fn listed_in(clauses: [Clause]) -> List<Listed> {
  positions(clauses).map(at => Listed { at, words: words_at(clauses, at) })
}

fn Scored.points_carried_to(self, here: Position, clauses: [Clause], matches: [Match]) -> Points {
  claim if any it in matches { it.to == here } {
    any it in matches {
      it.to == here and result == @sheet.points_for(it.from.clause, it.from.option)
    }
  } else {
    result == 0
  }

  // An early release let two options have the same words, so one that's unchanged comes first.
  same = matches.filter(it => it.to == here)
  unchanged = same.first_where(it => it.from.term(@clauses) == here.term(clauses))
  found = unchanged else same.first() else return 0
  @sheet.points_for(found.from.clause, found.from.option)
}

// Two options are the same if these are.
data Words { title: Text, wording: Text }

fn Words.new(term: Term) -> Words {
  Words { title: words_of(term.title), wording: words_of(term.wording) }
}

fn words_at(clauses: [Clause], position: Position) -> Words { Words(position.term(clauses)) }

fn positions(clauses: [Clause]) -> List<Position> {
  claim every position: Position { result.has(position) == position.is_in(clauses) }

  var all = List<Position>()
  for i, clause in clauses {
    for j in 0..clause.options.size { all.push(Position { clause: i, option: j }) }
  }

  all
}

// The packages have changed since a sheet was saved, so its minimum may no longer mean what it did.
// `earlier_best` is its best total then, or none if its red lines left nothing.
pub data Revision { earlier_best: Int? }

// Returns none if the same options and conflicts are listed, in any order.
pub fn Scored.revision_in(self, clauses: [Clause], conflicts: [Conflict]) -> Revision? {
  if Set.of(options_in_words(clauses)) == Set.of(options_in_words(@clauses))
      and Set.of(conflicts_in_words(clauses, conflicts))
        == Set.of(conflicts_in_words(@clauses, @conflicts)) {
    return none
  }

  Revision { earlier_best: @sheet.best_total(possible_packages(@clauses, @conflicts)) }
}

fn options_in_words(clauses: [Clause]) -> List<Words> {
  positions(clauses).map(position => words_at(clauses, position))
}

// Each is listed both ways round, since it means the same either way.
fn conflicts_in_words(clauses: [Clause], conflicts: [Conflict]) -> List<List<Words>> {
  pairs = conflicts.map(conflict => conflict.terms(clauses).map(term => Words(term)))
  pairs + pairs.map(pair => pair.reversed())
}
