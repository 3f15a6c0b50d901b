// Starts a lawyer's sheet for a new round from the one that they last saved.
import ../share/clauses { Clause, Position, Term }
import ../share/conflicts { Conflict, possible_packages }
import ../share/scoring { Points, Sheet }
import ../share/words { words_of }

// A sheet, with the round that it was for.
pub data Scored { number: Int, clauses: List<Clause>, conflicts: List<Conflict>, sheet: Sheet }

// `unscored` has the clause's and the option's position for each option that had no points to
// carry. `lost_red_lines` are those that had no option to go to, in their old words.
pub data Carried { sheet: Sheet, unscored: List<(Int, Int)>, lost_red_lines: List<Term> }

// Options are matched by their words, so one that the mediator has reworded never inherits points
// or a red line that was meant for something else.
pub fn Scored.carry_to(self, clauses: [Clause]) -> Carried {
  // No red line is dropped in silence: it's on an option with the same words, or it's named as
  // lost.
  claim every line in @sheet.red_lines {
    result.lost_red_lines.has(line.term(@clauses)) or any carried in result.sheet.red_lines {
      words_at(clauses, carried) == words_at(@clauses, line)
    }
  }

  // And none is put on words that its lawyer didn't mark.
  claim every carried in result.sheet.red_lines {
    any line in @sheet.red_lines { words_at(clauses, carried) == words_at(@clauses, line) }
  }

  // One whose words are still listed is always carried.
  claim every line in @sheet.red_lines {
    every here: Position {
      if here.is_in(clauses) and words_at(clauses, here) == words_at(@clauses, line) {
        result.sheet.red_lines.has(here) and not result.lost_red_lines.has(line.term(@clauses))
      }
    }
  }

  // An option has the points that were given to its words. If those are new, it's marked, at 0.
  claim every here: Position {
    if here.is_in(clauses) and result.unscored.has((here.clause, here.option)) {
      result.sheet.points_for(here.clause, here.option) == 0 and every there: Position {
        not (there.is_in(@clauses) and words_at(@clauses, there) == words_at(clauses, here))
      }
    } else if here.is_in(clauses) {
      any there: Position {
        there.is_in(@clauses)
          and words_at(@clauses, there) == words_at(clauses, here)
          and result.sheet.points_for(here.clause, here.option)
            == @sheet.points_for(there.clause, there.option)
      }
    }
  }

  listed = options_in_words(clauses)
  marked = @sheet.red_lines.map(line => words_at(@clauses, line))
  red_lines = positions(clauses).filter(position => marked.has(words_at(clauses, position)))
  lost = @sheet.red_lines.filter(line => not listed.has(words_at(@clauses, line)))

  earlier = positions(@clauses).map(at => Source { at, words: words_at(@clauses, at) })
  origins = List.filled_by(clauses.size, i => List.filled_by(clauses[i].options.size, j => {
    here = Position { clause: i, option: j }
    @origin_of(here.term(clauses), words_at(clauses, here), earlier)
  }))

  unscored = positions(clauses).filter(it => origins[it.clause][it.option] is none)
  points = origins.map(row => row.map(origin => if origin is some(at) {
    @sheet.points_for(at.clause, at.option)
  } else {
    Points(0)
  }))

  Carried {
    sheet: Sheet { points, minimum: @sheet.minimum, red_lines },
    unscored: unscored.map(it => (it.clause, it.option)),
    lost_red_lines: lost.map(line => line.term(@clauses)),
  }
}

// An option of the earlier round.
data Source { at: Position, words: Words }

fn Scored.origin_of(self, term: Term, words: Words, earlier: [Source]) -> Position? {
  claim match result {
    some(at) => any source in earlier { source.at == at and source.words == words }
    none => every source in earlier { source.words != words }
  }

  // An early release let two options have the same words, so one that's unchanged comes first.
  same = earlier.filter(source => source.words == words)
  (same.first_where(source => source.at.term(@clauses) == term) else try same.first()).at
}

// Two options are the same if these are.
data Words { title: Text, wording: Text }

fn Words.new(term: Term) -> Words {
  Words { title: words_of(term.title), wording: words_of(term.wording) }
}

fn words_at(clauses: [Clause], position: Position) -> Words { Words(position.term(clauses)) }

fn positions(clauses: [Clause]) -> List<Position> {
  claim every position: Position { result.has(position) == position.is_in(clauses) }

  var all = List<Position>()
  for i, clause in clauses {
    for j in 0..clause.options.size { all.push(Position { clause: i, option: j }) }
  }

  all
}

// The packages have changed since a sheet was saved, so its minimum may no longer mean what it did.
// `earlier_best` is its best total then, or none if its red lines left nothing.
pub data Revision { earlier_best: Int? }

// Returns none if the same options and conflicts are listed, in any order.
pub fn Scored.revision_in(self, clauses: [Clause], conflicts: [Conflict]) -> Revision? {
  if Set.of(options_in_words(clauses)) == Set.of(options_in_words(@clauses))
      and Set.of(conflicts_in_words(clauses, conflicts))
        == Set.of(conflicts_in_words(@clauses, @conflicts)) {
    return none
  }

  Revision { earlier_best: @sheet.best_total(possible_packages(@clauses, @conflicts)) }
}

fn options_in_words(clauses: [Clause]) -> List<Words> {
  positions(clauses).map(position => words_at(clauses, position))
}

// Each is listed both ways round, since it means the same either way.
fn conflicts_in_words(clauses: [Clause], conflicts: [Conflict]) -> List<List<Words>> {
  pairs = conflicts.map(conflict => conflict.terms(clauses).map(term => Words(term)))
  pairs + pairs.map(pair => pair.reversed())
}
