// The agenda: the clauses and conflicts that the mediator is preparing for the next round.
import calls { Edit }
import server/backend { Now, User }
import ../share/clauses { Clause }
import ../share/conflicts { Agenda, position_of }
import ../share/words { look_of }
import ./access
import ./activity
import ./legible
import ./matters
import ./state { State }

export mutation save(
  user: User,
  edit db: State,
  now: Now,
  id: Text,
  change: Edit<Agenda>,
) -> Agenda {
  var matter = access.as_mediator(db, user, id)
  matters.check_between_rounds(db, id, matter)
  agenda = change.over(matter.whole_agenda())
  check_words(agenda.clauses)
  check_conflicts(agenda)
  if agenda != matter.whole_agenda() {
    matter.drafted_at = activity.next_time(matter.drafted_at, now)
  }

  matter.agenda = agenda.clauses
  matter.conflicts = agenda.conflicts
  db.matters.put(id, matter)
  agenda
}

fn check_conflicts(agenda: Agenda) {
  for i, conflict in agenda.conflicts {
    (some(first), some(second)) = (
      position_of(agenda.clauses, conflict.first),
      position_of(agenda.clauses, conflict.second),
    ) else fail calls.invalid("Conflict {i + 1} has to be between two of these clauses' options.")

    if first.clause == second.clause {
      fail calls.invalid("Conflict {i + 1} needs options from two different clauses.")
    }

    pair = [conflict.first, conflict.second]
    if agenda.conflicts[..i].find_where(it => pair.has(it.first) and pair.has(it.second))
        is some(earlier) {
      fail calls.invalid("Conflict {i + 1} repeats conflict {earlier + 1}.")
    }
  }
}

pub fn check_words(clauses: [Clause]) {
  for i, clause in clauses {
    legible.check_line(clause.title, "The title of clause {i + 1}")
    for j, option in clause.options {
      legible.check_prose(option.wording, "Option {j + 1} of clause {i + 1}")
    }
  }

  check_no_repeats(clauses)
}

fn check_no_repeats(clauses: [Clause]) {
  if first_repeat(clauses.map(clause => Text(clause.title))) is some(title) {
    fail calls.invalid("Two clauses are called “{title}”.")
  }

  for clause in clauses {
    if first_repeat(clause.options.map(option => Text(option.wording))) is some(wording) {
      fail calls.invalid("“{clause.title}” lists “{wording}” twice.")
    }
  }
}

fn first_repeat(texts: [Text]) -> Text? {
  var seen = Set<Text>()
  for text in texts {
    if not seen.add(look_of(text)) { return text }
  }

  none
}
