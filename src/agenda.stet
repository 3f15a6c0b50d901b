// The clauses that the mediator is preparing for the next round.
import calls { Edit }
import server/backend { User }
import ../share/clauses { Clause, Clauses }
import ./access
import ./legible
import ./matters
import ./state { State }

export mutation save(user: User, edit db: State, id: Text, change: Edit<Clauses>) -> Clauses {
  var matter = access.as_mediator(db, user, id)
  matters.check_between_rounds(db, id, matter)
  matter.agenda = change.over(matter.agenda)
  check_words(matter.agenda)
  db.matters.put(id, matter)
  matter.agenda
}

pub fn check_words(agenda: [Clause]) {
  for i, clause in agenda {
    legible.check_line(clause.title, "The title of clause {i + 1}")
    for j, option in clause.options {
      legible.check_prose(option.wording, "Option {j + 1} of clause {i + 1}")
    }
  }

  check_no_repeats(agenda)
}

fn check_no_repeats(agenda: [Clause]) {
  if first_repeat(agenda.map(clause => Text(clause.title))) is some(title) {
    fail calls.invalid("Two clauses are called “{title}”.")
  }

  for clause in agenda {
    if first_repeat(clause.options.map(option => Text(option.wording))) is some(wording) {
      fail calls.invalid("“{clause.title}” lists “{wording}” twice.")
    }
  }
}

fn first_repeat(texts: [Text]) -> Text? {
  var seen = Set<Text>()
  for text in texts {
    if not seen.add(legible.look_of(text)) { return text }
  }

  none
}
