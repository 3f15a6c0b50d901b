// The clauses and conflicts that the mediator is preparing for the next round.
import calls { Edit }
import server/backend { Now, User }
import ../share/clauses { Clause }
import ../share/conflicts { Agenda, position_of }
import ./access
import ./legible
import ./matters
import ./state { State }

export mutation save(
  user: User,
  edit db: State,
  now: Now,
  id: Text,
  change: Edit<Agenda>,
) -> Agenda {
  var matter = access.as_mediator(db, user, id)
  matters.check_between_rounds(db, id, matter)
  draft = change.over(matter.draft())
  check_words(draft.clauses)
  check_conflicts(draft)

  // The server's clock can be set back, so `now` isn't always the later time.
  if draft != matter.draft() { matter.drafted_at = max(matter.drafted_at else now, now) }
  matter.agenda = draft.clauses
  matter.conflicts = draft.conflicts
  db.matters.put(id, matter)
  draft
}

fn check_conflicts(draft: Agenda) {
  for i, conflict in draft.conflicts {
    (some(first), some(second)) = (
      position_of(draft.clauses, conflict.first),
      position_of(draft.clauses, conflict.second),
    ) else fail calls.invalid("Conflict {i + 1} has to be between two of these clauses' options.")

    if first.clause == second.clause {
      fail calls.invalid("Conflict {i + 1} needs options from two different clauses.")
    }

    pair = [conflict.first, conflict.second]
    if draft.conflicts[..i].find_where(it => pair.has(it.first) and pair.has(it.second))
        is some(earlier) {
      fail calls.invalid("Conflict {i + 1} repeats conflict {earlier + 1}.")
    }
  }
}

pub fn check_words(agenda: [Clause]) {
  for i, clause in agenda {
    legible.check_line(clause.title, "The title of clause {i + 1}")
    for j, option in clause.options {
      legible.check_prose(option.wording, "Option {j + 1} of clause {i + 1}")
    }
  }

  check_no_repeats(agenda)
}

fn check_no_repeats(agenda: [Clause]) {
  if first_repeat(agenda.map(clause => Text(clause.title))) is some(title) {
    fail calls.invalid("Two clauses are called “{title}”.")
  }

  for clause in agenda {
    if first_repeat(clause.options.map(option => Text(option.wording))) is some(wording) {
      fail calls.invalid("“{clause.title}” lists “{wording}” twice.")
    }
  }
}

fn first_repeat(texts: [Text]) -> Text? {
  var seen = Set<Text>()
  for text in texts {
    if not seen.add(legible.look_of(text)) { return text }
  }

  none
}
