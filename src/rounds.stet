// What the mediator does with rounds.
import calls { Seen }
import server/backend { Tx, User }
import ../share/clauses { Package }
import ../share/conflicts { Agenda, has_possible_package, is_possible }
import ../share/sides { Side }
import ./access
import ./activity
import ./agenda
import ./legible
import ./matters
import ./news
import ./round { Note, Round, Standing, max_rounds }
import ./state { State }

export mutation open(
  user: User,
  edit db: State,
  edit tx: Tx,
  id: Text,
  seen: Seen<Agenda>,
  note: Note,
  deadline: Moment?,
) {
  // The round has the clauses and the conflicts that the mediator was looking at.
  claim if succeeds {
    db.rounds.row((id, db.rounds.count_in(:under(id)))) is some(latest)
      and latest.clauses == seen.value.clauses
      and latest.conflicts == seen.value.conflicts
  }

  // The lawyers are never asked to score a round that can't have a proposal.
  claim if succeeds {
    any package: Package {
      is_possible(seen.value.clauses, seen.value.conflicts, package)
    }
  }

  matter = access.as_mediator(db, user, id)
  matters.check_between_rounds(db, id, matter)
  if not matter.is_seated() { fail calls.invalid("Both lawyers have to accept first.") }
  number = db.round_count(id) + 1
  if number > max_rounds {
    fail calls.invalid("A matter can have {max_rounds} rounds. To go on, open a new matter.")
  }

  seen.check_unchanged(matter.whole_agenda())
  if matter.agenda.is_empty() { fail calls.invalid("List at least one clause first.") }
  if not has_possible_package(matter.agenda, matter.conflicts) {
    fail calls.invalid("These conflicts leave no possible package.")
  }

  agenda.check_words(matter.agenda)  // Another release may have saved it.
  legible.check_prose(note, "The note")
  check_deadline(deadline, tx.now)

  opened = Round {
    clauses: matter.agenda,
    conflicts: matter.conflicts,
    note,
    opened_at: tx.now,
    deadline,
  }

  activity.record(edit db, id, tx.now)
  db.rounds.insert((id, number), opened)
  news.announce(db, edit tx, id, :round_opened)
}

// Each change mails both lawyers.
const max_deadline_changes = 10

// With no deadline, the round stays open until both sides have sealed.
export mutation set_deadline(
  user: User,
  edit db: State,
  edit tx: Tx,
  id: Text,
  number: Int,
  deadline: Moment?,
) {
  var current = access.round_to_run(db, user, id, number)
  check_scoring(current)
  check_deadline(deadline, tx.now)
  if deadline == current.deadline { return }

  // A deadline can always be removed, so that the limit never stops a round from ending.
  if deadline is not none and current.deadline_changes >= max_deadline_changes {
    fail calls.invalid(
      "You've changed this round's deadline {max_deadline_changes} times, so now it can only be removed."
    )
  }

  current.deadline = deadline
  current.deadline_changes += 1
  activity.record(edit db, id, tx.now)
  db.rounds.put((id, number), current)
  news.announce(db, edit tx, id, :deadline_changed)
}

// Ends a round that's stuck or was opened by mistake. `seen` keeps the mediator from throwing away
// a proposal or an acceptance that they haven't been shown.
export mutation call_off(
  user: User,
  edit db: State,
  edit tx: Tx,
  id: Text,
  number: Int,
  seen: Seen<Standing>,
) {
  claim if succeeds {
    (old db).rounds.row((id, number))?.stage() == seen.value.stage
  }

  claim every side: Side {
    if succeeds and (old db).rounds.row((id, number)) is some(open) and open.stage() is :proposed {
      (open.sides.of(side).answer?.accepts == true) == (seen.value.accepted_by == side)
    }
  }

  var current = access.round_to_run(db, user, id, number)
  if not current.stage().is_under_way() { fail calls.invalid("That round has already ended.") }
  seen.check_unchanged(current.standing())
  current.is_called_off = true
  activity.record(edit db, id, tx.now)
  db.rounds.put((id, number), current)
  news.announce(db, edit tx, id, :called_off)
}

pub fn check_scoring(current: Round) {
  match current.stage() {
    :scoring => {}
    :called_off => fail calls.invalid("The mediator has called this round off.")
    else => fail calls.invalid("Both sides have sealed, and this round has its result.")
  }
}

fn check_deadline(deadline: Moment?, now: Moment) {
  if deadline is some(time) and time <= now {
    fail calls.invalid("That time has already passed.", field: "deadline")
  }
}
