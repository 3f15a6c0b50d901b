// A matter as the people at its table see it. Nothing here reads a lawyer's points.
import server/backend { Now, User }
import ../share/clauses { Clauses }
import ../share/conflicts { Agenda, Conflicts }
import ../share/sides { Both, Capacity, Side }
import ./access
import ./account
import ./docket { Status }
import ./matter { Heading, Seat }
import ./round { Outcome, Progress, Round, Stage, Standing, max_rounds }
import ./state { State }

pub type Attendance = invited | declined | present(name: Text)

pub data SeatView { party: Text, email: Text, lawyer: Attendance }

pub data RoundView {
  key number: Int,
  clauses: Clauses,
  conflicts: Conflicts,
  note: Text,
  opened_at: Moment,
  deadline: Moment?,
  is_overdue: Bool,
  is_last_allowed: Bool,
  stage: Stage,
  standing: Standing,
  sides: Both<Progress>,
  outcome: Outcome?,
}

pub data Overview {
  id: Text,
  heading: Heading,
  capacity: Capacity,
  mediator: Text,
  mediator_email: Text,
  seats: Both<SeatView>,
  status: Status,
  may_prepare: Bool,  // Whether the user may get another round ready.
  may_close: Bool,
  agenda: Agenda,
  rounds: List<RoundView>,
}

export query get(user: User, db: State, now: Now, id: Text) -> Overview {
  claim if succeeds and db.matters.row(id)?.mediator_id != user.id {
    result.agenda.clauses.is_empty() and result.agenda.conflicts.is_empty()
  }

  // What's proved of a saved round is true of the one that's shown.
  claim if succeeds {
    every shown in result.rounds {
      db.rounds.row((id, shown.number)) is some(saved_round)
        and identical(
          (shown.clauses, shown.conflicts, shown.sides, shown.outcome),
          (saved_round.clauses, saved_round.conflicts, saved_round.sides, saved_round.outcome),
        )
        and shown.stage == saved_round.stage()
    }
  }

  // No round is left out.
  claim every number: Int {
    if succeeds and db.rounds.row((id, number)) is not none {
      any shown in result.rounds { shown.number == number }
    }
  }

  // Everyone at the table is told truly who else is there, since they go by that before they seal.
  claim if db.matters.row(id) is some(row) and row.capacity_of(user.id) is some(capacity) {
    succeeds
      and result.capacity == capacity
      and db.profiles.row(row.mediator_id)?.email == result.mediator_email
      and every side: Side {
        result.seats.of(side).party == row.seats.of(side).party
          and result.seats.of(side).email == row.seats.of(side).email
      }
  }

  visit = access.visit(db, user, id)
  saved = visit.matter
  mediator = account.profile(db, saved.mediator_id)
  status = docket.status_of(saved, db.latest_round(id), db.round_count(id), now)
  may_close = visit.capacity is :mediator
    and status is :inviting | :preparing | :between_rounds | :out_of_rounds
  Overview {
    id,
    heading: saved.heading,
    capacity: visit.capacity,
    mediator: mediator.name,
    mediator_email: mediator.email,
    seats: Both {
      first: seat_view(db, saved.seats.first),
      second: seat_view(db, saved.seats.second),
    },
    status,
    may_prepare: may_close and status is not :out_of_rounds,
    may_close,
    agenda: visit.agenda(),
    rounds: access.rounds(db, visit).map(((key, row)) => round_view(key.1, row, now)),
  }
}

fn seat_view(db: State, seat: Seat) -> SeatView {
  lawyer: Attendance = match seat.holder {
    :invited => :invited
    :declined => :declined
    :lawyer(id) => :present(account.profile(db, id).name)
  }

  SeatView { party: seat.party, email: seat.email, lawyer }
}

fn round_view(number: Int, saved: Round, now: Moment) -> RoundView {
  Round { clauses, conflicts, note, opened_at, deadline, sides, outcome, .. } = saved
  is_overdue = saved.is_overdue(now)
  RoundView {
    number,
    clauses,
    conflicts,
    note,
    opened_at,
    deadline,
    is_overdue,
    is_last_allowed: number >= max_rounds,
    stage: saved.stage(),
    standing: saved.standing(),
    sides,
    outcome,
  }
}
