// The list of someone's matters, and what each is waiting for.
import server/backend { Now, User }
import ../share/clauses { Package }
import ../share/conflicts { has_possible_package, is_possible }
import ./access { Visit }
import ./activity
import ./matter { Matter }
import ./round { Progress, Round, max_rounds }
import ./state { State }

pub type Status =
  | inviting
  | preparing
  | scoring
  | overdue
  | proposed
  | between_rounds
  | out_of_rounds
  | settled
  | closed

// Something that only this user can do to move a matter on.
pub type Move =
  | invite_again
  | list_clauses
  | revise_conflicts
  | open_round
  | extend_deadline
  | close
  | score
  | answer

// `client` is none for the mediator.
pub data Entry {
  key id: Text,
  title: Text,
  parties: Text,
  client: Text?,
  round_count: Int,
  status: Status,
  your_move: Move?,
  opened_at: Moment,
  last_activity: Moment,
}

// Those that are waiting for the user come first, then the latest activity, and then the newest.
export query list(user: User, db: State, now: Now) -> List<Entry> {
  claim succeeds
    and every listed in result { db.matters.row(listed.id)?.capacity_of(user.id) is not none }
  claim succeeds and every listed in result {
    activity.known_time(db, user.id, listed.id) == listed.last_activity
  }

  claim succeeds and every i in 1..result.size { may_precede(result[i - 1], result[i]) }

  // The mediator is asked for a round only if it has a possible package, and to revise the
  // conflicts only if it has none.
  claim succeeds and every listed in result {
    if listed.your_move is some(:open_round | :revise_conflicts) {
      db.matters.row(listed.id) is some(saved)
        and saved.mediator_id == user.id
        and (listed.your_move is some(:open_round))
          == any package: Package { is_possible(saved.agenda, saved.conflicts, package) }
    }
  }

  entries = access.visits(db, user).map(visit => entry(db, user, visit, now))
  entries.sorted_by(
    it => (it.your_move is none, -it.last_activity.micros(), -it.opened_at.micros())
  )
}

spec fn may_precede(upper: Entry, lower: Entry) -> Bool {
  if (upper.your_move is none) != (lower.your_move is none) { return lower.your_move is none }
  if upper.last_activity != lower.last_activity { return upper.last_activity > lower.last_activity }
  upper.opened_at >= lower.opened_at
}

fn entry(db: State, user: User, visit: Visit, now: Moment) -> Entry {
  (saved, latest) = (visit.matter, db.latest_round(visit.id))
  round_count = db.round_count(visit.id)
  status = status_of(saved, latest, round_count, now)
  Entry {
    id: visit.id,
    title: saved.heading.title,
    parties: "{saved.seats.first.party} and {saved.seats.second.party}",
    client: if visit.capacity is :lawyer(side) { saved.seats.of(side).party } else { none },
    round_count,
    status,
    your_move: match visit.capacity {
      :mediator => mediators_move(saved, status)
      :lawyer(side) => lawyers_move(latest?.sides.of(side) else Progress {}, status)
    },
    opened_at: saved.opened_at,
    last_activity: activity.time_for(db, user, visit.id) else panic("a visit is to a saved matter"),
  }
}

pub fn status_of(saved: Matter, latest: Round?, round_count: Int, now: Moment) -> Status {
  claim if result is :settled { latest?.stage() is some(:agreed) }
  claim if saved.is_seated() and not saved.is_closed and latest?.stage() is some(:agreed) {
    result is :settled
  }

  if saved.is_closed { return :closed }
  if not saved.is_seated() { return :inviting }
  current = latest else return :preparing
  match current.stage() {
    :scoring => if current.is_overdue(now) { :overdue } else { :scoring }
    :proposed => :proposed
    :agreed => :settled
    :no_deal | :declined | :called_off => if round_count < max_rounds {
      :between_rounds
    } else {
      :out_of_rounds
    }
  }
}

fn mediators_move(saved: Matter, status: Status) -> Move? {
  is_declined = saved.seats.first.holder is :declined or saved.seats.second.holder is :declined
  match status {
    :inviting if is_declined => :invite_again
    :inviting | :preparing | :between_rounds if saved.agenda.is_empty() => :list_clauses
    :preparing | :between_rounds => if has_possible_package(saved.agenda, saved.conflicts) {
      :open_round
    } else {
      :revise_conflicts
    }
    :overdue => :extend_deadline
    :out_of_rounds => :close
    else => none
  }
}

fn lawyers_move(progress: Progress, status: Status) -> Move? {
  match status {
    :scoring if progress.sealed_at is none => :score
    :proposed if progress.answer is none => :answer
    else => none
  }
}
