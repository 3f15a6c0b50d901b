// When each matter was last worked on. Nobody else may tell that a lawyer has saved or kept points,
// or that the mediator is preparing an agenda. So there's one time for the whole table, and the
// sheets and the agenda have times of their own.
import server/backend { User }
import server/private_rows
import ../share/sides { Side }
import ./envelopes
import ./round { Round }
import ./state { State }

// The last work on a matter that this user may know of. It's none if there's no such matter.
pub fn time_for(db: State, user: User, id: Str) -> Moment? {
  claim result == known_time(db, user.id, id)

  shared = try shared_time(db, id)
  prepared_at = db.matters.read(id, saved => saved.agenda_time_for(user.id) else shared) else shared
  keys = db.rounds.keys_in(:under(id))
  times = keys.map(key => envelopes.own(db, user, id, key.1)?.saved_at else shared)
  max(max(shared, prepared_at), times.max() else shared)
}

// A mutation calls this just before it changes a round, or any of a matter but its agenda.
// `State.rules` stops one that forgets, or that calls it and changes neither.
pub fn record(edit db: State, id: Str, now: Moment) {
  db.activity.put(id, next_time(shared_time(db, id), now))
}

// The time to save in place of `last`. The server's clock can be set back, so `now` isn't always
// the later one.
pub fn next_time(last: Moment?, now: Moment) -> Moment { max(last else now, now) }

// The last work that everyone at the table may know of. It's none if there's no such matter.
pub fn shared_time(db: State, id: Str) -> Moment? {
  claim result == table_time(db, id)

  if db.activity.get(id) is some(time) { return time }

  // Nobody has worked on this one since the server began to keep `activity`.
  opened_at = try db.matters.read(id, saved => saved.opened_at)
  times = db.rounds.keys_in(:under(id)).map(key => db.rounds.read(key, latest_in) else opened_at)
  max(opened_at, times.max() else opened_at)
}

fn latest_in(saved: Round) -> Moment {
  max(saved.opened_at, max(latest_by(saved, :first), latest_by(saved, :second)))
}

fn latest_by(saved: Round, side: Side) -> Moment {
  progress = saved.sides.of(side)
  max(progress.sealed_at else saved.opened_at, progress.answer?.at else saved.opened_at)
}

// ## For claims

pub spec fn table_time(db: State, id: Str) -> Moment? {
  opaque

  claim if db.activity.row(id) is none and db.matters.row(id) is some(saved) {
    result is some(time)
      and time >= saved.opened_at
      and (every number: Int {
        if db.rounds.row((id, number)) is some(past) { time >= latest_in(past) }
      })
      and (time == saved.opened_at or any number: Int {
        db.rounds.row((id, number)) is some(past) and time == latest_in(past)
      })
  } else {
    result == db.activity.row(id)
  }

  if db.activity.row(id) is some(time) { return time }
  opened_at = (try db.matters.row(id)).opened_at
  times = db.rounds.entries().map(it => if it.0.0 == id { latest_in(it.1) } else { opened_at })
  latest_of(opened_at, times)
}

pub spec fn known_time(db: State, user_id: Str, id: Str) -> Moment? {
  opaque

  claim if table_time(db, id) is some(shared) {
    result is some(time)
      and time >= shared
      and time >= (agenda_time(db, user_id, id) else shared)
      and (every number: Int {
        if sheet_time(db, user_id, id, number) is some(own) { time >= own }
      })
      and (time == shared
        or agenda_time(db, user_id, id) == time
        or any number: Int { sheet_time(db, user_id, id, number) == time })
  } else {
    result is none
  }

  shared = try table_time(db, id)
  times = db.rounds.entries().map(it => sheet_time(db, user_id, id, it.0.1) else shared)
  latest_of(max(shared, agenda_time(db, user_id, id) else shared), times)
}

pub spec fn agenda_time(db: State, user_id: Str, id: Str) -> Moment? {
  saved = try db.matters.row(id)
  if saved.mediator_id == user_id { saved.drafted_at } else { none }
}

pub spec fn sheet_time(db: State, user_id: Str, id: Str, number: Int) -> Moment? {
  if db.rounds.row((id, number)) is none { return none }
  db.sheets.row((id, number, user_id))?.read(private_rows.read_as(user_id))?.saved_at
}

spec fn latest_of(start: Moment, times: [Moment]) -> Moment {
  claim result >= start and every time in times { result >= time }
  claim result == start or any time in times { result == time }

  last = times.last() else return start
  max(latest_of(start, times[..times.size - 1]), last)
}
