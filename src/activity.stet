// When each matter was last worked on. Nobody else may tell that a lawyer has saved or kept points,
// so there's one time for the whole table, and each lawyer's sheets have times of their own.
import server/backend { User }
import ../share/sides { Side }
import ./envelopes
import ./round { Round }
import ./state { State }

// The last work on a matter that this user may know of. It's none if there's no such matter.
pub fn time_for(db: State, user: User, id: Str) -> Moment? {
  shared = try shared_time(db, id)
  keys = db.rounds.all().under(id).keys()
  times = keys.filter_map(key => envelopes.own(db, user, id, key.1)?.saved_at)
  max(shared, times.max() else shared)
}

// A mutation calls this just before it changes a matter or one of its rounds. `State.rules` stops
// one that forgets, or that calls it and changes neither.
pub fn record(edit db: State, id: Str, now: Moment) {
  // The server's clock can be set back, so `now` isn't always the later time.
  db.activity.put(id, max(shared_time(db, id) else now, now))
}

// The last work that everyone at the table may know of. It's none if there's no such matter.
pub fn shared_time(db: State, id: Str) -> Moment? {
  if db.activity.get(id) is some(time) { return time }

  // Nobody has worked on this one since the server began to keep `activity`.
  opened_at = try db.matters.read(id, saved => saved.opened_at)
  times = db.rounds.all().under(id).keys().filter_map(key => db.rounds.read(key, latest_in))
  max(opened_at, times.max() else opened_at)
}

fn latest_in(saved: Round) -> Moment {
  max(saved.opened_at, max(latest_by(saved, :first), latest_by(saved, :second)))
}

fn latest_by(saved: Round, side: Side) -> Moment {
  progress = saved.sides.of(side)
  max(progress.sealed_at else saved.opened_at, progress.answer?.at else saved.opened_at)
}
