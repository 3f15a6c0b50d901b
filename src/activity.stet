// When each matter was last worked on.
import ../share/sides { Side }
import ./round { Round }
import ./state { State }

// A mutation calls this just before it changes a matter or one of its rounds. `State.rules` stops
// one that forgets, or that calls it and changes neither.
pub fn record(edit db: State, id: Str, now: Moment) {
  // The server's clock can be set back, so `now` isn't always the later time.
  db.activity.put(id, max(shared_time(db, id) else now, now))
}

// The last work that everyone at the table may know of. It's none if there's no such matter.
pub fn shared_time(db: State, id: Str) -> Moment? {
  if db.activity.get(id) is some(time) { return time }

  // Nobody has worked on this one since the server began to keep `activity`.
  opened_at = try db.matters.read(id, saved => saved.opened_at)
  times = db.rounds.all().under(id).keys().filter_map(key => db.rounds.read(key, latest_in))
  max(opened_at, times.max() else opened_at)
}

fn latest_in(saved: Round) -> Moment {
  max(saved.opened_at, max(latest_by(saved, :first), latest_by(saved, :second)))
}

fn latest_by(saved: Round, side: Side) -> Moment {
  progress = saved.sides.of(side)
  max(progress.sealed_at else saved.opened_at, progress.answer?.at else saved.opened_at)
}
