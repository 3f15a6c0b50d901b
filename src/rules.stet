// How saved rows may change. `State.rules` applies each of these to every row that a change adds,
// edits or removes. `was` is none for a new row, and `now` for one that's being removed.
import ./matter { Matter, Seat }

pub fn seats_are_kept(was: Matter?, now: Matter?, user_id: Str) -> Bool {
  new = now else return false
  seat_is_kept(was?.seats.first, new.seats.first, user_id)
    and seat_is_kept(was?.seats.second, new.seats.second, user_id)
}

fn seat_is_kept(was: Seat?, now: Seat, user_id: Str) -> Bool {
  if was?.holder is some(:lawyer(_)) { return was == now }
  now.holder is not :lawyer(_) or now.is_held_by(user_id)
}
