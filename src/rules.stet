// How saved rows may change. `State.rules` applies each of these to every row that a change adds,
// edits or removes. `was` is none for a new row, and `now` for one that's being removed.
import ../share/sides { Both, Side }
import ./matter { Matter, Seat }
import ./round { Progress, Round, RoundKey }
import ./state { SheetKey, State }

pub fn is_mediator(db: State, matter_id: Str, user_id: Str) -> Bool {
  db.matters.get(matter_id)?.mediator_id == user_id
}

pub fn seats_are_kept(was: Matter?, now: Matter?, user_id: Str) -> Bool {
  new = now else return false
  seat_is_kept(was?.seats.first, new.seats.first, user_id)
    and seat_is_kept(was?.seats.second, new.seats.second, user_id)
}

fn seat_is_kept(was: Seat?, now: Seat, user_id: Str) -> Bool {
  if was?.holder is some(:lawyer(_)) { return was == now }
  now.holder is not :lawyer(_) or now.is_held_by(user_id)
}

// Only the mediator sends an invitation again, and only its addressee accepts or declines it.
pub fn invitation_is_kept(
  before: State,
  was: Matter?,
  now: Matter?,
  side: Side,
  user_id: Str,
) -> Bool {
  holder = now?.seats.of(side).holder else return true
  earlier = was else return holder is :invited
  seat = earlier.seats.of(side)
  if holder == seat.holder { return true }
  if holder is :invited { return earlier.mediator_id == user_id }
  seat.holder is :invited and before.profiles.get(user_id)?.email == seat.email
}

// A field that's added to a matter or a seat is the mediator's too, unless it's let off here.
pub fn changes_only_holders(was: Matter?, now: Matter?) -> Bool {
  (some(earlier), some(later)) = (was, now) else return true
  seats = Both {
    first: Seat { ..earlier.seats.first, holder: later.seats.first.holder },
    second: Seat { ..earlier.seats.second, holder: later.seats.second.holder },
  }

  later == Matter { ..earlier, seats }
}

pub fn closing_is_kept(after: State, id: Str, was: Matter?, now: Matter?) -> Bool {
  (some(earlier), some(later)) = (was, now) else return true
  if earlier.is_closed { return later == earlier }
  if not later.is_closed { return true }
  count = after.rounds.count_under(id)
  count == 0 or has_failed(after.rounds.get((id, count)))
}

// The rules name the stages themselves, so a slip in the mutations' helpers can't loosen them.
fn has_failed(saved: Round?) -> Bool { saved?.stage() is some(:no_deal | :declined | :called_off) }

pub fn may_open(before: State, key: RoundKey, now: Round?, user_id: Str) -> Bool {
  (id, number) = key
  opened = now else return true
  saved = before.matters.get(id) else return false
  is_next = number == 1 or (number > 1 and has_failed(before.rounds.get((id, number - 1))))
  is_blank = opened.stage() is :scoring
    and opened.sides.first == Progress {}
    and opened.sides.second == Progress {}
  saved.mediator_id == user_id
    and saved.is_seated()
    and not saved.is_closed
    and is_next
    and is_blank
}

pub fn record_is_kept(was: Round?, now: Round?) -> Bool {
  earlier = was else return true
  later = now else return false
  if earlier.stage() is not :scoring | :proposed { return later == earlier }
  (later.clauses, later.note, later.opened_at) == (earlier.clauses, earlier.note, earlier.opened_at)
    and later.conflicts == earlier.conflicts
    and (earlier.outcome is none or later.outcome == earlier.outcome)
}

pub fn may_score(before: State, key: SheetKey, user_id: Str) -> Bool {
  (id, number, lawyer_id) = key
  current = before.rounds.get((id, number)) else return false
  some(:lawyer(side)) = before.matters.get(id)?.capacity_of(user_id) else return false
  lawyer_id == user_id
    and current.stage() is :scoring | :called_off
    and not current.is_sealed_by(side)
}

pub fn acts_for_own_side(saved: Matter?, was: Round?, now: Round?, user_id: Str) -> Bool {
  (some(earlier), some(later)) = (was, now) else return true
  capacity = saved?.capacity_of(user_id)
  (later.sides.first == earlier.sides.first or capacity is some(:lawyer(:first)))
    and (later.sides.second == earlier.sides.second or capacity is some(:lawyer(:second)))
}

pub fn seals_are_kept(was: Round?, now: Round?) -> Bool {
  (some(earlier), some(later)) = (was, now) else return true
  earlier.outcome is none
    or (later.sides.first.sealed_at == earlier.sides.first.sealed_at
      and later.sides.second.sealed_at == earlier.sides.second.sealed_at)
}

// This doesn't use `is_overdue`, so a slip there can't loosen it.
pub fn seal_is_in_time(was: Round?, now: Round?, side: Side, time: Moment) -> Bool {
  (some(earlier), some(later)) = (was, now) else return true
  deadline = earlier.deadline else return true
  seal = later.sides.of(side).sealed_at
  seal is none or seal == earlier.sides.of(side).sealed_at or time < deadline
}

pub fn answer_is_kept(was: Round?, now: Round?, side: Side) -> Bool {
  (some(earlier), some(later)) = (was, now) else return true
  given = earlier.sides.of(side).answer
  later.sides.of(side).answer == given or (given is none and earlier.outcome is some(:proposal(_)))
}

pub fn is_active(after: State, id: Str, time: Moment) -> Bool {
  after.activity.get(id) is some(last) and last >= time
}

pub fn same_but_for_agenda(was: Matter?, now: Matter?) -> Bool {
  (some(earlier), some(later)) = (was, now) else return was == now
  Matter { agenda, conflicts, drafted_at, .. } = later
  later == Matter { ..earlier, agenda, conflicts, drafted_at }
}

pub fn is_changed(before: State, after: State, id: Str) -> Bool {
  not same_but_for_agenda(before.matters.get(id), after.matters.get(id))
    or not after.rounds.all_changes(before.rounds, (key, _, _) => key.0 != id)
}
