// How saved rows may change. Each rule is one function, which `State.rules` calls after every
// change, and state.tests breaks on purpose. A rule that ends in `proved require` is also proved of
// every mutation.
//
// `all_changes` gives each row that was added, edited or removed, as it `was` and as it `becomes`.
// The first is none for a new row, and the second for a removed one. `tx.now` is the clock.
import server/saved_state { Tx }
import ../share/sides { Both, Side }
import ./activity
import ./envelopes
import ./matter { Matter, Seat }
import ./records
import ./roles { Role }
import ./round { Progress, Round, RoundKey, max_rounds }
import ./state { SheetKey, State }

// ## Profiles

pub fn profile_is_set_by_owner_or_staff(before: State, after: State, edit tx: Tx) {
  is_own = after.profiles.all_changes(before.profiles, (id, _, _) => id == tx.user_id)
  tx.guard_rule(
    "only staff can set someone else's name or address",
    is_own or tx.role >= Role.staff.rank(),
  )
}

// Otherwise, someone could take a seat by putting the invited address in their own profile.
pub fn profile_has_accounts_address(before: State, after: State, edit tx: Tx) {
  holds = after.profiles.all_changes(before.profiles, (id, _, becomes) => {
    becomes is none or becomes?.email == tx.members.get(id)?.name.lower_ascii()
  })

  tx.guard_rule("a profile has the address that its account signs in with", holds)
}

// ## Matters

pub fn mediator_is_opener(before: State, after: State, edit tx: Tx) {
  holds = after.matters.all_changes(before.matters, (_, was, becomes) => {
    becomes?.mediator_id == (was?.mediator_id else tx.user_id)
  })

  kept = tx.keeps_rule("a matter's mediator is whoever opened it", holds)
  proved require kept
}

pub fn lawyer_is_never_replaced(before: State, after: State, edit tx: Tx) {
  holds = after.matters.all_changes(before.matters, (_, was, becomes) => {
    later = becomes else return false
    seat_is_kept(was?.seats.first, later.seats.first, tx.user_id)
      and seat_is_kept(was?.seats.second, later.seats.second, tx.user_id)
  })

  kept = tx.keeps_rule("a lawyer takes their own seat, and is never replaced", holds)
  proved require kept
}

fn seat_is_kept(was: Seat?, becomes: Seat, user_id: Str) -> Bool {
  if was?.holder is some(:lawyer(_)) { return was == becomes }
  becomes.holder is not :lawyer(_) or becomes.is_held_by(user_id)
}

pub fn only_invitee_answers(before: State, after: State, edit tx: Tx) {
  holds = after.matters.all_changes(before.matters, (_, was, becomes) => {
    invitation_is_kept(before, was, becomes, :first, tx.user_id)
      and invitation_is_kept(before, was, becomes, :second, tx.user_id)
  })

  kept = tx.keeps_rule("only the invited address takes or declines a seat", holds)
  proved require kept
}

// Only the mediator sends an invitation again, and only its addressee accepts or declines it.
fn invitation_is_kept(
  before: State,
  was: Matter?,
  becomes: Matter?,
  side: Side,
  user_id: Str,
) -> Bool {
  holder = becomes?.seats.of(side).holder else return true
  earlier = was else return holder is :invited
  seat = earlier.seats.of(side)
  if holder == seat.holder { return true }
  if holder is :invited { return earlier.mediator_id == user_id }
  seat.holder is :invited and before.profiles.get(user_id)?.email == seat.email
}

pub fn only_mediator_edits_matter(before: State, after: State, edit tx: Tx) {
  holds = after.matters.all_changes(before.matters, (_, was, becomes) => {
    was?.mediator_id == tx.user_id or changes_only_holders(was, becomes)
  })

  kept = tx.keeps_rule(
    "only the mediator changes a matter, apart from the answers to its invitations",
    holds,
  )
  proved require kept
}

// A field that's added to a matter or a seat is the mediator's too, unless it's let off here.
fn changes_only_holders(was: Matter?, becomes: Matter?) -> Bool {
  (some(earlier), some(later)) = (was, becomes) else return true
  seats = Both {
    first: Seat { ..earlier.seats.first, holder: later.seats.first.holder },
    second: Seat { ..earlier.seats.second, holder: later.seats.second.holder },
  }

  later == Matter { ..earlier, seats }
}

pub fn matter_waits_for_disabled_mediator(before: State, after: State, edit tx: Tx) {
  holds = after.matters.all_old_rows(before.matters, was => {
    was.mediator_id == tx.user_id or tx.members.get(was.mediator_id)?.disabled != true
  })

  kept = tx.keeps_rule("nobody else changes a disabled mediator's matter", holds)
  proved require kept
}

pub fn heading_is_fixed_by_first_round(before: State, after: State, edit tx: Tx) {
  holds = after.matters.all_changes(before.matters, (id, was, becomes) => {
    was is none or was?.heading == becomes?.heading or not after.rounds.has((id, 1))
  })

  kept = tx.keeps_rule("a matter's heading is fixed from its first round", holds)
  proved require kept
}

pub fn matter_closes_between_rounds_for_good(before: State, after: State, edit tx: Tx) {
  holds = after.matters.all_changes(before.matters, (id, was, becomes) => {
    (some(earlier), some(later)) = (was, becomes) else return true
    if earlier.is_closed { return later == earlier }
    if not later.is_closed { return true }
    count = after.rounds.count_under(id)
    count == 0 or has_failed(after.rounds.get((id, count)))
  })

  kept = tx.keeps_rule(
    "a matter closes only with no round under way or agreed, and then never changes",
    holds,
  )
  proved require kept
}

// The rules name the stages themselves, so a slip in the mutations' helpers can't loosen them.
fn has_failed(saved: Round?) -> Bool { saved?.stage() is some(:no_deal | :declined | :called_off) }

// ## Rounds

pub fn mediator_opens_blank_round(before: State, after: State, edit tx: Tx) {
  holds = after.rounds.all_changes(before.rounds, (key, was, becomes) => {
    was is not none or may_open(before, key, becomes, tx.user_id)
  })

  kept = tx.keeps_rule(
    "the mediator opens a blank round, once both lawyers are seated and the last one has failed",
    holds,
  )
  proved require kept
}

fn may_open(before: State, key: RoundKey, becomes: Round?, user_id: Str) -> Bool {
  (id, number) = key
  opened = becomes else return true
  saved = before.matters.get(id) else return false
  is_next = number == 1 or (number > 1 and has_failed(before.rounds.get((id, number - 1))))
  is_blank = opened.stage() is :scoring
    and opened.sides.first == Progress {}
    and opened.sides.second == Progress {}
  saved.mediator_id == user_id
    and saved.is_seated()
    and not saved.is_closed
    and is_next
    and is_blank
}

pub fn rounds_are_limited(before: State, after: State, edit tx: Tx) {
  holds = after.rounds.all_changes(before.rounds, (key, was, _) => {
    was is not none or key.1 <= max_rounds
  })

  kept = tx.keeps_rule("a matter gets no more rounds than its limit", holds)
  proved require kept
}

pub fn round_keeps_its_record(before: State, after: State, edit tx: Tx) {
  holds = after.rounds.all_changes(before.rounds, (_, was, becomes) => {
    earlier = was else return true
    later = becomes else return false
    if earlier.stage() is not :scoring | :proposed { return later == earlier }
    later.clauses == earlier.clauses
      and later.conflicts == earlier.conflicts
      and later.note == earlier.note
      and later.opened_at == earlier.opened_at
      and (earlier.outcome is none or later.outcome == earlier.outcome)
  })

  kept = tx.keeps_rule(
    "a round's clauses, conflicts, note and result never change, and nothing does once it has ended",
    holds,
  )
  proved require kept
}

pub fn only_mediator_runs_round(before: State, after: State, edit tx: Tx) {
  holds = after.rounds.all_changes(before.rounds, (key, was, becomes) => {
    before.matters.get(key.0)?.mediator_id == tx.user_id
      or (was?.deadline == becomes?.deadline and was?.is_called_off == becomes?.is_called_off)
  })

  kept = tx.keeps_rule("only the mediator moves a deadline or calls a round off", holds)
  proved require kept
}

pub fn only_lawyer_acts_for_side(before: State, after: State, edit tx: Tx) {
  holds = after.rounds.all_changes(before.rounds, (key, was, becomes) => {
    (some(earlier), some(later)) = (was, becomes) else return true
    capacity = before.matters.get(key.0)?.capacity_of(tx.user_id)
    (later.sides.first == earlier.sides.first or capacity is some(:lawyer(:first)))
      and (later.sides.second == earlier.sides.second or capacity is some(:lawyer(:second)))
  })

  kept = tx.keeps_rule("only a side's lawyer seals or answers for it", holds)
  proved require kept
}

pub fn seal_stays_after_result(before: State, after: State, edit tx: Tx) {
  holds = after.rounds.all_changes(before.rounds, (_, was, becomes) => {
    (some(earlier), some(later)) = (was, becomes) else return true
    earlier.outcome is none
      or (later.sides.first.sealed_at == earlier.sides.first.sealed_at
        and later.sides.second.sealed_at == earlier.sides.second.sealed_at)
  })

  kept = tx.keeps_rule("a seal stays on once there's a result", holds)
  proved require kept
}

pub fn no_seal_after_deadline(before: State, after: State, edit tx: Tx) {
  holds = after.rounds.all_changes(before.rounds, (_, was, becomes) => {
    seal_is_in_time(was, becomes, :first, tx.now) and seal_is_in_time(was, becomes, :second, tx.now)
  })

  kept = tx.keeps_rule("no seal goes on once the deadline has passed", holds)
  proved require kept
}

// This doesn't use `is_overdue`, so a slip there can't loosen it.
fn seal_is_in_time(was: Round?, becomes: Round?, side: Side, now: Moment) -> Bool {
  (some(earlier), some(later)) = (was, becomes) else return true
  deadline = earlier.deadline else return true
  seal = later.sides.of(side).sealed_at
  seal is none or seal == earlier.sides.of(side).sealed_at or now < deadline
}

pub fn answer_follows_proposal_for_good(before: State, after: State, edit tx: Tx) {
  holds = after.rounds.all_changes(before.rounds, (_, was, becomes) => {
    answer_is_kept(was, becomes, :first) and answer_is_kept(was, becomes, :second)
  })

  kept = tx.keeps_rule("an answer follows a proposal, and never changes", holds)
  proved require kept
}

fn answer_is_kept(was: Round?, becomes: Round?, side: Side) -> Bool {
  (some(earlier), some(later)) = (was, becomes) else return true
  given = earlier.sides.of(side).answer
  later.sides.of(side).answer == given or (given is none and earlier.outcome is some(:proposal(_)))
}

pub fn result_comes_from_sheets(before: State, after: State, edit tx: Tx) {
  holds = after.rounds.all_changes(before.rounds, (key, was, becomes) => {
    was?.outcome == becomes?.outcome or becomes?.outcome == envelopes.outcome(after, key.0, key.1)
  })

  kept = tx.keeps_rule("a round's result comes from its two sealed sheets", holds)
  proved require kept
}

// This and the next return whether they hold, for `State.rules` to prove from its invariant.
pub fn sealed_side_has_sheet(before: State, after: State, edit tx: Tx) -> Bool {
  holds = after.rounds.all_changes(before.rounds, (key, _, becomes) => {
    becomes is some(saved) and records.seals_have_sheets(after, key, saved)
  })

  tx.guard_rule("a side that has sealed has a sheet", holds)
  holds
}

pub fn result_comes_with_second_seal(before: State, after: State, edit tx: Tx) -> Bool {
  holds = after.rounds.all_changes(before.rounds, (_, _, becomes) => {
    becomes is some(saved) and records.result_follows_seals(saved)
  })

  tx.guard_rule("a round has a result exactly when both sides have sealed", holds)
  holds
}

// ## Sheets

pub fn only_lawyer_edits_unsealed_sheet(before: State, after: State, edit tx: Tx) {
  holds = after.sheets.all_changes(before.sheets, (key, _, becomes) => {
    becomes?.owner == tx.user_id and may_score(before, key, tx.user_id)
  })

  kept = tx.keeps_rule("only its lawyer changes a sheet, and only while it isn't sealed", holds)
  proved require kept
}

fn may_score(before: State, key: SheetKey, user_id: Str) -> Bool {
  (id, number, lawyer_id) = key
  current = before.rounds.get((id, number)) else return false
  some(:lawyer(side)) = before.matters.get(id)?.capacity_of(user_id) else return false
  lawyer_id == user_id
    and current.stage() is :scoring | :called_off
    and not current.is_sealed_by(side)
}

// ## Last activity

pub fn change_counts_as_activity(before: State, after: State, edit tx: Tx) {
  holds = after.matters.all_changes(before.matters, (id, was, becomes) => {
    same_but_for_agenda(was, becomes) or is_active(after, id, tx.now)
  }) and after.rounds.all_changes(before.rounds, (key, _, _) => is_active(after, key.0, tx.now))

  kept = tx.keeps_rule("a change to a matter or its rounds counts as activity", holds)
  proved require kept
}

fn same_but_for_agenda(was: Matter?, becomes: Matter?) -> Bool {
  (some(earlier), some(later)) = (was, becomes) else return was == becomes
  Matter { agenda, conflicts, drafted_at, .. } = later
  later == Matter { ..earlier, agenda, conflicts, drafted_at }
}

fn is_active(after: State, id: Str, now: Moment) -> Bool {
  after.activity.get(id) is some(last) and last >= now
}

// This doesn't use `activity.next_time`, so a slip there can't loosen it.
pub fn time_only_moves_forward(before: State, after: State, edit tx: Tx) {
  holds = after.activity.all_changes(before.activity, (id, _, becomes) => {
    becomes == max(activity.shared_time(before, id) else tx.now, tx.now)
  })

  kept =
    tx.keeps_rule("a matter's time only moves to that of the change, and never backward", holds)
  proved require kept
}

// Everyone at the table is shown this time, so a change to a sheet or an agenda isn't enough.
pub fn private_work_leaves_time_alone(before: State, after: State, edit tx: Tx) {
  holds = after.activity.all_changes(before.activity, (id, _, _) => is_changed(before, after, id))
  kept = tx.keeps_rule("only a change to a matter or its rounds moves its time", holds)
  proved require kept
}

pub fn is_changed(before: State, after: State, id: Str) -> Bool {
  not same_but_for_agenda(before.matters.get(id), after.matters.get(id))
    or not after.rounds.all_changes(before.rounds, (key, _, _) => key.0 != id)
}
