// A lawyer's own points: saving, sealing and unsealing them, and keeping them after a call-off. A
// sheet that's saved but not sealed is a draft.
import calls { Edit }
import server/backend { Now, Tx, User }
import server/private_rows { Private }
import ../share/clauses { Package, Term }
import ../share/conflicts { is_possible, possible_packages }
import ../share/scoring { Sheet }
import ./access { Turn }
import ./activity
import ./carry_over { Carried, Revision, Scored }
import ./envelopes
import ./news
import ./round { Round }
import ./rounds
import ./state { Envelope, State }

// Until a lawyer saves a sheet for a round, they're offered the points from an earlier one, whose
// number is `carried_from`. `unscored` lists the options that weren't in it, by their positions,
// and `lost_red_lines` the red lines whose options have gone.
pub data Worksheet {
  sheet: Sheet,
  carried_from: Int? = none,
  unscored: List<(Int, Int)> = [],
  lost_red_lines: List<Term> = [],
  revision: Revision? = none,
}

export query mine(user: User, db: State, id: Text, number: Int) -> Worksheet {
  // A lawyer gets back just what they saved. The claims on the mutations rely on that.
  claim if db.matters.row(id)?.capacity_of(user.id) is some(:lawyer(_))
      and db.rounds.row((id, number)) is not none
      and db.sheets.row((id, number, user.id))?.owner == user.id {
    succeeds and envelopes.saved_sheet(db, id, number, user.id) == result.sheet
  }

  worksheet(db, user, access.turn(db, user, id, number))
}

fn worksheet(db: State, user: User, turn: Turn) -> Worksheet {
  if envelopes.own(db, user, turn.id, turn.number)?.sheet is some(sheet) {
    return Worksheet { sheet }
  }

  earlier = last_scored(db, user, turn)
    else return Worksheet { sheet: Sheet.blank(turn.round.clauses) }
  Carried { sheet, unscored, lost_red_lines } = earlier.carry_to(turn.round.clauses)
  revision = earlier.revision_in(turn.round.clauses, turn.round.conflicts)
  Worksheet { sheet, carried_from: earlier.number, unscored, lost_red_lines, revision }
}

fn last_scored(db: State, user: User, turn: Turn) -> Scored? {
  numbers = List.filled_by(turn.number - 1, i => i + 1)
  saved = numbers.map(number => envelopes.own(db, user, turn.id, number)?.sheet)
  last = try saved.find_last_where(sheet => sheet is not none)
  Round { clauses, conflicts, .. } = access.turn(db, user, turn.id, numbers[last]).round
  Scored { number: numbers[last], clauses, conflicts, sheet: try saved[last] }
}

// Nobody else can tell that a draft has been saved.
export mutation save(
  user: User,
  edit db: State,
  now: Now,
  id: Text,
  number: Int,
  change: Edit<Sheet>,
) -> Sheet {
  claim identical(db, State { ..old db, sheets: db.sheets })
  claim if succeeds { sent_sheet(old db, user, id, number, change) == result }
  claim if succeeds { envelopes.saved_sheet(db, id, number, user.id) == result }

  turn = access.turn(db, user, id, number)
  check_still_scoring(turn)
  put_sheet(edit db, user, now, turn, change)
}

// The second seal of a round also settles it, in the same change.
export mutation seal(
  user: User,
  edit db: State,
  edit tx: Tx,
  now: Now,
  id: Text,
  number: Int,
  change: Edit<Sheet>,
) -> Sheet {
  // What's sealed is exactly what the lawyer sent.
  claim if succeeds { sent_sheet(old db, user, id, number, change) == result }
  claim if succeeds { envelopes.saved_sheet(db, id, number, user.id) == result }
  claim if succeeds {
    db.matters.row(id)?.capacity_of(user.id) is some(:lawyer(side))
      and db.rounds.row((id, number))?.is_sealed_by(side) == true
  }

  claim succeeds == may_seal(old db, user, now, id, number, change)

  turn = access.turn(db, user, id, number)
  check_still_scoring(turn)
  sheet = put_sheet(edit db, user, now, turn, change)
  if turn.round.is_overdue(now) {
    fail calls.invalid("The deadline has passed. Ask the mediator to extend it.")
  }

  check_within_reach(sheet, turn.round)
  var current = copy turn.round
  current.sides.of(turn.side).sealed_at = now
  activity.record(edit db, id, now)
  db.rounds.put((id, number), current)
  current.outcome = envelopes.outcome(db, id, number)
  db.rounds.put((id, number), current)
  if current.outcome is not none { news.announce(db, edit tx, id, :result_ready) }
  sheet
}

fn check_within_reach(sheet: Sheet, current: Round) {
  claim succeeds == accepts_any(sheet, current)

  best = sheet.best_total(possible_packages(current.clauses, current.conflicts))
    else fail calls.invalid("Your red lines leave no possible package.")
  if sheet.minimum > best {
    fail calls.invalid("Your best package is worth {best}, so none can meet this minimum.")
  }
}

// A lawyer may think again for as long as the other side hasn't sealed.
export mutation unseal(user: User, edit db: State, now: Now, id: Text, number: Int) {
  claim if (old db).matters.row(id)?.capacity_of(user.id) is some(:lawyer(side))
      and (old db).rounds.row((id, number))?.stage() is some(:scoring) {
    succeeds and db.rounds.row((id, number))?.is_sealed_by(side) == false
  } else {
    fails
  }

  turn = access.turn(db, user, id, number)
  rounds.check_scoring(turn.round)
  var current = copy turn.round
  current.sides.of(turn.side).sealed_at = none
  if turn.round.is_sealed_by(turn.side) { activity.record(edit db, id, now) }
  db.rounds.put((id, number), current)
}

// Saves what a lawyer was working on when its round was called off, for a later one to start from.
// Nobody else can tell.
export mutation keep(
  user: User,
  edit db: State,
  now: Now,
  id: Text,
  number: Int,
  change: Edit<Sheet>,
) -> Sheet {
  claim identical(db, State { ..old db, sheets: db.sheets })
  claim if succeeds { sent_sheet(old db, user, id, number, change) == result }
  claim if succeeds { envelopes.saved_sheet(db, id, number, user.id) == result }
  claim succeeds == may_keep(old db, user, id, number, change)

  turn = access.turn(db, user, id, number)
  if not turn.round.is_called_off { fail calls.invalid("This round hasn't been called off.") }
  if turn.round.is_sealed_by(turn.side) {
    fail calls.invalid("You sealed your points in this round, so they can't change.")
  }

  if has_saved_later(db, user, turn) {
    fail calls.invalid("You've already saved points in a later round.")
  }

  put_sheet(edit db, user, now, turn, change)
}

fn has_saved_later(db: State, user: User, turn: Turn) -> Bool {
  claim result == any later: Int {
    turn.number < later <= db.rounds.count_in(:under(turn.id))
      and db.sheets.row((turn.id, later, user.id)) is not none
  }

  for later in turn.number + 1..=db.round_count(turn.id) {
    if db.sheets.has((turn.id, later, user.id)) { return true }
  }

  false
}

fn check_still_scoring(turn: Turn) {
  rounds.check_scoring(turn.round)
  if turn.round.is_sealed_by(turn.side) {
    fail calls.invalid("Your points are sealed. Unseal them to make a change.")
  }
}

// The caller checks that the round is at a stage at which this lawyer's sheet may change.
fn put_sheet(edit db: State, user: User, now: Moment, turn: Turn, change: Edit<Sheet>) -> Sheet {
  claim every lawyer_id: Text {
    every number: Int {
      if activity.sheet_time(old db, lawyer_id, turn.id, number) is some(was) {
        activity.sheet_time(db, lawyer_id, turn.id, number) is some(time) and time >= was
      }
    }
  }

  sheet = change.over(worksheet(db, user, turn).sheet)
  if not sheet.fits(turn.round.clauses) {
    fail calls.invalid("Those points don't match this round's options.")
  }

  saved_at = activity.next_time(envelopes.own(db, user, turn.id, turn.number)?.saved_at, now)
  db.sheets.put((turn.id, turn.number, user.id), Private(user.id, Envelope { sheet, saved_at }))
  sheet
}

// ## For claims

// The sheet that a lawyer sent. It's none if their window didn't show what `mine` now gives them.
spec fn sent_sheet(db: State, user: User, id: Text, number: Int, change: Edit<Sheet>) -> Sheet? {
  change.over(mine(user, db, id, number).sheet) catch _ { return none }
}

spec fn may_seal(
  db: State,
  user: User,
  now: Moment,
  id: Text,
  number: Int,
  change: Edit<Sheet>,
) -> Bool {
  some(:lawyer(side)) = db.matters.row(id)?.capacity_of(user.id) else return false
  current = db.rounds.row((id, number)) else return false
  sheet = sent_sheet(db, user, id, number, change) else return false
  current.stage() is :scoring
    and not current.is_sealed_by(side)
    and not (current.deadline is some(deadline) and deadline <= now)
    and sheet.fits(current.clauses)
    and accepts_any(sheet, current)
}

spec fn accepts_any(sheet: Sheet, current: Round) -> Bool {
  any package: Package {
    is_possible(current.clauses, current.conflicts, package)
      and sheet.allows(package)
      and sheet.total(package) >= sheet.minimum
  }
}

spec fn may_keep(db: State, user: User, id: Text, number: Int, change: Edit<Sheet>) -> Bool {
  some(:lawyer(side)) = db.matters.row(id)?.capacity_of(user.id) else return false
  ended = db.rounds.row((id, number)) else return false
  sheet = sent_sheet(db, user, id, number, change) else return false
  ended.stage() is :called_off
    and not ended.is_sealed_by(side)
    and sheet.fits(ended.clauses)
    and every later: Int {
      if number < later <= db.rounds.count_in(:under(id)) {
        db.sheets.row((id, later, user.id)) is none
      }
    }
}
