// What's true of every saved round. `State.invariants` has it proved for each change, and tests it
// of the rows that another release saved.
import ./envelopes { is_fair, sheet_of_side }
import ./round { Round, RoundKey }
import ./state { State }

pub spec fn are_sound(db: State) -> Bool {
  every key: RoundKey {
    if db.rounds.row(key) is some(saved) { is_sound(db, key, saved) }
  }
}

pub proof fn new_state_is_sound() { claim are_sound(State {}) }

// Each seal has its lawyer's sheet behind it. With both seals there's a result, which is fair to
// those two sheets, and without both there's none.
spec fn is_sound(db: State, key: RoundKey, saved: Round) -> Bool {
  first = sheet_of_side(db, key.0, key.1, :first)
  second = sheet_of_side(db, key.0, key.1, :second)
  if saved.is_sealed_by(:first) and first is none { return false }
  if saved.is_sealed_by(:second) and second is none { return false }
  if not saved.is_fully_sealed() { return saved.outcome is none }
  (saved.outcome, first, second) is (some(found), some(a), some(b))
    and is_fair(found, saved.clauses, saved.conflicts, a, b)
}

pub fn all_pass_audit(db: State) -> Bool {
  claim if result { are_sound(db) }

  db.rounds.all()
    .keys()
    .all(key => db.rounds.get(key) is some(saved) and passes_audit(db, key, saved))
}

fn passes_audit(db: State, key: RoundKey, saved: Round) -> Bool {
  claim if result and identical(db.rounds.row(key), some(saved)) { is_sound(db, key, saved) }

  seals_have_sheets(db, key, saved)
    and result_follows_seals(saved)
    and saved.outcome == envelopes.outcome(db, key.0, key.1)
}

pub fn seals_have_sheets(db: State, key: RoundKey, saved: Round) -> Bool {
  (not saved.is_sealed_by(:first) or envelopes.has_sheet(db, key.0, key.1, :first))
    and (not saved.is_sealed_by(:second) or envelopes.has_sheet(db, key.0, key.1, :second))
}

pub fn result_follows_seals(saved: Round) -> Bool {
  (saved.outcome is not none) == saved.is_fully_sealed()
}
