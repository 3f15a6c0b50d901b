// The only two ways to look inside a saved sheet. A claim in main.stet holds all other code to
// that.
import server/backend { User }
import server/private_rows { Private }
import ../share/clauses { Clause, Package }
import ../share/conflicts { Conflict }
import ../share/scoring { Sheet }
import ../share/sides { Side }
import ./bargain
import ./round { Outcome }
import ./state { Envelope, State }

pub fn own(db: State, user: User, id: Str, number: Int) -> Envelope? {
  claim if result is not none { db.sheets.row((id, number, user.id))?.owner == user.id }

  stored = try db.sheets.get((id, number, user.id))
  copy try stored.read(private_rows.read_as(user.id))
}

// Compares a round's two sheets, and gives out only what everyone at the table may know. It returns
// none until both are sealed, so it can't be used to try a guess against one of them.
pub fn outcome(db: State, id: Str, number: Int) -> Outcome? {
  claim if result is not none { db.rounds.row((id, number))?.is_fully_sealed() == true }

  // Nobody is offered less than the minimum on their own sheet, or an option that it rules out.
  claim every side: Side {
    if result is some(:proposal(offered)) {
      db.matters.row(id)?.seats.of(side).holder is some(:lawyer(lawyer_id))
        and db.sheets.row((id, number, lawyer_id)) is some(stored)
        and stored.read(private_rows.read_as(stored.owner)) is some(opened)
        and opened.sheet.total(offered) >= opened.sheet.minimum
        and every line in opened.sheet.red_lines { offered.get(line.clause) != line.option }
    }
  }

  // Two sealed sheets always have a result, and it's the right one for that round's options.
  claim if db.rounds.row((id, number)) is some(sealed)
      and sealed.is_fully_sealed()
      and sheet_of_side(db, id, number, :first) is some(a)
      and sheet_of_side(db, id, number, :second) is some(b) {
    result is some(found) and is_fair(found, sealed.clauses, sealed.conflicts, a, b)
  }

  claim every side: Side {
    if result is not none { sheet_of_side(db, id, number, side) is not none }
  }

  current = try db.rounds.get((id, number))
  if not current.is_fully_sealed() { return none }
  (first, second) = (try envelope(db, id, number, :first), try envelope(db, id, number, :second))

  // allow(slow-guard): It looks at five rows and 25 red lines of each sheet.
  best = bargain.best_package(
    current.clauses,
    current.conflicts,
    try first.read(private_rows.read_as(first.owner))?.sheet,
    try second.read(private_rows.read_as(second.owner))?.sheet,
  )

  if best is some(package) { :proposal(package) } else { :no_deal }
}

pub fn has_sheet(db: State, id: Str, number: Int, side: Side) -> Bool {
  envelope(db, id, number, side) is not none
}

fn envelope(db: State, id: Str, number: Int, side: Side) -> Private<Envelope>? {
  matter = try db.matters.get(id)
  :lawyer(lawyer_id) = matter.seats.of(side).holder else return none
  db.sheets.get((id, number, lawyer_id))
}

// ## For claims

// What a lawyer has saved for a round.
pub spec fn saved_sheet(db: State, id: Str, number: Int, lawyer_id: Str) -> Sheet? {
  stored = try db.sheets.row((id, number, lawyer_id))
  stored.read(private_rows.read_as(stored.owner))?.sheet
}

pub spec fn sheet_of_side(db: State, id: Str, number: Int, side: Side) -> Sheet? {
  some(:lawyer(lawyer_id)) = db.matters.row(id)?.seats.of(side).holder else return none
  saved_sheet(db, id, number, lawyer_id)
}

// All that NOTES.md promises of a result. It doesn't mention the search, which it judges.
pub spec fn is_fair(
  found: Outcome,
  clauses: [Clause],
  conflicts: [Conflict],
  a: Sheet,
  b: Sheet,
) -> Bool {
  match found {
    :no_deal => every other: Package { not suits_both(other, clauses, conflicts, a, b) }
    :proposal(offered) => suits_both(offered, clauses, conflicts, a, b)
      and has_greatest_product(offered, clauses, conflicts, a, b)
      and wastes_nothing(offered, clauses, conflicts, a, b)
  }
}

spec fn suits_both(
  package: [Int],
  clauses: [Clause],
  conflicts: [Conflict],
  a: Sheet,
  b: Sheet,
) -> Bool {
  bargain.is_considered(package, clauses, conflicts, a, b)
    and a.total(package) >= a.minimum
    and b.total(package) >= b.minimum
}

spec fn has_greatest_product(
  offered: [Int],
  clauses: [Clause],
  conflicts: [Conflict],
  a: Sheet,
  b: Sheet,
) -> Bool {
  every other: Package {
    if suits_both(other, clauses, conflicts, a, b) {
      bargain.product_of_gains(a, b, other) <= bargain.product_of_gains(a, b, offered)
    }
  }
}

// Any package that's considered, and is better for one side is worse for the other.
spec fn wastes_nothing(
  offered: [Int],
  clauses: [Clause],
  conflicts: [Conflict],
  a: Sheet,
  b: Sheet,
) -> Bool {
  every other: Package {
    if bargain.is_considered(other, clauses, conflicts, a, b) {
      (a.total(other) <= a.total(offered) or b.total(other) < b.total(offered))
        and (b.total(other) <= b.total(offered) or a.total(other) < a.total(offered))
    }
  }
}
