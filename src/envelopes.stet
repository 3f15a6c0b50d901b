// The only two ways to look inside a saved sheet. A claim in main.stet holds all other code to
// that.
import server/backend { User }
import server/private_rows { Private }
import ../share/scoring { Sheet }
import ../share/sides { Side }
import ./bargain
import ./round { Outcome }
import ./state { Envelope, State }

pub fn own_sheet(db: State, user: User, id: Str, number: Int) -> Sheet? {
  claim if result is not none { db.sheets.row((id, number, user.id))?.owner == user.id }

  stored = try db.sheets.get((id, number, user.id))
  stored.read(private_rows.read_as(user.id))?.sheet
}

// Compares a round's two sheets, and gives out only what everyone at the table may know. It returns
// none until both are sealed, so it can't be used to try a guess against one of them.
pub fn outcome(db: State, id: Str, number: Int) -> Outcome? {
  claim if result is not none { db.rounds.row((id, number))?.is_fully_sealed() == true }

  // Nobody is offered less than the minimum on their own sheet.
  claim every side: Side {
    if result is some(:proposal(offered)) {
      db.matters.row(id)?.seats.of(side).holder is some(:lawyer(lawyer_id))
        and db.sheets.row((id, number, lawyer_id)) is some(stored)
        and stored.read(private_rows.read_as(stored.owner)) is some(opened)
        and opened.sheet.total(offered) >= opened.sheet.minimum
    }
  }

  current = try db.rounds.get((id, number))
  if not current.is_fully_sealed() { return none }
  (first, second) = (try envelope(db, id, number, :first), try envelope(db, id, number, :second))
  best = bargain.best_package(
    current.clauses,
    try first.read(private_rows.read_as(first.owner))?.sheet,
    try second.read(private_rows.read_as(second.owner))?.sheet,
  )

  if best is some(package) { :proposal(package) } else { :no_deal }
}

fn envelope(db: State, id: Str, number: Int, side: Side) -> Private<Envelope>? {
  matter = try db.matters.get(id)
  :lawyer(lawyer_id) = matter.seats.of(side).holder else return none
  db.sheets.get((id, number, lawyer_id))
}
