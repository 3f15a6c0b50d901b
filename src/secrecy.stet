// Proofs that a lawyer's points stay secret. Nothing calls these functions. Each makes the same
// call in two worlds that differ in a sheet, and `stet prove` shows that the worlds look alike.
import calls { Edit }
import server/backend { Now, Tx, User }
import server/private_rows { Private }
import ../share/scoring { Sheet }
import ./docket
import ./invitations
import ./overview
import ./sheets
import ./state { Envelope, SheetKey, State }

// A refusal could give a secret away too, so those are compared as well.
type Reply<T, E> = answered(T) | refused(E)

fn reply<T, E>(call: fn() -> T fails E) -> Reply<T, E> {
  :answered(call() catch failure { return :refused(failure) })
}

// Saving any sheet at all makes no difference to what anyone is shown of a matter.
pub fn overview_hides_sheets(
  edit db: State,
  user: User,
  now: Now,
  id: Text,
  key: SheetKey,
  other: Private<Envelope>,
) -> ProofOnly<Bool> fails nothing {
  claim result

  before = reply(() => overview.get(user, db, now, id))
  db.sheets.put(key, other)
  after = reply(() => overview.get(user, db, now, id))
  proof_only(identical(before, after))
}

// Nor does it to their lists of matters and invitations.
pub fn lists_hide_sheets(
  edit db: State,
  user: User,
  now: Now,
  key: SheetKey,
  other: Private<Envelope>,
) -> ProofOnly<Bool> fails nothing {
  claim result

  before = (reply(() => docket.list(user, db, now)), reply(() => invitations.list(user, db)))
  db.sheets.put(key, other)
  after = (reply(() => docket.list(user, db, now)), reply(() => invitations.list(user, db)))
  proof_only(identical(before, after))
}

// The sheet that someone is given to work on doesn't depend on anyone else's.
pub fn worksheet_hides_other_sheets(
  edit db: State,
  user: User,
  id: Text,
  number: Int,
  key: SheetKey,
  other: Private<Envelope>,
) -> ProofOnly<Bool> fails nothing {
  claim result

  if key.2 == user.id { return proof_only(true) }
  before = reply(() => sheets.mine(user, db, id, number))
  db.sheets.put(key, other)
  after = reply(() => sheets.mine(user, db, id, number))
  proof_only(identical(before, after))
}

// A near miss and a hopeless round leave the same record. Whatever either side has sealed, two
// rounds that have the same result differ only in their sheets.
pub fn sealing_records_only_the_result(
  edit db: State,
  edit tx: Tx,
  user: User,
  now: Now,
  id: Text,
  number: Int,
  mine: (Edit<Sheet>, Edit<Sheet>),
  key: SheetKey,
  other: Private<Envelope>,
) -> ProofOnly<Bool> fails nothing {
  claim result

  var twin = copy db

  // allow(lost-edit): The twin is only there to be compared.
  twin.sheets.put(key, other)
  _ = sheets.seal(user, edit db, edit tx, now, id, number, mine.0) catch _ {
    return proof_only(true)
  }

  _ = sheets.seal(user, edit twin, edit tx, now, id, number, mine.1) catch _ {
    return proof_only(true)
  }

  if db.rounds.get((id, number))?.outcome != twin.rounds.get((id, number))?.outcome {
    return proof_only(true)
  }

  proof_only(
    db.rounds.contents() == twin.rounds.contents()
      and identical(db.matters, twin.matters)
      and identical(db.profiles, twin.profiles),
  )
}
