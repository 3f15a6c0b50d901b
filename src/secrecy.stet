// Proofs that a lawyer's points stay secret. Nothing calls these functions. Each makes the same
// call in two worlds that differ in a sheet, and `stet prove` shows that the worlds look alike.
import calls { Edit }
import server/backend { Now, Tx, User }
import server/members { Members }
import server/private_rows { Private }
import ../share/scoring { Sheet }
import ./docket
import ./envelopes
import ./invitations
import ./matter { Heading }
import ./matters { Invitee }
import ./overview
import ./requests { Mutation, reply }
import ./round { RoundKey }
import ./sheets
import ./state { Envelope, SheetKey, State }

// ## Queries

// Saving any sheet at all makes no difference to what anyone is shown of a matter.
pub fn overview_hides_sheets(
  edit db: State,
  user: User,
  now: Now,
  id: Text,
  key: SheetKey,
  other: Private<Envelope>,
) -> ProofOnly<Bool> fails nothing {
  claim result

  before = reply(() => overview.get(user, db, now, id))
  db.sheets.put(key, other)
  after = reply(() => overview.get(user, db, now, id))
  proof_only(identical(before, after))
}

// Nor does it to their lists of matters and invitations, except that the first follows the times at
// which they saved their own.
pub fn lists_hide_sheets(
  edit db: State,
  accounts: Members,
  user: User,
  now: Now,
  key: SheetKey,
  other: Private<Envelope>,
) -> ProofOnly<Bool> fails nothing {
  claim result

  before = (reply(() => docket.list(user, db, now)), invitations.waiting_for(user, db, accounts))
  saved_at = envelopes.own(db, user, key.0, key.1)?.saved_at
  db.sheets.put(key, other)
  after = (reply(() => docket.list(user, db, now)), invitations.waiting_for(user, db, accounts))
  is_own_work = key.2 == user.id and envelopes.own(db, user, key.0, key.1)?.saved_at != saved_at
  proof_only((is_own_work or identical(before.0, after.0)) and identical(before.1, after.1))
}

// After any save, an open page's queries are run again, and it's sent the replies that differ. So
// one that followed the clock would tell when someone had saved.
pub fn overview_hides_the_time(
  db: State,
  user: User,
  now: Now,
  later: Now,
  id: Text,
) -> ProofOnly<Bool> fails nothing {
  claim result

  before = reply(() => overview.get(user, db, now, id))
  after = reply(() => overview.get(user, db, later, id))
  proof_only(has_deadline_between(db, now, later) or identical(before, after))
}

pub fn docket_hides_the_time(db: State, user: User, now: Now, later: Now) -> ProofOnly<Bool>
    fails nothing {
  claim result

  before = reply(() => docket.list(user, db, now))
  after = reply(() => docket.list(user, db, later))
  proof_only(has_deadline_between(db, now, later) or identical(before, after))
}

spec fn has_deadline_between(db: State, now: Moment, later: Moment) -> Bool {
  any key: RoundKey {
    db.rounds.row(key)?.deadline is some(deadline) and (now < deadline) != (later < deadline)
  }
}

// The sheet that someone is given to work on doesn't depend on anyone else's.
pub fn worksheet_hides_other_sheets(
  edit db: State,
  user: User,
  id: Text,
  number: Int,
  key: SheetKey,
  other: Private<Envelope>,
) -> ProofOnly<Bool> fails nothing {
  claim result

  if key.2 == user.id { return proof_only(true) }
  before = reply(() => sheets.mine(user, db, id, number))
  db.sheets.put(key, other)
  after = reply(() => sheets.mine(user, db, id, number))
  proof_only(identical(before, after))
}

// ## Mutations

// A mutation's reply or refusal doesn't depend on anyone else's sheet, and nor does what it saves.
// The four that are left out here have the proofs that follow.
pub fn mutations_hide_other_sheets(
  edit db: State,
  edit tx: Tx,
  user: User,
  now: Now,
  call: Mutation,
  key: SheetKey,
  other: Private<Envelope>,
) -> ProofOnly<Bool> fails nothing {
  claim result

  if key.2 == user.id or call is :save_sheet(..) | :keep(..) | :seal(..) { return proof_only(true) }
  var twin = with_sheet(db, key, other), twin_tx = copy tx
  if call is :open_round(id, ..) {
    prove db.round_count(id) == twin.round_count(id)
    prove identical(db.latest_round(id), twin.latest_round(id))
    prove identical(db.matters.get(id), twin.matters.get(id))
  }

  here = reply(() => call.run(user, edit db, edit tx, now))

  // allow(lost-edit): The twin is only there to be compared.
  there = reply(() => call.run(user, edit twin, edit twin_tx, now))

  // The search reaches its limit on all ten at once, so each mutation has steps of its own.
  prove call is not :describe(..) or identical(here, there)
  prove call is not :describe(..) or differ_only_at(db, twin, key)
  prove call is not :close(..) or identical(here, there)
  prove call is not :close(..) or differ_only_at(db, twin, key)
  prove call is not :answer_invitation(..) or (here is :answered(_)) == (there is :answered(_))
  prove call is not :answer_invitation(..) or here is :answered(_) or identical(here, there)
  prove call is not :answer_invitation(..) or identical(here, there)
  prove call is not :answer_invitation(..) or differ_only_at(db, twin, key)
  prove call is not :invite_again(..) or (here is :answered(_)) == (there is :answered(_))
  prove call is not :invite_again(..) or here is :answered(_) or identical(here, there)
  prove call is not :invite_again(..) or identical(here, there)
  prove call is not :invite_again(..) or differ_only_at(db, twin, key)
  prove call is not :save_agenda(..) or identical(here, there)
  prove call is not :save_agenda(..) or differ_only_at(db, twin, key)
  prove call is not :open_round(..) or identical(here, there)
  prove call is not :open_round(..) or differ_only_at(db, twin, key)
  prove call is not :set_deadline(..) or identical(here, there)
  prove call is not :set_deadline(..) or differ_only_at(db, twin, key)
  prove call is not :call_off(..) or identical(here, there)
  prove call is not :call_off(..) or differ_only_at(db, twin, key)
  prove call is not :unseal(..) or identical(here, there)
  prove call is not :unseal(..) or differ_only_at(db, twin, key)
  prove call is not :answer_proposal(..) or identical(here, there)
  prove call is not :answer_proposal(..) or differ_only_at(db, twin, key)
  proof_only(identical(here, there) and differ_only_at(db, twin, key))
}

pub fn opening_hides_other_sheets(
  edit db: State,
  edit tx: Tx,
  user: User,
  heading: Heading,
  first: Invitee,
  second: Invitee,
  key: SheetKey,
  other: Private<Envelope>,
) -> ProofOnly<Bool> fails nothing {
  claim result

  if key.2 == user.id { return proof_only(true) }
  var twin = with_sheet(db, key, other), twin_tx = copy tx
  here = reply(() => matters.open(user, edit db, edit tx, heading, first, second))

  // allow(lost-edit): The twin is only there to be compared.
  there = reply(() => matters.open(user, edit twin, edit twin_tx, heading, first, second))
  prove (here is :answered(_)) == (there is :answered(_))
  prove identical(here, there)
  proof_only(identical(here, there) and differ_only_at(db, twin, key))
}

pub fn saving_hides_other_sheets(
  edit db: State,
  user: User,
  now: Now,
  id: Text,
  number: Int,
  change: Edit<Sheet>,
  key: SheetKey,
  other: Private<Envelope>,
) -> ProofOnly<Bool> fails nothing {
  claim result

  if key.2 == user.id { return proof_only(true) }
  var twin = with_sheet(db, key, other)
  shown_here = reply(() => sheets.mine(user, db, id, number))
  shown_there = reply(() => sheets.mine(user, twin, id, number))
  prove identical(shown_here, shown_there)
  prove identical(envelopes.own(db, user, id, number), envelopes.own(twin, user, id, number))
  here = reply(() => sheets.save(user, edit db, now, id, number, change))

  // allow(lost-edit): The twin is only there to be compared.
  there = reply(() => sheets.save(user, edit twin, now, id, number, change))
  proof_only(identical(here, there) and differ_only_at(db, twin, key))
}

pub fn keeping_hides_other_sheets(
  edit db: State,
  user: User,
  now: Now,
  id: Text,
  number: Int,
  change: Edit<Sheet>,
  key: SheetKey,
  other: Private<Envelope>,
) -> ProofOnly<Bool> fails nothing {
  claim result

  if key.2 == user.id { return proof_only(true) }
  var twin = with_sheet(db, key, other)
  shown_here = reply(() => sheets.mine(user, db, id, number))
  shown_there = reply(() => sheets.mine(user, twin, id, number))
  prove identical(shown_here, shown_there)
  prove identical(envelopes.own(db, user, id, number), envelopes.own(twin, user, id, number))
  here = reply(() => sheets.keep(user, edit db, now, id, number, change))

  // allow(lost-edit): The twin is only there to be compared.
  there = reply(() => sheets.keep(user, edit twin, now, id, number, change))
  prove (here is :answered(_)) == (there is :answered(_))
  prove identical(here, there)
  proof_only(identical(here, there) and differ_only_at(db, twin, key))
}

// A seal does save something that depends on the other sheet. The next proof says how little.
pub fn sealing_hides_other_sheets(
  edit db: State,
  edit tx: Tx,
  user: User,
  now: Now,
  id: Text,
  number: Int,
  change: Edit<Sheet>,
  key: SheetKey,
  other: Private<Envelope>,
) -> ProofOnly<Bool> fails nothing {
  claim result

  if key.2 == user.id { return proof_only(true) }
  var twin = with_sheet(db, key, other), twin_tx = copy tx
  shown_here = reply(() => sheets.mine(user, db, id, number))
  shown_there = reply(() => sheets.mine(user, twin, id, number))
  prove identical(shown_here, shown_there)
  prove identical(envelopes.own(db, user, id, number), envelopes.own(twin, user, id, number))
  here = reply(() => sheets.seal(user, edit db, edit tx, now, id, number, change))

  // allow(lost-edit): The twin is only there to be compared.
  there = reply(() => sheets.seal(user, edit twin, edit twin_tx, now, id, number, change))
  proof_only(identical(here, there) and db.sheets.differs_only_at(twin.sheets, key))
}

// A near miss and a hopeless round leave the same record. Whatever either side has sealed, two
// rounds that have the same result differ only in their sheets.
pub fn sealing_records_only_the_result(
  edit db: State,
  edit tx: Tx,
  user: User,
  now: Now,
  id: Text,
  number: Int,
  mine: (Edit<Sheet>, Edit<Sheet>),
  key: SheetKey,
  other: Private<Envelope>,
) -> ProofOnly<Bool> fails nothing {
  claim result

  var twin = copy db

  // allow(lost-edit): The twin is only there to be compared.
  twin.sheets.put(key, other)
  _ = sheets.seal(user, edit db, edit tx, now, id, number, mine.0) catch _ {
    return proof_only(true)
  }

  _ = sheets.seal(user, edit twin, edit tx, now, id, number, mine.1) catch _ {
    return proof_only(true)
  }

  if db.rounds.get((id, number))?.outcome != twin.rounds.get((id, number))?.outcome {
    return proof_only(true)
  }

  proof_only(
    db.rounds.contents() == twin.rounds.contents()
      and db.activity.contents() == twin.activity.contents()
      and identical(db.matters, twin.matters)
      and identical(db.profiles, twin.profiles),
  )
}

fn with_sheet(db: State, key: SheetKey, other: Private<Envelope>) -> State {
  var twin = copy db
  twin.sheets.put(key, other)
  twin
}

spec fn differ_only_at(db: State, twin: State, key: SheetKey) -> Bool {
  // A new table won't compile until it's listed here.
  State { profiles, matters: all_matters, rounds, sheets: all_sheets, activity } = db
  profiles.contents() == twin.profiles.contents()
    and all_matters.contents() == twin.matters.contents()
    and rounds.contents() == twin.rounds.contents()
    and activity.contents() == twin.activity.contents()
    and all_sheets.differs_only_at(twin.sheets, key)
}
