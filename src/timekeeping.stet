// Proofs about the time that a list gives for a matter, which `docket.list` claims is the one from
// `activity.known_time`. Nothing calls these functions. A call that's refused saves nothing.
import calls { Edit }
import server/backend { Now, Tx, User }
import ../share/conflicts { Agenda }
import ./activity { agenda_time, sheet_time, known_time, table_time }
import ./agenda
import ./matter { Heading }
import ./matters { Invitee }
import ./requests { Mutation }
import ./state { State }

// Whoever changes anything is then shown that time, or a later one.
pub fn own_work_is_shown(edit db: State, edit tx: Tx, user: User, call: Mutation) -> ProofOnly<Bool>
    fails nothing {
  claim result

  (before, id, now) = (copy db, call.matter_id(), tx.now)
  _ = call.run(user, edit db, edit tx, now) catch _ { return proof_only(true) }
  if call is :save_sheet(_, number, _) | :keep(_, number, _) {
    prove table_time(db, id) is not none
    spec is_timed = sheet_time(db, user.id, id, number) is some(own) and own >= now
    prove call is not :save_sheet(..) or is_timed
    prove call is not :keep(..) or is_timed
    return proof_only(known_time(db, user.id, id) is some(time) and time >= now)
  }

  if call is :save_agenda(..) {
    prove saves_the_same(before, db) or (agenda_time(db, user.id, id) is some(own) and own >= now)
    return proof_only(
      saves_the_same(before, db) or (known_time(db, user.id, id) is some(time) and time >= now)
    )
  }

  // A step for each of the other mutations keeps the search short.
  spec is_recorded =
    saves_the_same(before, db) or (db.activity.row(id) is some(last) and last >= now)
  prove call is not :describe(..) or is_recorded
  prove call is not :close(..) or is_recorded
  prove call is not :answer_invitation(..) or is_recorded
  prove call is not :invite_again(..) or is_recorded
  prove call is not :open_round(..) or is_recorded
  prove call is not :set_deadline(..) or is_recorded
  prove call is not :call_off(..) or is_recorded
  prove call is not :seal(..) or is_recorded
  prove call is not :unseal(..) or is_recorded
  prove call is not :answer_proposal(..) or is_recorded
  prove is_recorded
  proof_only(
    saves_the_same(before, db) or (known_time(db, user.id, id) is some(time) and time >= now)
  )
}

// Whatever the clock says, nobody's time goes back.
pub fn time_never_goes_back(
  edit db: State,
  edit tx: Tx,
  user: User,
  call: Mutation,
  viewer_id: Text,
) -> ProofOnly<Bool> fails nothing {
  claim result

  (before, id, now) = (copy db, call.matter_id(), tx.now)
  _ = call.run(user, edit db, edit tx, now) catch _ { return proof_only(true) }

  // A seal saves its sheet before it records the activity.
  proof same_records_give_the_same_time(before, State { ..before, sheets: db.sheets }, id)
  prove has_same_records(before, db, id)
    or (db.activity.row(id) is some(last) and last == max(table_time(before, id) else now, now))
  prove every number: Int {
    before.rounds.row((id, number)) is none or db.rounds.row((id, number)) is not none
  }

  prove every number: Int {
    if sheet_time(before, viewer_id, id, number) is some(was) {
      sheet_time(db, viewer_id, id, number) is some(own) and own >= was
    }
  }

  prove if agenda_time(before, viewer_id, id) is some(was) {
    agenda_time(db, viewer_id, id) is some(own) and own >= was
  }

  proof same_records_give_the_same_time(before, db, id)
  proof time_follows_its_parts(before, db, viewer_id, id)
  proof_only(is_no_later(known_time(before, viewer_id, id), known_time(db, viewer_id, id)))
}

pub fn other_matters_keep_their_times(
  edit db: State,
  edit tx: Tx,
  user: User,
  call: Mutation,
  viewer_id: Text,
  id: Text,
) -> ProofOnly<Bool> fails nothing {
  claim result

  if id == call.matter_id() { return proof_only(true) }
  (before, now) = (copy db, tx.now)
  _ = call.run(user, edit db, edit tx, now) catch _ { return proof_only(true) }
  prove has_same_records(before, db, id)
  prove agenda_time(before, viewer_id, id) == agenda_time(db, viewer_id, id)
  prove every number: Int {
    sheet_time(before, viewer_id, id, number) == sheet_time(db, viewer_id, id, number)
  }

  proof same_records_give_the_same_time(before, db, id)
  proof time_follows_its_parts(before, db, viewer_id, id)
  proof time_follows_its_parts(db, before, viewer_id, id)
  proof_only(known_time(db, viewer_id, id) == known_time(before, viewer_id, id))
}

pub fn agenda_moves_nobody_elses_time(
  edit db: State,
  user: User,
  now: Now,
  id: Text,
  change: Edit<Agenda>,
  viewer_id: Text,
) -> ProofOnly<Bool> fails nothing {
  claim result

  if viewer_id == user.id { return proof_only(true) }
  before = copy db
  _ = agenda.save(user, edit db, now, id, change) catch _ { return proof_only(true) }
  proof same_records_give_the_same_time(before, db, id)
  proof time_follows_its_parts(before, db, viewer_id, id)
  proof time_follows_its_parts(db, before, viewer_id, id)
  proof_only(known_time(db, viewer_id, id) == known_time(before, viewer_id, id))
}

pub fn opening_sets_only_its_own_time(
  edit db: State,
  edit tx: Tx,
  user: User,
  heading: Heading,
  first: Invitee,
  second: Invitee,
  viewer_id: Text,
  id: Text,
) -> ProofOnly<Bool> fails nothing {
  claim result

  now = tx.now
  spec before = known_time(db, viewer_id, id)
  opened = matters.open(user, edit db, edit tx, heading, first, second) catch _ {
    return proof_only(true)
  }

  spec after = known_time(db, viewer_id, id)
  proof_only(if id == opened { after is some(time) and time >= now } else { after == before })
}

spec fn saves_the_same(before: State, after: State) -> Bool {
  before.matters.contents() == after.matters.contents()
    and before.rounds.contents() == after.rounds.contents()
    and before.sheets.contents() == after.sheets.contents()
}

// Having no time comes before any time.
spec fn is_no_later(one: Moment?, another: Moment?) -> Bool {
  first = one else return true
  another is some(second) and first <= second
}

spec fn has_same_records(before: State, after: State, id: Str) -> Bool {
  before.activity.row(id) == after.activity.row(id)
    and before.matters.row(id)?.opened_at == after.matters.row(id)?.opened_at
    and every number: Int {
      identical(before.rounds.row((id, number)), after.rounds.row((id, number)))
    }
}

proof fn same_records_give_the_same_time(before: State, after: State, id: Str) {
  claim if has_same_records(before, after, id) { table_time(before, id) == table_time(after, id) }
}

proof fn time_follows_its_parts(before: State, after: State, viewer_id: Str, id: Str) {
  require is_no_later(table_time(before, id), table_time(after, id))
  require is_no_later(agenda_time(before, viewer_id, id), agenda_time(after, viewer_id, id))
  require every number: Int {
    is_no_later(sheet_time(before, viewer_id, id, number), sheet_time(after, viewer_id, id, number))
  }

  claim is_no_later(known_time(before, viewer_id, id), known_time(after, viewer_id, id))
}
