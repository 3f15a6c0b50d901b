// These tests break each rule in `State.rules` on purpose. The mutations never do, so nothing else
// would notice if a rule were weakened or removed.
import ../share/clauses { Clauses }
import ../share/sides { Both }
import ./activity
import ./cast { anns_sheet, bos_sheet, capped, clause, conflict, days_30, sample_clauses }
import ./matter { Heading, Holder, Seat }

// Returns the rule that stops `user_id` from making this edit, or none if they may. As a mutation
// would, it records the activity if the matter or a round has changed.
fn rule_against_recorded(
  before: State,
  user_id: Str,
  role: Int = 0,
  make_edit: fn(edit State),
) -> Text? {
  rule_against_unrecorded(before, user_id, role: role, db => {
    make_edit(edit db)
    if rules.is_changed(before, db, "m") { db.activity.put("m", Moment.epoch()) }
  })
}

// The same, for an edit that sees to the activity itself, or forgets to. It's made at the epoch.
fn rule_against_unrecorded(
  before: State,
  user_id: Str,
  role: Int = 0,
  make_edit: fn(edit State),
) -> Text? {
  var after = copy before, tx = saved_state.fake_tx(user_id, Moment.epoch(), role)
  make_edit(edit after)
  saved_state.run_rules(before, after, edit tx)
  tx.broken_rule.map(rule => Text("{rule.text()}"))
}

// Ann acts for the first side.
fn sample_matter(second: Holder = :lawyer("bo"), mediator_id: Str = "mia") -> Matter {
  seats = Both {
    first: Seat { party: "Acme", email: "ann@example.com", holder: :lawyer("ann") },
    second: Seat { party: "Bolt", email: "bo@example.com", holder: second },
  }

  Matter {
    heading: Heading { title: "Supply deal" },
    mediator_id,
    seats,
    opened_at: Moment.epoch(),
  }
}

fn state_with(saved: Matter) -> State {
  var db = State {}
  db.matters.insert("m", saved)
  for name in ["mia", "ann", "bo", "cy"] {
    db.profiles.put(name, Profile { name, email: "{name}@example.com" })
  }

  db
}

// Returns the rule that stops `user` from saving Ann's profile with this address, or none if they
// may.
fn rule_against_profile(user: Str, role: Role, email: Str = "ann@example.com") -> Text? {
  var joining = saved_state.fake_tx("", Moment.epoch())
  ann = members.add_account(edit joining, "Ann@example.com", members.no_password(), database)
  var tx =
    saved_state.fake_tx(if user == "ann" { ann.id } else { user }, Moment.epoch(), role.rank())
  tx.members = joining.members

  before = State {}
  var after = copy before
  after.profiles.put(ann.id, Profile { name: "Ann", email })
  saved_state.run_rules(before, after, edit tx)
  tx.broken_rule.map(rule => Text("{rule.text()}"))
}

test "only staff can set someone else's name or address" {
  expect rule_against_profile("ann", :member) is none
  expect rule_against_profile("bo", :member) == "only staff can set someone else's name or address"
  expect rule_against_profile("bo", :staff) is none
}

test "a profile has the address that its account signs in with" {
  expect rule_against_profile(each("ann", "bo"), :admin, email: "cy@example.com")
    == "a profile has the address that its account signs in with"
}

test "nobody makes someone else the mediator" {
  rule = "a matter's mediator is whoever opened it"
  handed_over = sample_matter(mediator_id: "cy")
  expect rule_against_recorded(
    state_with(sample_matter()),
    each("mia", "cy"),
    db => db.matters.put("m", handed_over),
  ) == rule
}

test "a lawyer takes their own seat, and is never replaced" {
  rule = "a lawyer takes their own seat, and is never replaced"
  (waiting, full) = (state_with(sample_matter(second: :invited)), state_with(sample_matter()))
  expect rule_against_recorded(waiting, "bo", db => db.matters.put("m", sample_matter())) is none
  expect rule_against_recorded(waiting, "mia", db => db.matters.put("m", sample_matter())) == rule
  expect rule_against_recorded(
    full,
    "cy",
    db => db.matters.put("m", sample_matter(second: :lawyer("cy"))),
  ) == rule
  expect rule_against_recorded(
    full,
    "mia",
    db => db.matters.put("m", sample_matter(second: :invited)),
  ) == rule
}

// ## Rounds

fn blank_round() -> Round {
  Round { clauses: sample_clauses(), note: "", opened_at: Moment.epoch() }
}

fn state_in(first_round: Round) -> State {
  var db = state_with(sample_matter())
  db.rounds.insert(("m", 1), first_round)
  db
}

// Both lawyers have saved their sheets, which would lead to the package [1, 0].
fn scored_state(first_round: Round) -> State {
  var db = state_in(first_round)
  db.sheets.put(("m", 1, "ann"), Private("ann", Envelope { sheet: anns_sheet() }))
  db.sheets.put(("m", 1, "bo"), Private("bo", Envelope { sheet: bos_sheet() }))
  db
}

fn sealed_by(sides: [Side], outcome: round.Outcome? = none) -> Round {
  var sealed = Round { ..blank_round(), outcome }
  for side in sides { sealed.sides.of(side).sealed_at = Moment.epoch() }
  sealed
}

// Returns the rule that stops `user_id` from editing this round, or "" if they may.
fn rule_against_round(saved: Round, user_id: Str, make_edit: fn(edit Round)) -> Text {
  var edited = copy saved
  make_edit(edit edited)
  rule_against_recorded(scored_state(saved), user_id, db => db.rounds.put(("m", 1), edited)) else ""
}

test "the mediator opens a blank round, once both lawyers are seated and the last one has failed" {
  ready = state_with(sample_matter())
  expect rule_against_recorded(ready, "mia", db => db.rounds.put(("m", 1), blank_round())) is none

  attempts = [
    (copy ready, "ann", 1),
    (state_with(sample_matter(second: :invited)), "mia", 1),
    (state_with(Matter { ..sample_matter(), is_closed: true }), "mia", 1),
    (state_in(blank_round()), "mia", 2),
  ]
  for (before, user_id, number) in attempts {
    rule = rule_against_recorded(before, user_id, db => db.rounds.put(("m", number), blank_round()))
      else ""
    expect rule.starts_with("the mediator opens a blank round")
  }
}

test "a round's clauses, conflicts, note and result never change" {
  rule = "a round's clauses, conflicts, note and result never change"
  other: Clauses = [clause(1, "Term", ["a", "b"])]
  expect rule_against_round(blank_round(), "mia", it => { it.clauses = other }).starts_with(rule)
  expect rule_against_round(blank_round(), "mia", it => {
    it.conflicts = [conflict(days_30, capped)]
  }).starts_with(rule)

  expect rule_against_round(proposed(), "mia", it => { it.note = "Net of tax." }).starts_with(rule)
  expect rule_against_round(proposed(), "mia", it => { it.opened_at += 1h }).starts_with(rule)
  ended = Round { ..blank_round(), outcome: each(some(:no_deal), some(:proposal([0, 0]))) }
  expect rule_against_round(ended, "mia", it => { it.outcome = :proposal([1, 1]) })
    .starts_with(rule)
}

test "only the mediator moves a deadline or calls a round off" {
  rule = "only the mediator moves a deadline or calls a round off"
  expect rule_against_round(blank_round(), "mia", it => { it.is_called_off = true }) == ""
  expect rule_against_round(blank_round(), "ann", it => { it.is_called_off = true }) == rule
  expect rule_against_round(blank_round(), "ann", it => { it.deadline = Moment.epoch() }) == rule
}

// ## Sheets and results

// Returns whether `user_id` may save a sheet in Ann's place.
fn may_write(current: Round, user_id: Str, owner: Str) -> Bool {
  rule_against_recorded(
    state_in(current),
    user_id,
    db => db.sheets.put(("m", 1, "ann"), Private(owner, Envelope { sheet: anns_sheet() })),
  ) is none
}

test "only its lawyer changes a sheet, and only while it isn't sealed" {
  var current = Round { ..blank_round(), is_called_off: each(false, true) }
  expect may_write(current, "ann", "ann")
  expect not may_write(current, "ann", "bo")
  expect not may_write(current, each("bo", "mia"), each("ann", "bo", "mia"))
  current.sides.first.sealed_at = Moment.epoch()
  expect not may_write(current, "ann", "ann")
}

test "only a side's lawyer seals or answers for it" {
  rule = "only a side's lawyer seals or answers for it"
  expect rule_against_round(blank_round(), "ann", it => {
    it.sides.first.sealed_at = Moment.epoch()
  }) == ""

  expect rule_against_round(blank_round(), each("bo", "mia"), it => {
    it.sides.first.sealed_at = Moment.epoch()
  }) == rule

  yes = round.Answer { accepts: true, at: Moment.epoch() }
  expect rule_against_round(blank_round(), "ann", it => { it.sides.second.answer = yes }) == rule
}

// These edits are made at the epoch, whatever time their seals say.
test "no seal goes on once the deadline has passed" {
  (side, lawyer) = each((Side.first, "ann"), (Side.second, "bo"))
  ms_left = each(-1, 0, 1)
  open = Round { ..blank_round(), deadline: Moment.epoch() + Duration.from_ms(ms_left) }
  var sealed = copy open
  sealed.sides.of(side).sealed_at = Moment.epoch() - 1h
  expect rule_against_round(open, lawyer, it => { it = copy sealed })
    == if ms_left > 0 { "" } else { "no seal goes on once the deadline has passed" }
  expect rule_against_round(sealed, lawyer, it => { it = copy open }) == ""
  expect rule_against_round(sealed, "mia", it => { it.deadline = none }) == ""
}

test "a round's result comes from its two sealed sheets" {
  rule = "a round's result comes from its two sealed sheets"
  expect rule_against_round(blank_round(), "mia", it => { it.outcome = :no_deal }) == rule

  var current = sealed_by(Side.all)
  before = scored_state(current)
  current.outcome = :proposal([1, 0])
  expect rule_against_recorded(before, "bo", db => db.rounds.put(("m", 1), current)) is none
  current.outcome = each(some(:no_deal), some(:proposal([2, 0])))
  expect rule_against_recorded(before, "bo", db => db.rounds.put(("m", 1), current)) == rule
}

test "a side that has sealed has a sheet" {
  (side, lawyer) = each((Side.first, "ann"), (Side.second, "bo"))
  var before = scored_state(blank_round())
  before.sheets.remove(("m", 1, lawyer))
  expect rule_against_recorded(before, lawyer, db => db.rounds.put(("m", 1), sealed_by([side])))
    == "a side that has sealed has a sheet"
}

test "the second seal isn't saved without a result" {
  expect rule_against_round(sealed_by([:first]), "bo", it => { it = sealed_by(Side.all) })
    == "a round has a result exactly when both sides have sealed"
}

test "the audit at a start passes a round only if it agrees with its sheets" {
  sound = [blank_round(), sealed_by([:second]), sealed_by(Side.all, :proposal([1, 0]))]
  for saved in sound { expect records.all_pass_audit(scored_state(saved)) }

  unsound = [
    sealed_by(Side.all),
    sealed_by(Side.all, :no_deal),
    sealed_by(Side.all, :proposal([2, 0])),
    sealed_by([:first], :proposal([1, 0])),
  ]
  for saved in unsound { expect not records.all_pass_audit(scored_state(saved)) }
  expect not records.all_pass_audit(state_in(sealed_by([:first])))
}

// ## Proposals

fn proposed() -> Round { sealed_by(Side.all, :proposal([1, 0])) }

fn answer(accepts: Bool) -> round.Answer { round.Answer { accepts, at: Moment.epoch() } }

test "a seal stays on once there's a result" {
  (side, lawyer) = each((Side.first, "ann"), (Side.second, "bo"))
  expect rule_against_round(sealed_by([side]), lawyer, it => { it.sides.of(side).sealed_at = none })
    == ""
  expect rule_against_round(proposed(), lawyer, it => { it.sides.of(side).sealed_at = none })
    == "a seal stays on once there's a result"
}

test "an answer follows a proposal, and never changes" {
  rule = "an answer follows a proposal, and never changes"
  (side, lawyer) = each((Side.first, "ann"), (Side.second, "bo"))
  expect rule_against_round(blank_round(), lawyer, it => {
    it.sides.of(side).answer = answer(true)
  }) == rule

  var accepted = proposed()
  accepted.sides.of(side).answer = answer(true)
  expect rule_against_round(proposed(), lawyer, it => { it = copy accepted }) == ""

  // Nobody has seen the proposal in the change that makes it.
  expect rule_against_round(sealed_by([side.other()]), lawyer, it => { it = copy accepted }) == rule
  expect rule_against_round(accepted, lawyer, it => { it.sides.of(side).answer = answer(false) })
    == rule
  expect rule_against_round(accepted, lawyer, it => { it.sides.of(side).answer = none }) == rule
}

// Ann has accepted, and Bo has given this answer.
fn answered(accepts: Bool) -> Round {
  var ended = proposed()
  ended.sides.first.answer = answer(true)
  ended.sides.second.answer = answer(accepts)
  ended
}

fn failed_rounds() -> List<Round> {
  [sealed_by(Side.all, :no_deal), answered(false), Round { ..proposed(), is_called_off: true }]
}

test "a round that has ended stays as it is, and only a failed one is followed by another" {
  for ended in failed_rounds() + [answered(true)] {
    expect rule_against_round(ended, "mia", it => { it.is_called_off = not it.is_called_off })
      .ends_with("nothing does once it has ended")
    rule = rule_against_recorded(
      scored_state(ended),
      "mia",
      db => db.rounds.put(("m", 2), blank_round()),
    )
    expect (rule is none) == (ended != answered(true))
  }
}

test "a matter gets no more rounds than its limit" {
  for number in [20, 21] {
    var before = state_with(sample_matter())
    before.rounds.put(("m", number - 1), Round { ..blank_round(), is_called_off: true })
    rule = rule_against_recorded(before, "mia", db => db.rounds.put(("m", number), blank_round()))
      else ""
    expect rule == if number == 20 { "" } else { "a matter gets no more rounds than its limit" }
  }
}

// ## Editing and closing a matter

// Returns the rule that stops `user_id` from editing the matter, or "" if they may.
fn rule_against_matter(before: State, user_id: Str, make_edit: fn(edit Matter)) -> Text {
  var edited = before.matters.get("m") else panic("each sample state has this matter")
  make_edit(edit edited)
  rule_against_recorded(before, user_id, db => db.matters.put("m", edited)) else ""
}

type MatterPart = title | background | clauses | conflicts | address | party | closed

const matter_parts: List<MatterPart> = MatterPart.all

fn alter(edit edited: Matter, what: MatterPart) {
  match what {
    :title => edited.heading.title = "Lease"
    :background => edited.heading.background = "It began in May."
    :clauses => edited.agenda = sample_clauses()
    :conflicts => edited.conflicts = [conflict(days_30, capped)]
    :address => edited.seats.second.email = "cy@example.com"
    :party => edited.seats.second.party = "Crook"
    :closed => edited.is_closed = not edited.is_closed
  }
}

test "only the mediator changes a matter" {
  (waiting, what) = (state_with(sample_matter(second: :invited)), each(matter_parts))
  expect rule_against_matter(waiting, "mia", it => alter(edit it, what)) == ""
  expect rule_against_matter(waiting, each("ann", "bo", ""), it => alter(edit it, what))
    .starts_with("only the mediator changes a matter")
}

test "a matter's heading is fixed from its first round" {
  (between, what) = (scored_state(answered(false)), each(MatterPart.title, MatterPart.background))
  expect rule_against_matter(between, "mia", it => alter(edit it, what))
    == "a matter's heading is fixed from its first round"
  expect rule_against_matter(between, "mia", it => alter(edit it, :clauses)) == ""
}

test "a matter closes only with no round under way or agreed" {
  for latest in failed_rounds() {
    expect rule_against_matter(scored_state(latest), "mia", it => alter(edit it, :closed)) == ""
  }

  for latest in [blank_round(), proposed(), answered(true)] {
    expect rule_against_matter(scored_state(latest), "mia", it => alter(edit it, :closed))
      .starts_with("a matter closes only")
  }
}

test "a closed matter never changes" {
  closed = state_with(Matter { ..sample_matter(second: :invited), is_closed: true })
  what = each(matter_parts)
  expect rule_against_matter(closed, "mia", it => alter(edit it, what))
    .ends_with("and then never changes")
}

test "only the invited address takes or declines a seat" {
  rule = "only the invited address takes or declines a seat"
  (side, invitee) = each((Side.first, "ann"), (Side.second, "bo"))
  waiting = state_with_seat(side, :invited)
  for user_id in [invitee, "cy"] {
    holders: List<Holder> = [:lawyer(user_id), :declined]
    for holder in holders {
      expect rule_against_matter(waiting, user_id, it => { it.seats.of(side).holder = holder })
        == if user_id == invitee { "" } else { rule }
    }
  }

  declined = state_with_seat(side, :declined)
  expect rule_against_matter(declined, "mia", it => { it.seats.of(side).holder = :invited }) == ""
  regrets: List<Holder> = [:lawyer(invitee), :invited]
  for holder in regrets {
    expect rule_against_matter(declined, invitee, it => { it.seats.of(side).holder = holder })
      == rule
  }
}

fn state_with_seat(side: Side, holder: Holder) -> State {
  var saved = sample_matter()
  saved.seats.of(side).holder = holder
  state_with(saved)
}

test "nobody else changes a disabled mediator's matter" {
  is_disabled = each(false, true)
  var earlier = saved_state.fake_tx("", Moment.epoch())
  var tx = saved_state.fake_tx("bo", Moment.epoch())
  mia = members.add_account(edit earlier, "mia@example.com", members.no_password(), database)
  if is_disabled {
    members.disable(edit earlier, mia.id, members.allowed_by_app(), database)
  }

  tx.members = earlier.members

  before = state_with(sample_matter(:invited, mia.id))
  var after = copy before
  activity.record(edit after, "m", tx.now)
  after.matters.put("m", sample_matter(each(Holder.lawyer("bo"), Holder.declined), mia.id))
  saved_state.run_rules(before, after, edit tx)
  expect (tx.broken_rule is not none) == is_disabled
}

// ## Last activity

test "a change to a matter or its rounds counts as activity" {
  rule = "a change to a matter or its rounds counts as activity"
  var before = state_in(Round { ..blank_round(), is_called_off: true })
  if each(false, true) { before.activity.put("m", Moment.epoch() - 1h) }
  closed = Matter { ..sample_matter(), is_closed: true }
  expect rule_against_unrecorded(before, "mia", db => db.matters.put("m", closed)) == rule
  expect rule_against_unrecorded(before, "mia", db => db.rounds.put(("m", 2), blank_round()))
    == rule
}

test "a matter's time only moves to that of the change, and never backward" {
  rule = "a matter's time only moves to that of the change, and never backward"
  (was, now, is_allowed) = each((-2h, 0h, true), (-2h, 1h, false), (2h, 2h, true), (2h, 0h, false))
  var before = state_with(Matter { ..sample_matter(), opened_at: Moment.epoch() + was })
  if each(false, true) { before.activity.put("m", Moment.epoch() + was) }
  broken = rule_against_unrecorded(before, "mia", db => {
    db.rounds.put(("m", 1), blank_round())
    db.activity.put("m", Moment.epoch() + now)
  })

  expect broken == if is_allowed { none } else { some(rule) }
}

test "only a change to a matter or its rounds moves its time" {
  rule = "only a change to a matter or its rounds moves its time"
  var before = state_in(blank_round())
  before.matters.insert("other", sample_matter())
  expect rule_against_recorded(before, "ann", db => {
    db.sheets.put(("m", 1, "ann"), Private("ann", Envelope { sheet: anns_sheet() }))
    db.activity.put("m", Moment.epoch())
  }) == rule

  expect rule_against_recorded(before, "mia", db => {
    db.rounds.put(("m", 1), Round { ..blank_round(), is_called_off: true })
    db.activity.put("other", Moment.epoch())
  }) == rule

  expect rule_against_recorded(before, "mia", db => {
    db.matters.put("m", Matter { ..sample_matter(), agenda: sample_clauses() })
    db.activity.put("m", Moment.epoch())
  }) == rule
}
