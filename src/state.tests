// These tests break each rule in `State.rules` on purpose. The mutations never do, so nothing else
// would notice if a rule were weakened or removed.
import ../share/sides { Both }
import ./matter { Heading, Holder, Seat }

// Returns the rule that stops `user_id` from making this edit, or none if they may.
fn broken_rule(before: State, user_id: Str, role: Int = 0, make_edit: fn(edit State)) -> Text? {
  var after = copy before, tx = saved_state.fake_tx(user_id, Moment.epoch(), role)
  make_edit(edit after)
  saved_state.run_rules(before, after, edit tx)
  tx.broken_rule.map(rule => Text("{rule.text()}"))
}

// Ann acts for the first side.
fn sample_matter(second: Holder = :lawyer("bo"), mediator_id: Str = "mia") -> Matter {
  seats = Both {
    first: Seat { party: "Acme", email: "ann@example.com", holder: :lawyer("ann") },
    second: Seat { party: "Bolt", email: "bo@example.com", holder: second },
  }

  Matter {
    heading: Heading { title: "Supply deal" },
    mediator_id,
    seats,
    opened_at: Moment.epoch(),
  }
}

fn state_with(saved: Matter) -> State {
  var db = State {}
  db.matters.insert("m", saved)
  db
}

test "only staff can set someone else's name or address" {
  profile = Profile { name: "Ann", email: "ann@example.com" }
  expect broken_rule(State {}, "ann", db => db.profiles.put("ann", profile)) is none
  expect broken_rule(State {}, "bo", db => db.profiles.put("ann", profile)) is not none
  expect broken_rule(State {}, "bo", Role.staff.rank(), db => db.profiles.put("ann", profile))
    is none
}

test "nobody makes someone else the mediator" {
  rule = "a matter's mediator is whoever opened it"
  handed_over = sample_matter(mediator_id: "cy")
  expect broken_rule(
    state_with(sample_matter()),
    each("mia", "cy"),
    db => db.matters.put("m", handed_over),
  ) == rule
}

test "a lawyer takes their own seat, and is never replaced" {
  rule = "a lawyer takes their own seat, and is never replaced"
  (waiting, full) = (state_with(sample_matter(second: :invited)), state_with(sample_matter()))
  expect broken_rule(waiting, "bo", db => db.matters.put("m", sample_matter())) is none
  expect broken_rule(waiting, "mia", db => db.matters.put("m", sample_matter())) == rule
  expect broken_rule(full, "cy", db => db.matters.put("m", sample_matter(second: :lawyer("cy"))))
    == rule
  expect broken_rule(full, "mia", db => db.matters.put("m", sample_matter(second: :invited)))
    == rule
}
