import calls { Edit, Seen }
import tasks
import server/backend { fake_user }
import server/scenarios { TestClient, kill, move_clock, start }
import ../share/sides { Both }
import ./account { joined }
import ./cast {
  Cast, accept_invitation, anns_sheet, at, bos_sheet, in_round, invitee, opening, refusal,
  sample_clauses, seated, wait_until,
}
import ./docket
import ./invitations
import ./main { play }
import ./matter { Heading, Matter, Seat }
import ./matters
import ./overview
import ./round { Answer, Progress }
import ./rounds
import ./sheets

with scenarios

// The time that their list gives for a matter, to the minute.
fn shown_to(person: TestClient, id: Str) -> Moment? {
  person.send(Server.docket.list()).first_where(it => it.id == id)?.last_activity.round_down(1m)
}

// What Mia, Ann and Bo are shown.
fn shown(cast: Cast) -> List<Moment?> {
  [cast.mia, cast.ann, cast.bo].map(person => shown_to(person, cast.id))
}

fn all_at(moment: Moment) -> List<Moment?> { List.filled(3, some(moment)) }

test "opening a matter, accepting, saving clauses and opening a round are activity" {
  play(() => {
    (mia, ann, bo) = (joined("mia"), joined("ann"), joined("bo"))
    cast = Cast { mia, ann, bo, id: mia.send(opening()) }
    expect shown_to(mia, cast.id) == at(9)
    wait_until(at(10))
    accept_invitation(ann)
    expect shown(cast) == [some(at(10)), some(at(10)), none]
    wait_until(at(11))
    accept_invitation(bo)
    expect shown(cast) == all_at(at(11))
    wait_until(at(12))
    cast.set_agenda(sample_clauses())
    expect shown(cast) == [some(at(12)), some(at(11)), some(at(11))]
    wait_until(at(13))
    mia.send(cast.opening_round())
    expect shown(cast) == all_at(at(13))
  })
}

test "so are editing the heading, declining an invitation and sending another" {
  play(() => {
    (mia, bo) = (joined("mia"), joined("bo"))
    id = mia.send(opening())
    headings = [
      Heading { title: "Supply deal" },
      Heading { title: "Lease" },
      Heading { title: "Lease", background: "It began in May." },
    ]
    for i in 1..=2 {
      wait_until(at(9 + i))
      _ = mia.send(Server.matters.describe(id, Edit.of(headings[i - 1], headings[i])))
      expect shown_to(mia, id) == at(9 + i)
    }

    wait_until(at(12))
    bo.send(Server.invitations.answer(Seen.of(bo.send(Server.invitations.list())[0]), false))
    expect shown_to(mia, id) == at(12)
    wait_until(at(13))
    mia.send(Server.invitations.send_again(id, :second, invitee("Bolt", "cy")))
    expect shown_to(mia, id) == at(13)
  })
}

test "looking, a deadline passing, a refusal and a new password aren't activity" {
  play(() => {
    cast = seated()
    cast.set_agenda(sample_clauses())
    wait_until(at(13))
    cast.mia.send(cast.opening_round(deadline: at(17)))
    wait_until(at(14))
    for person in [cast.mia, cast.ann, cast.bo] { _ = person.send(Server.overview.get(cast.id)) }
    wait_until(at(18))
    expect refusal(cast.bo, cast.sealing(cast.bo, bos_sheet()))
      == "The deadline has passed. Ask the mediator to extend it."
    changed = cast.ann.post_call(Server.account.change_password("a-password", "another-password"))
    later = Cast { ..cast, ann: cast.ann.with_login(changed) }
    expect shown(later) == all_at(at(13))
    wait_until(at(19))
    cast.mia.send(Server.rounds.set_deadline(cast.id, 1, at(21)))
    expect shown(later) == all_at(at(19))
  })
}

test "a request that changes nothing goes through, and isn't activity" {
  play(() => {
    cast = seated()
    cast.set_agenda(sample_clauses())
    wait_until(at(10))
    heading = Heading { title: "Supply deal" }
    _ = cast.mia.send(Server.matters.describe(cast.id, Edit.of(heading, heading)))
    cast.set_agenda(sample_clauses())
    expect shown(cast) == all_at(at(9))
    cast.mia.send(cast.opening_round())
    wait_until(at(11))
    cast.mia.send(Server.rounds.set_deadline(cast.id, 1, none))
    cast.ann.send(Server.sheets.unseal(cast.id, 1))
    expect shown(cast) == all_at(at(10))
  })
}

test "an answer, a call-off and closing move that matter's time alone, and it outlasts a restart" {
  play(() => {
    cast = in_round()
    other = cast.mia.send(opening(title: "Office lease"))
    wait_until(at(15, day: 2))
    cast.seal(cast.ann, anns_sheet())
    cast.seal(cast.bo, bos_sheet())
    expect shown(cast) == all_at(at(15, day: 2))
    wait_until(at(16, day: 2))
    cast.ann.send(cast.answering(true))
    expect shown(cast) == all_at(at(16, day: 2))
    wait_until(at(16, minute: 30, day: 2))
    cast.call_off()
    expect shown(cast) == all_at(at(16, minute: 30, day: 2))
    wait_until(at(17, day: 2))
    cast.mia.send(Server.matters.close(cast.id))
    expect shown(cast) == all_at(at(17, day: 2))
    wait_until(at(18, day: 2))
    kill()
    start([])
    expect shown(cast) == all_at(at(17, day: 2)) and shown_to(cast.mia, other) == at(9)
  })
}

test "the time doesn't go back with the server's clock" {
  play(() => {
    cast = in_round()
    wait_until(at(14))
    cast.seal(cast.ann, anns_sheet())
    move_clock(-2h)
    cast.ann.send(Server.sheets.unseal(cast.id, 1))
    cast.seal(cast.bo, bos_sheet())
    expect cast.round(1).sides.second.sealed_at?.round_down(1m) == at(12)
    expect shown(cast) == all_at(at(14))
  })
}

// ## Work that nobody else may know of

test "saving or keeping points moves the time for that lawyer alone" {
  play(() => {
    cast = in_round()
    wait_until(at(10))
    cast.save(cast.ann, anns_sheet())
    expect shown(cast) == [some(at(9)), some(at(10)), some(at(9))]
    wait_until(at(11))
    cast.save(cast.bo, bos_sheet())
    expect shown(cast) == [some(at(9)), some(at(10)), some(at(11))]
    wait_until(at(12))
    cast.call_off()
    cast.mia.send(cast.opening_round())
    expect shown(cast) == all_at(at(12))

    // This is in an earlier round than the latest.
    wait_until(at(13))
    _ = cast.bo.send(cast.keeping(cast.bo, bos_sheet(minimum: 5)))
    kill()
    start([])
    expect shown(cast) == [some(at(12)), some(at(12)), some(at(13))]
  })
}

test "points that are refused aren't activity, even for their lawyer" {
  play(() => {
    cast = in_round()
    wait_until(at(10))
    expect refusal(cast.ann, cast.sealing(cast.ann, anns_sheet(minimum: 101))) is not none
    expect refusal(cast.ann, cast.keeping(cast.ann, anns_sheet())) is not none
    expect shown(cast) == all_at(at(9))
  })
}

test "a draft's time neither goes back with the clock, nor passes to the others with a seal" {
  play(() => {
    cast = in_round()
    wait_until(at(14))
    cast.save(cast.ann, anns_sheet())
    move_clock(-2h)
    cast.save(cast.ann, anns_sheet(minimum: 5))
    cast.seal(cast.ann, anns_sheet())
    expect shown(cast) == [some(at(12)), some(at(14)), some(at(12))]
  })
}

test "the time of the mediator's agenda neither goes back, nor passes to the lawyers with a round" {
  play(() => {
    cast = seated()
    wait_until(at(14))
    cast.set_agenda(sample_clauses()[..1])
    move_clock(-2h)
    cast.set_agenda(sample_clauses())
    expect shown(cast) == [some(at(14)), some(at(9)), some(at(9))]
    cast.mia.send(cast.opening_round())
    expect shown(cast) == [some(at(14)), some(at(12)), some(at(12))]
  })
}

test "when all three work at once, each is shown the time of it" {
  play(() => {
    cast = in_round()
    wait_until(at(10))
    saving = Server.sheets.save(cast.id, 1, cast.change(cast.ann, anns_sheet()))
    sealing = cast.sealing(cast.bo, bos_sheet())
    refusals = simulate(only: [], () => tasks.map_index(3, i => match i {
      0 => refusal(cast.ann, saving)
      1 => refusal(cast.bo, sealing)
      else => refusal(cast.mia, Server.rounds.set_deadline(cast.id, 1, at(17)))
    }))

    expect refusals.all(it => it is none) and shown(cast) == all_at(at(10))
  })
}

// ## Matters from before activity was kept

// Any of these times may be the latest, since a clock can be set back.
test "such a matter starts from the latest time that it has on record" {
  latest = each(0..11)
  times = List.filled_by(11, i => if i == latest { at(16) } else { at(9, minute: i) })
  seats = Both {
    first: Seat { party: "Acme", email: "ann@example.com" },
    second: Seat { party: "Bolt", email: "bo@example.com" },
  }

  var db = State {}
  heading = Heading { title: "Supply deal" }
  db.matters.insert("m", Matter { heading, mediator_id: "mia", seats, opened_at: times[0] })
  expect shared_time(db, "m") == times[0]
  for i, own in times[1..].chunks(5) {
    sides = Both {
      first: Progress { sealed_at: own[1], answer: Answer { accepts: true, at: own[2] } },
      second: Progress { sealed_at: own[3], answer: Answer { accepts: false, at: own[4] } },
    }

    saved = Round {
      clauses: sample_clauses(),
      note: "",
      opened_at: own[0],
      deadline: at(20),
      sides,
    }

    db.rounds.insert(("m", i + 1), saved)
  }

  db.rounds.insert(("m2", 1), Round { clauses: sample_clauses(), note: "", opened_at: at(18) })
  expect shared_time(db, "m") == at(16)
}

// Their ids go against the order in which they were opened, as they may if the clock was set back.
test "of two matters that tie, the more recently opened comes first" {
  seats = Both {
    first: Seat { party: "Acme", email: "ann@example.com" },
    second: Seat { party: "Bolt", email: "bo@example.com" },
  }

  var db = State {}
  for (id, opened, active) in [("a", 10, 12), ("b", 9, 12), ("c", 11, 11), ("d", 8, 13)] {
    heading = Heading { title: "Supply deal" }
    db.matters.insert(id, Matter { heading, mediator_id: "mia", seats, opened_at: at(opened) })
    db.activity.insert(id, at(active))
  }

  expect docket.list(fake_user("mia"), db, at(14)).map(it => copy it.id) == ["d", "a", "b", "c"]
}
