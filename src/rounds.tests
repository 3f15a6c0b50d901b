import calls { Edit }
import server/scenarios { wait }
import ../share/clauses { Clauses }
import ./account { joined }
import ./agenda
import ./cast {
  Cast, accept_invitation, clause, in_round, opening, refusal, sample_agenda, sample_clauses,
  seated,
}
import ./main { play }
import ./overview

with scenarios

test "a round needs both lawyers and a clause" {
  play(() => {
    cast = seated()
    expect refusal(cast.mia, Server.rounds.open(cast.id, Seen.of(Agenda {}), "", none))
      == "List at least one clause first."

    other_id = cast.mia.send(opening())
    accept_invitation(cast.ann)
    _ = cast.mia.send(Server.agenda.save(other_id, Edit.of(Agenda {}, sample_agenda())))
    expect refusal(cast.mia, Server.rounds.open(other_id, Seen.of(sample_agenda()), "", none))
      == "Both lawyers have to accept first."
  })
}

test "the lawyers see the clauses only once a round has opened" {
  play(() => {
    cast = seated()
    cast.set_agenda(sample_clauses())
    expect cast.ann.send(Server.overview.get(cast.id)).agenda == Agenda {}
    cast.mia.send(cast.opening_round())
    expect cast.ann.send(Server.overview.get(cast.id)).rounds[0].clauses == sample_clauses()
  })
}

test "a clause or an option can't be listed twice" {
  play(() => {
    cast = seated()
    twins: Clauses = [clause(1, "Term", ["a", "b"]), clause(2, "term", ["a", "b"])]
    expect refusal(cast.mia, cast.saving_agenda(twins)) == "Two clauses are called “term”."
    echo: Clauses = [clause(1, "Term", ["a", "b", "A"])]
    expect refusal(cast.mia, cast.saving_agenda(echo)) == "“Term” lists “A” twice."
    spaced: Clauses = [clause(1, "Term", ["30 days", "30  days"])]
    expect refusal(cast.mia, cast.saving_agenda(spaced)) == "“Term” lists “30  days” twice."
  })
}

// The page can't send most of these, so this writes the call by hand.
fn status_of_saving(cast: Cast, clause_count: Int, option_count: Int) -> Int {
  options =
    List.filled_by(option_count, i => Text("\{\"id\":{i},\"wording\":\"Option {i}\"}")).join(",")
  listed = List
    .filled_by(
      clause_count,
      i => Text("\{\"id\":{i},\"title\":\"Clause {i}\",\"options\":[{options}]}"),
    )
    .join(",")
  body = "\{\"id\":\"{cast.id}\",\"change\":\{\"was\":\{},\"now\":\{\"clauses\":[{listed}]}}}"
  cast.mia.post("/_calls/agenda/save", body).status()
}

test "the server takes at most five clauses, with two to five options each" {
  (clause_count, option_count, status) =
    each((5, 5, 200), (1, 2, 200), (6, 2, 400), (1, 1, 400), (1, 6, 400))
  play(() => {
    expect status_of_saving(seated(), clause_count, option_count) == status
  })
}

test "a round isn't opened on clauses that the mediator hasn't seen" {
  play(() => {
    cast = seated()
    cast.set_agenda(sample_clauses())
    from_old_screen = cast.opening_round()
    cast.set_agenda([clause(1, "Term", ["a", "b"])])
    expect cast.mia.send(from_old_screen) fails e and e.code == "changed_elsewhere"
  })
}

test "one round runs at a time, until it's called off" {
  play(() => {
    cast = in_round()
    busy = "A round is under way. Wait for it to end, or call it off."
    expect refusal(cast.mia, cast.opening_round()) == busy
    expect refusal(cast.mia, Server.agenda.save(cast.id, Edit.of(sample_agenda(), Agenda {})))
      == busy

    calling_off = cast.calling_off()
    cast.mia.send(calling_off)
    cast.mia.send(cast.opening_round())
    expect refusal(cast.mia, calling_off) == "That round has already ended."
    expect cast.round(1).stage is :called_off and cast.round(2).stage is :scoring
  })
}

test "a matter has at most 20 rounds, and can then be closed" {
  play(() => {
    cast = seated()
    cast.set_agenda(sample_clauses())
    for number in 1..=20 {
      cast.mia.send(cast.opening_round())
      cast.call_off(number)
    }

    expect refusal(cast.mia, cast.opening_round())
      == "A matter can have 20 rounds. To go on, open a new matter."
    cast.mia.send(Server.matters.close(cast.id))
  })
}

test "a deadline is in the future, and the mediator can move or remove it" {
  play(() => {
    cast = in_round()
    start = cast.round(1).opened_at
    expect refusal(cast.mia, Server.rounds.set_deadline(cast.id, 1, start))
      == "That time has already passed."
    cast.mia.send(Server.rounds.set_deadline(cast.id, 1, start + 2h))
    wait(119m)
    expect not cast.round(1).is_overdue
    wait(1m)
    expect cast.round(1).is_overdue
    cast.mia.send(Server.rounds.set_deadline(cast.id, 1, none))
    expect not cast.round(1).is_overdue
  })
}

test "a round's deadline can be changed ten times, and then only removed" {
  play(() => {
    cast = in_round()
    start = cast.round(1).opened_at
    for hours in 1..=10 {
      cast.mia.send(Server.rounds.set_deadline(cast.id, 1, start + 1h * hours))
    }

    again = Server.rounds.set_deadline(cast.id, 1, start + 24h)
    too_often = "You've changed this round's deadline 10 times, so now it can only be removed."
    expect refusal(cast.mia, again) == too_often
    cast.mia.send(Server.rounds.set_deadline(cast.id, 1, none))
    expect cast.round(1).deadline is none and refusal(cast.mia, again) == too_often
  })
}

test "only the mediator runs the rounds" {
  play(() => {
    cast = in_round()
    callers = [
      (copy cast.ann, "Only the mediator can do that."),
      (joined("cy"), "There's no such matter among yours."),
    ]
    for (caller, words) in callers {
      expect refusal(caller, cast.opening_round()) == words
      expect refusal(caller, Server.agenda.save(cast.id, Edit.of(sample_agenda(), Agenda {})))
        == words
      expect refusal(caller, Server.rounds.set_deadline(cast.id, 1, none)) == words
      expect refusal(caller, cast.calling_off()) == words
    }
  })
}
