// The proofs cover the calls that they list. These scenes cover every call that the server has.
import calls { Edit, Seen }
import server/scenarios { anonymous }
import server/two_worlds
import ../share/conflicts { Agenda }
import ./account { joined, signed_in }
import ./agenda
import ./cast { capped, conflict, days_30, opening, refusal, sample_agenda, sample_clauses, seated }
import ./invitations { Invitation }
import ./main { play }
import ./rounds

with scenarios

test "neither a stranger nor an admin can tell that a matter exists" {
  set_time_limit(5m)
  two_worlds.run(play, worlds => {
    (mia, cy) = (joined("mia"), joined("cy"))
    outsiders = [copy cy, signed_in("admin"), anonymous()]
    opened = worlds.secretly(owner: mia, outsiders: outsiders, () => mia.post_call(opening()))
    id = opened.text_at("")

    // They guess Ann's invitation exactly.
    guess = Invitation {
      id,
      title: "Supply deal",
      client: "Acme",
      opponent: "Bolt",
      mediator: "mia",
      mediator_email: "mia@example.com",
    }

    for outsider in outsiders {
      expect refusal(outsider, Server.invitations.answer(Seen.of(guess), true)) is not none
      expect refusal(outsider, Server.agenda.save(id, Edit.of(Agenda {}, sample_agenda())))
        is not none
      expect refusal(outsider, Server.rounds.open(id, Seen.of(Agenda {}), "", none)) is not none
    }

    // Cy invites the same two lawyers.
    expect cy.send(opening()).size == id.size
  })
}

test "the lawyers can't tell that the mediator is preparing clauses and conflicts" {
  set_time_limit(5m)
  two_worlds.run(play, worlds => {
    cast = seated()
    lawyers = [copy cast.ann, copy cast.bo]
    saving = cast.saving_agenda(sample_clauses(), conflicts: [conflict(days_30, capped)])
    _ = worlds.secretly(owner: cast.mia, outsiders: lawyers, () => cast.mia.post_call(saving))
    for lawyer in lawyers {
      expect refusal(lawyer, saving) is not none
      expect refusal(lawyer, Server.rounds.open(cast.id, Seen.of(sample_agenda()), "", none))
        is not none
    }
  })
}
