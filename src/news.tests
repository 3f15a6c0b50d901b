import calls { Seen }
import server/scenarios { Checkpoint, checkpoint, last_as_reply, wait }
import ./account { joined }
import ./cast {
  Cast, accept_invitation, anns_sheet, bos_sheet, in_round, invitee, opening, refusal,
  sample_clauses, seated, with_proposal,
}
import ./invitations
import ./main { play }
import ./people { set_disabled_by_name }
import ./rounds
import ./sheets

with scenarios

// Returns the lines of the one mail that they've been sent since then, or no lines if there's none.
fn mail_to(name: Str, since: Checkpoint) -> List<Text> {
  wait(10s)
  sent = since.outgoing_calls("MAIL {name}@example.com")
  if sent.is_empty() { return [] }
  expect sent.size == 1
  last_as_reply(sent).body.lines().map(line => Text(line))
}

test "an invitation names the mediator, and nothing of the matter" {
  play(() => {
    (mia, since) = (joined("mia"), checkpoint())
    _ = mia.send(opening())
    expect mail_to(each("ann", "bo"), since) == [
      "mia (mia@example.com) invites you to act for one side in a mediation. To read the invitation, sign in or join with this address.",
      "",
      "https://app.example/",
    ]
  })
}

test "the lawyers hear of a round, and the mail about its result is the same, deal or no deal" {
  play(() => {
    cast = seated()
    link: Text = "https://app.example/matters/{cast.id}"
    cast.set_agenda(sample_clauses())
    wait(10s)
    before_round = checkpoint()
    cast.mia.send(cast.opening_round())
    cast.seal(cast.ann, anns_sheet(minimum: each(45, 100)))
    expect mail_to("bo", before_round)
      == ["A round is open for you to score, in “Supply deal”.", "", link]
    expect mail_to("mia", before_round).is_empty()

    before_result = checkpoint()
    cast.seal(cast.bo, bos_sheet())
    for name in ["mia", "ann"] {
      expect mail_to(name, before_result)
        == ["Both sides have sealed, and the result is ready, in “Supply deal”.", "", link]
    }

    expect mail_to("bo", before_result).is_empty()
  })
}

test "the mediator hears that a lawyer has answered an invitation" {
  play(() => {
    _ = joined("mia").send(opening())
    since = checkpoint()
    accept_invitation(joined("ann"))
    expect not mail_to("mia", since).is_empty()
  })
}

test "the mediator hears that a lawyer has answered, unless their account is disabled" {
  play(() => {
    (cast, is_disabled) = (with_proposal(), each(false, true))
    if is_disabled { set_disabled_by_name("mia", true) }
    wait(10s)
    since = checkpoint()
    cast.ann.send(cast.answering(true))
    expect mail_to("mia", since).is_empty() == is_disabled
  })
}

// The lines of a letter that has only this headline.
fn bare_news(headline: Str, id: Str) -> List<Text> {
  ["{headline}, in “Supply deal”.", "", "https://app.example/matters/{id}"]
}

test "the mail about an answer doesn't say what it was" {
  play(() => {
    cast = with_proposal()
    wait(10s)
    since = checkpoint()
    cast.bo.send(cast.answering(each(true, false)))
    for name in ["mia", "ann"] {
      expect mail_to(name, since) == bare_news("A lawyer has answered", cast.id)
    }
  })
}

test "the lawyers hear only that a deadline has changed, or that a round is off" {
  play(() => {
    cast = in_round()
    steps = [
      (Server.rounds.set_deadline(cast.id, 1, Clock.now() + 1h), "The deadline has changed"),
      (cast.calling_off(), "The round has been called off"),
    ]
    wait(10s)
    for (call, headline) in steps {
      since = checkpoint()
      cast.mia.send(call)
      for name in ["ann", "bo"] { expect mail_to(name, since) == bare_news(headline, cast.id) }
    }
  })
}

test "nobody is mailed about a draft, a first seal or an unseal" {
  play(() => {
    cast = in_round()
    wait(10s)
    since = checkpoint()
    cast.save(cast.bo, bos_sheet(minimum: 7))
    cast.seal(cast.bo, bos_sheet())
    cast.bo.send(Server.sheets.unseal(cast.id, 1))
    for name in ["mia", "ann", "bo"] { expect mail_to(name, since).is_empty() }
  })
}

// Each of these leaves things so that it could be done again.
type Cycle = open_matter | invite | open_round | move_deadline | toggle_deadline | seal

// Refusals are ignored, since only the mail matters. `unseated` is a matter that has no lawyers.
fn Cycle.run(self, cast: Cast, unseated: Str, turn: Int) {
  moving = Server.rounds.set_deadline(cast.id, 1, Clock.now() + 1h * turn)
  match self {
    :open_matter => _ = refusal(cast.mia, opening())
    :invite => {
      for waiting in cast.ann.send(Server.invitations.list()) {
        _ = refusal(cast.ann, Server.invitations.answer(Seen.of(waiting), false))
      }

      _ = refusal(cast.mia, Server.invitations.send_again(unseated, :first, invitee("Acme", "ann")))
    }
    :open_round => {
      _ = refusal(cast.mia, cast.calling_off(turn))
      _ = refusal(cast.mia, cast.opening_round())
    }
    :move_deadline => _ = refusal(cast.mia, moving)
    :toggle_deadline => {
      _ = refusal(cast.mia, moving)
      _ = refusal(cast.mia, Server.rounds.set_deadline(cast.id, 1, none))
    }
    :seal => {
      _ = refusal(cast.ann, cast.sealing(cast.ann, anns_sheet()))
      _ = refusal(cast.ann, Server.sheets.unseal(cast.id, 1))
    }
  }
}

const cycles: List<Cycle> = Cycle.all

test "whatever is done over and over, the mail stops" {
  play(() => {
    (cast, cycle) = (in_round(), each(cycles))
    unseated = cast.mia.send(opening())
    for turn in 1..=25 { cycle.run(cast, unseated, turn) }
    wait(1m)
    since = checkpoint()
    for turn in 26..=30 { cycle.run(cast, unseated, turn) }
    wait(1m)
    expect since.outgoing_calls("MAIL").size == 0
  })
}
