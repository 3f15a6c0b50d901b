import server/scenarios
import ./account { joined }
import ./cast { invitee, opening, refusal, seated }
import ./docket
import ./main { play }
import ./people { set_disabled_by_name }

with scenarios

test "an invitation waits for a lawyer who joins later, and accepting gives them the matter" {
  play(() => {
    id = joined("mia").send(opening())
    bo = joined("Bo")
    expected = Invitation {
      id,
      title: "Supply deal",
      client: "Bolt",
      opponent: "Acme",
      mediator: "mia",
      mediator_email: "mia@example.com",
    }

    expect bo.send(Server.invitations.list()) == [expected]
    expect bo.send(Server.docket.list()).is_empty()

    bo.send(Server.invitations.answer(Seen.of(expected), true))
    expect bo.send(Server.invitations.list()).is_empty()
    expect bo.send(Server.docket.list()).size == 1
  })
}

test "only the person who is invited now can accept" {
  play(() => {
    (mia, ann, cy) = (joined("mia"), joined("ann"), joined("cy"))
    id = mia.send(opening())
    accepting = Server.invitations.answer(Seen.of(ann.send(Server.invitations.list())[0]), true)
    expect refusal(cy, accepting) == "That invitation is no longer open."
    expect refusal(mia, accepting) == "That invitation is no longer open."

    mia.send(Server.invitations.send_again(id, :first, invitee("Acme", "cy")))
    expect refusal(ann, accepting) == "That invitation is no longer open."
    cy.send(accepting)
  })
}

test "a lawyer can't be made to act for another client than the one they saw" {
  play(() => {
    (mia, ann) = (joined("mia"), joined("ann"))
    id = mia.send(opening())
    seen = Seen.of(ann.send(Server.invitations.list())[0])
    mia.send(Server.invitations.send_again(id, :first, invitee("Crook", "ann")))
    expect ann.send(Server.invitations.answer(seen, true)) fails e and e.code == "changed_elsewhere"
  })
}

test "a declined invitation goes, and can be sent ten times in all" {
  play(() => {
    (mia, ann) = (joined("mia"), joined("ann"))
    again = Server.invitations.send_again(mia.send(opening()), :first, invitee("Acme", "ann"))
    ann.send(Server.invitations.answer(Seen.of(ann.send(Server.invitations.list())[0]), false))
    expect ann.send(Server.invitations.list()).is_empty()
    expect ann.send(Server.docket.list()).is_empty()
    for _ in 2..=10 { mia.send(again) }
    expect ann.send(Server.invitations.list()).size == 1
    expect refusal(mia, again)
      == "You've sent as many invitations for that side as one matter allows."
  })
}

test "nobody replaces a lawyer who has accepted" {
  play(() => {
    cast = seated()
    replacing = Server.invitations.send_again(cast.id, :second, invitee("Bolt", "cy"))
    expect refusal(cast.mia, replacing) == "That side's lawyer has accepted, and can't be replaced."
    expect refusal(cast.ann, replacing) == "Only the mediator can do that."
  })
}

test "only a disabled mediator's invitations are unlisted, and refused as if there were none" {
  accepts = each(true, false)
  play(() => {
    ids = ["mia", "max"].map(name => joined(name).send(opening()))
    bo = joined("bo")
    listed = bo.send(Server.invitations.list())
    set_disabled_by_name("mia", true)
    expect bo.send(Server.invitations.list()).map(it => it.id) == [ids[1]]
    replies = [listed[0], Invitation { ..listed[0], id: "none" }].map(
      it => bo.post_call(Server.invitations.answer(Seen.of(it), accepts))
    )
    expect replies.map(it => it.status()) == [404, 404] and replies[0].body == replies[1].body

    set_disabled_by_name("mia", false)
    expect bo.send(Server.invitations.list()) == listed
  })
}
