import server/scenarios { kill, start, wait }
import ./account { joined, signed_in }
import ./cast { in_round, invitee, opening, refusal, seated }
import ./docket
import ./invitations
import ./main { play }

with scenarios

test "a matter is opened once, even if the call is sent again after a restart" {
  play(() => {
    mia = joined("mia")
    same_call = mia.with_header("idempotency-key", "k1")
    id = same_call.send(opening())
    kill()
    start([])
    expect same_call.send(opening()) == id
    expect mia.send(Server.docket.list()).size == 1
    expect signed_in("admin").send(Server.docket.list()).is_empty()
  })
}

test "the mediator and the two lawyers need different addresses, however they're spelled" {
  play(() => {
    mia = joined("Mia")
    own_address = "You're the mediator, so you can't also act for a side."
    expect refusal(mia, opening("MIA", "bo")) == own_address
    expect refusal(mia, opening("ann", "mia")) == own_address
    expect refusal(mia, opening("ann", "Ann")) == "Each side needs a lawyer of its own."
  })
}

test "only the mediator describes a matter, and only before its first round" {
  play(() => {
    cast = in_round()
    change = Edit.of(Heading { title: "Supply deal" }, Heading { title: "Lease" })
    expect refusal(cast.ann, Server.matters.describe(cast.id, change))
      == "Only the mediator can do that."
    expect refusal(cast.mia, Server.matters.describe(cast.id, change))
      == "This can't change once a round has been opened."
    expect cast.mia.send(Server.matters.describe(cast.mia.send(opening()), change)).title == "Lease"
  })
}

test "a closed matter has no more rounds or invitations" {
  play(() => {
    cast = seated()
    expect refusal(cast.bo, Server.matters.close(cast.id)) == "Only the mediator can do that."
    cast.mia.send(Server.matters.close(cast.id))
    expect refusal(cast.mia, cast.opening_round()) == "This matter is closed."

    id = cast.mia.send(opening())
    cast.mia.send(Server.matters.close(id))
    expect cast.ann.send(Server.invitations.list()).is_empty()
    expect refusal(cast.mia, Server.invitations.send_again(id, :first, invitee("Acme", "cy")))
      == "This matter is closed."
  })
}

test "a mediator opens at most 20 matters a day" {
  play(() => {
    mia = joined("mia")
    for _ in 0..20 { _ = mia.send(opening()) }
    expect refusal(mia, opening()) == "You can open 20 matters a day. Try again tomorrow."
    wait(24h)
    expect refusal(mia, opening()) is none
  })
}
