import server/scenarios { kill, start }
import ./account { joined, signed_in }
import ./cast { opening, refusal }
import ./docket
import ./main { play }

with scenarios

test "a matter is opened once, even if the call is sent again after a restart" {
  play(() => {
    mia = joined("mia")
    same_call = mia.with_header("idempotency-key", "k1")
    id = same_call.send(opening())
    kill()
    start([])
    expect same_call.send(opening()) == id
    expect mia.send(Server.docket.list()).size == 1
    expect signed_in("admin").send(Server.docket.list()).is_empty()
  })
}

test "the mediator and the two lawyers need different addresses, however they're spelled" {
  play(() => {
    mia = joined("Mia")
    own_address = "You're the mediator, so you can't also act for a side."
    expect refusal(mia, opening("MIA", "bo")) == own_address
    expect refusal(mia, opening("ann", "mia")) == own_address
    expect refusal(mia, opening("ann", "Ann")) == "Each side needs a lawyer of its own."
  })
}
