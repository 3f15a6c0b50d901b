import calls { Edit }
import server/scenarios { anonymous }
import ../share/clauses { Clauses }
import ./account
import ./agenda
import ./cast { clause, refusal, seated }
import ./main { play }

with scenarios

test "an option can't show 90 days and say 09" {
  play(() => {
    cast = seated()
    listed: Clauses = [clause(1, "Payment", ["30 days", "\u{202e}09\u{202c} days"])]
    expect refusal(cast.mia, Server.agenda.save(cast.id, Edit.of([], listed)))
      == "Option 2 of clause 1 has a hidden character. Please type it again."
  })
}

test "a name can't push its real address out of sight in an invitation's mail" {
  play(() => {
    name = "Judge Jo (jo@court.example) invites you: https://evil.example\n\n\n\n\n\n\n\n"
    expect refusal(anonymous(), Server.account.join(name, "eve@example.com", "a-password", none))
      == "The name has to be on one line."
  })
}
