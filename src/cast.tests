// The people and the matter that most scenes use. Mia mediates, Ann acts for Acme, and Bo for Bolt.
import calls { ExportCall, Seen }
import email { Email }
import server/scenarios { TestClient }
import ./account { joined }
import ./invitations
import ./matter { Heading }
import ./matters { Invitee }

pub fn invitee(party: Str, name: Str) -> Invitee {
  Invitee { party, email: Email.read("{name}@example.com") else panic("not an address") }
}

pub fn opening(
  first: Str = "ann",
  second: Str = "bo",
  title: Str = "Supply deal",
) -> ExportCall<Text> {
  Server.matters.open(Heading { title }, invitee("Acme", first), invitee("Bolt", second))
}

// Returns the words that a call is refused with, or none if it goes through.
pub fn refusal<T: Owned>(client: TestClient, call: ExportCall<T>) -> Text? {
  _ = client.send(call) catch error { return copy error.message }
  none
}

// `id` is their matter's.
pub data Cast { mia: TestClient, ann: TestClient, bo: TestClient, id: Text }

// Both lawyers have accepted.
pub fn seated() -> Cast {
  (mia, ann, bo) = (joined("mia"), joined("ann"), joined("bo"))
  id = mia.send(opening())
  accept_invitation(ann)
  accept_invitation(bo)
  Cast { mia, ann, bo, id }
}

pub fn accept_invitation(lawyer: TestClient) {
  lawyer.send(Server.invitations.answer(Seen.of(lawyer.send(Server.invitations.list())[0]), true))
}
