// Mail that tells people to come and look. Mail gets forwarded and misaddressed, so it never has a
// clause, a result or anyone's points, and an invitation doesn't even name the matter.
import error
import json { Json }
import smtp
import server/backend { Tx }
import server/jobs
import server/private_rows
import ./account
import ./account_mail
import ./matter { Matter }
import ./state { database, State }

pub table Event     | headline: Str {
  seat_answered     | "A lawyer has answered your invitation"
  round_opened      | "A round is open for you to score"
  deadline_changed  | "The deadline has changed"
  called_off        | "The round has been called off"
  result_ready      | "Both sides have sealed, and the result is ready"
  proposal_answered | "A lawyer has answered"
}

// Its link leads to the matter that has this id, or else to the first screen.
data Letter { to: Text, subject: Text, text: Text, matter_id: Text? }

Letter is Json { is_saved = true }

data Outbox {}

Outbox is jobs.Queue {
  name = "news"
  Value = Letter
}

pub fn invite(db: State, edit tx: Tx, to: Str) {
  claim never uses private_rows.read_as

  mediator = account.profile(db, tx.user_id)
  text: Text = "{mediator.name} ({mediator.email}) invites you to act for one side in a mediation. To read the invitation, sign in or join with this address."
  Outbox {}.add(edit tx, mediator.email, Letter {
    to,
    subject: "You're invited to a mediation",
    text,
    matter_id: none,
  })
}

// Writes to those whom it concerns, apart from whoever caused it.
pub fn announce(db: State, edit tx: Tx, id: Str, event: Event) {
  claim never uses private_rows.read_as

  saved = db.matters.get(id) else panic("only a saved matter has news")
  text: Text = "{event.headline}, in “{saved.heading.title}”."
  for reader_id in readers(saved, event) {
    if reader_id == tx.user_id or tx.members.get(reader_id)?.disabled == true { continue }
    to = account.profile(db, reader_id).email
    Outbox {}.add(edit tx, id, Letter { to, subject: event.headline, text, matter_id: id })
  }
}

fn readers(saved: Matter, event: Event) -> List<Text> {
  var ids: List<Text> = [saved.mediator_id]
  if event is :seat_answered { return ids }
  if saved.seats.first.holder is :lawyer(id) { ids.push(id) }
  if saved.seats.second.holder is :lawyer(id) { ids.push(id) }
  ids
}

// Sends the letters until the server stops. `account_mail` logs what's wrong with the settings.
pub fn send_letters() {
  (mailer, site_url) = account_mail.read_settings() catch _ { return }
  Outbox {}.run_calls(database, :one_peer, job => {
    letter = job.value
    address =
      smtp.Address.parse_international(letter.to) else fail jobs.give_up(error.other("bad address"))
    link: Href = if letter.matter_id is some(id) {
      "{site_url}/matters/{id}"
    } else {
      "{site_url}/"
    }

    account_mail.send(mailer, address, letter.subject, "{letter.text}\n\n{link}\n")
  })
}
