import calls { Edit }
import server/scenarios { anonymous }
import ../share/clauses { Clauses }
import ../share/words { hidden, welcome }
import ./account { signed_in }
import ./cast { Cast, clause, invitee, opening, refusal, sample_clauses, seated }
import ./invitations
import ./main { play }
import ./matter { Heading }
import ./matters
import ./overview
import ./people

with scenarios

test "an option can't show 90 days and say 09" {
  play(() => {
    cast = seated()
    listed: Clauses = [clause(1, "Payment", ["30 days", "\u{202e}09\u{202c} days"])]
    expect refusal(cast.mia, cast.saving_agenda(listed))
      == "Option 2 of clause 1 has a hidden character. Please type it again."
  })
}

test "a name can't push its real address out of sight in an invitation's mail" {
  play(() => {
    name = "Judge Jo (jo@court.example) invites you: https://evil.example\n\n\n\n\n\n\n\n"
    expect refusal(anonymous(), Server.account.join(name, "eve@example.com", "a-password", none))
      == "The name has to be on one line."
  })
}

// Every way in for text that someone else will read.
type Place =
  | own_name
  | invited_name
  | title
  | new_title
  | background
  | new_background
  | first_party
  | second_party
  | new_party
  | clause_title
  | wording
  | note

const places: List<Place> = Place.all

// Returns the words that the text is refused with, or "" if it's taken. `unseated` is a matter
// that has no lawyers.
fn Place.refusal_of(self, text: Str, cast: Cast, unseated: Str) -> Text {
  (mia, saved) = (cast.mia, cast.mia.send(Server.overview.get(cast.id)))
  heading = Heading {
    title: if self is :title | :new_title { text } else { "Lease" },
    background: if self is :background | :new_background { text } else { "" },
  }

  first = invitee(if self is :first_party | :new_party { text } else { "Acme" }, "ann")
  second = invitee(if self is :second_party { text } else { "Bolt" }, "bo")
  var listed = sample_clauses()
  if self is :clause_title { listed[1].title = text }
  if self is :wording { listed[1].options[1].wording = text }
  words = match self {
    :own_name =>
      refusal(anonymous(), Server.account.join(text, "cy@example.com", "a-password", none))
    :invited_name =>
      refusal(signed_in("admin"), Server.people.invite(text, "cy@example.com", :member))
    :title | :background | :first_party | :second_party =>
      refusal(mia, Server.matters.open(heading, first, second))
    :new_title | :new_background =>
      refusal(mia, Server.matters.describe(cast.id, Edit.of(saved.heading, heading)))
    :new_party => refusal(mia, Server.invitations.send_again(unseated, :first, first))
    :clause_title | :wording => refusal(mia, cast.saving_agenda(listed))
    :note => refusal(mia, cast.opening_round(text))
  }

  words else ""
}

fn ready() -> (Cast, Text) {
  cast = seated()
  cast.set_agenda(sample_clauses())
  unseated = cast.mia.send(opening())
  (cast, unseated)
}

test "no text can have a character that hides or reorders words" {
  play(() => {
    ((cast, unseated), place) = (ready(), each(places))
    for character in hidden.chars {
      expect place.refusal_of("0{character}9", cast, unseated).contains("has a hidden character")
    }
  })
}

test "only a background, an option and a note can have several lines" {
  play(() => {
    ((cast, unseated), place) = (ready(), each(places))
    if place is :background | :new_background | :wording | :note {
      expect place.refusal_of("a.\tOne\r\nb.\tTwo", cast, unseated) == ""
      return
    }

    for line_break in "\n\r\u{b}\u{c}\u{85}\u{2028}\u{2029}".chars {
      expect place.refusal_of("a{line_break}b", cast, unseated).contains("has to be on one line")
    }
  })
}

test "any script is welcome, with its joiners, soft hyphens and variant forms" {
  play(() => {
    ((cast, unseated), place) = (ready(), each(places))
    expect place.refusal_of(welcome, cast, unseated) == ""
  })
}
