// How a lawyer comes to sit at the table. An invitation is addressed to an email address, so it
// also waits for someone who has no account yet.
import calls { Seen }
import server/backend { Request, Tx, User }
import server/members { Members }
import server/saved_state { Store }
import ../share/sides { Side }
import ./access { Invited }
import ./account
import ./activity
import ./matters { Invitee }
import ./news
import ./state { database, State }

// All that someone is told of a matter before they accept.
pub data Invitation {
  key id: Text,
  title: Text,
  client: Text,
  opponent: Text,
  mediator: Text,
  mediator_email: Text,
}

// So that a matter can't be used to pester people.
const max_invitations_per_seat = 10

fn shown(db: State, invited: Invited) -> Invitation {
  matter = invited.matter
  mediator = account.profile(db, matter.mediator_id)
  Invitation {
    id: invited.id,
    title: matter.heading.title,
    client: matter.seats.of(invited.side).party,
    opponent: matter.seats.of(invited.side.other()).party,
    mediator: mediator.name,
    mediator_email: mediator.email,
  }
}

// A query that takes `db` can't see which accounts are disabled.
export query list(user: User, request: Request) -> List<Invitation> {
  // What's sent is just what `waiting_for` gives for this user, from the store's own rows and
  // accounts. So its claims, and the proof of its secrecy, hold of the reply.
  claim if succeeds {
    any waiting_for(_, _, _) returned listed { identical(result, listed) }
  }

  claim before waiting_for(asker, db, known) {
    identical(asker, user)
      and (any Store<State>.state() returned rows { identical(db, rows.value) })
      and (any Store<State>.members() returned all { identical(known, all.value) })
  }

  // Only the store itself can refuse, as when it's busy, so no refusal depends on a sheet.
  claim if fails { saved_state.Database.read failed _ }

  accounts = database.members()
  database.read(request, db => {
    claim succeeds

    waiting_for(user, db, accounts)
  })
}

pub fn waiting_for(user: User, db: State, accounts: Members) -> List<Invitation> {
  claim every listed in result {
    any side: Side {
      db.matters.row(listed.id)?.seats.of(side) is some(seat)
        and seat.holder is :invited
        and db.profiles.row(user.id)?.email == seat.email
    }
  }

  claim every listed in result {
    db.matters.row(listed.id) is some(saved) and accounts.get(saved.mediator_id)?.disabled != true
  }

  access.invitations(db, accounts, user).map(invited => shown(db, invited))
}

export mutation answer(
  user: User,
  edit db: State,
  edit tx: Tx,
  seen: Seen<Invitation>,
  accepts: Bool,
) {
  // A lawyer is seated only if they accept, and then for the client that they were shown.
  claim if succeeds {
    db.matters.row(seen.value.id) is some(saved) and match saved.capacity_of(user.id) {
      some(:lawyer(side)) => accepts and saved.seats.of(side).party == seen.value.client
      else => not accepts
    }
  }

  invited = access.invitation(db, tx.members, user, seen.value.id)
  seen.check_unchanged(shown(db, invited))
  var matter = copy invited.matter
  matter.seats.of(invited.side).holder = if accepts { :lawyer(user.id) } else { :declined }
  activity.record(edit db, invited.id, tx.now)
  db.matters.put(invited.id, matter)
  news.announce(db, edit tx, invited.id, :seat_answered)
}

// Corrects an invitation that hasn't been accepted, or sends it to someone else.
export mutation send_again(
  user: User,
  edit db: State,
  edit tx: Tx,
  id: Text,
  side: Side,
  invitee: Invitee,
) {
  var matter = access.as_mediator(db, user, id)
  matters.check_open(matter)
  edit seat = matter.seats.of(side)
  if seat.holder is :lawyer(_) {
    fail calls.invalid("That side's lawyer has accepted, and can't be replaced.")
  }

  if seat.times_invited >= max_invitations_per_seat {
    fail calls.invalid("You've sent as many invitations for that side as one matter allows.")
  }

  seat = matters.seat_for(invitee, times_invited: seat.times_invited + 1)
  matters.check_address(db, matter, side)
  activity.record(edit db, id, tx.now)
  db.matters.put(id, matter)
  news.invite(db, edit tx, matter.seats.of(side).email)
}
