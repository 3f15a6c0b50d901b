// Opening, describing and closing a matter.
import calls { Edit }
import email { Email }
import server/backend { Now, Tx, User }
import ../share/sides { Both, Side }
import ./access
import ./account
import ./activity
import ./legible
import ./matter { Heading, Matter, PartyName, Seat }
import ./news
import ./state { State }

// A party, and the address of the lawyer who is asked to act for it.
pub data Invitee { party: PartyName, email: Email }

// Whoever opens a matter is its mediator. This returns its id.
export mutation open(
  user: User,
  edit db: State,
  edit tx: Tx,
  heading: Heading,
  first: Invitee,
  second: Invitee,
) -> Text {
  // The id owes nothing to the saved rows, so it can't give one away.
  claim if succeeds { result == next_id(old tx) }

  check_daily_limit(db, user, tx.now)
  check_heading(heading)
  seats = Both { first: seat_for(first), second: seat_for(second) }
  opened = Matter { heading, mediator_id: user.id, seats, opened_at: tx.now }

  // The second side comes first, so that a repeated address is marked where it was repeated.
  check_address(db, opened, :second, field: "second.email")
  check_address(db, opened, :first, field: "first.email")
  id = tx.new_id()
  activity.record(edit db, id, tx.now)
  db.matters.insert(id, opened)
  for side in Side.all { news.invite(db, edit tx, opened.seats.of(side).email) }
  id
}

spec fn next_id(tx: Tx) -> Text {
  var unused = copy tx
  unused.new_id()
}

// Each matter mails two addresses that anyone may have typed, so this keeps it from being used for
// spam.
const max_matters_a_day = 20

fn check_daily_limit(db: State, user: User, now: Moment) {
  recent = access.visits(db, user)
    .count(it => it.capacity is :mediator and now - it.matter.opened_at < 24h)
  if recent >= max_matters_a_day {
    fail calls.invalid("You can open {max_matters_a_day} matters a day. Try again tomorrow.")
  }
}

// The heading is part of what the lawyers score and accept, so it's fixed from the first round on.
export mutation describe(
  user: User,
  edit db: State,
  now: Now,
  id: Text,
  change: Edit<Heading>,
) -> Heading {
  var saved = access.as_mediator(db, user, id)
  check_open(saved)
  if db.round_count(id) > 0 {
    fail calls.invalid("This can't change once a round has been opened.")
  }

  heading = change.over(saved.heading)
  check_heading(heading)
  if heading != saved.heading { activity.record(edit db, id, now) }
  saved.heading = heading
  db.matters.put(id, saved)
  heading
}

fn check_heading(heading: Heading) {
  legible.check_line(heading.title, "The title")
  legible.check_prose(heading.background, "The background")
}

// Ends a matter for good, with no settlement.
export mutation close(user: User, edit db: State, now: Now, id: Text) {
  var saved = access.as_mediator(db, user, id)
  check_between_rounds(db, id, saved)
  saved.is_closed = true
  activity.record(edit db, id, now)
  db.matters.put(id, saved)
}

pub fn seat_for(invitee: Invitee, times_invited: Int = 1) -> Seat {
  legible.check_line(invitee.party, "A party's name")
  Seat { party: invitee.party, email: "{invitee.email}", times_invited }
}

// Refuses an invitation to someone who has another place at the table.
pub fn check_address(db: State, matter: Matter, side: Side, field: Str = "email") {
  address = matter.seats.of(side).email
  if address == account.profile(db, matter.mediator_id).email {
    fail calls.invalid("You're the mediator, so you can't also act for a side.", field: field)
  }

  if address == matter.seats.of(side.other()).email {
    fail calls.invalid("Each side needs a lawyer of its own.", field: field)
  }
}

pub fn check_open(matter: Matter) {
  if matter.is_closed { fail calls.invalid("This matter is closed.") }
}

pub fn check_between_rounds(db: State, id: Str, matter: Matter) {
  check_open(matter)
  stage = db.latest_round(id)?.stage() else return
  if stage is :agreed { fail calls.invalid("This matter is settled.") }
  if stage.is_under_way() {
    fail calls.invalid("A round is under way. Wait for it to end, or call it off.")
  }
}
