// Who may see and do what. Queries and mutations get their rows from these functions, and don't
// test the user themselves. Sheets are private rows, which only envelopes.stet can open.
import calls
import server/backend { User }
import server/members { Members }
import ../share/conflicts { Agenda }
import ../share/sides { Capacity, Side }
import ./account
import ./matter { Matter }
import ./round { Round, RoundKey }
import ./state { State }

// A matter, and what the user is in it. Only this module can make one.
pub check Visit {
  pub readonly id: Text,
  pub readonly matter: Matter,
  pub readonly capacity: Capacity,
}

fn find_visit(db: State, user: User, id: Str) -> Visit? {
  saved = try db.matters.get(id)
  capacity = try saved.capacity_of(user.id)
  Visit { id, matter: saved, capacity }
}

// A stranger gets the same answer as for a matter that doesn't exist.
pub fn visit(db: State, user: User, id: Str) -> Visit {
  find_visit(db, user, id) else fail calls.not_found("There's no such matter among yours.")
}

pub fn as_mediator(db: State, user: User, id: Str) -> Matter {
  found = visit(db, user, id)
  if found.capacity is not :mediator { fail calls.forbidden("Only the mediator can do that.") }
  found.matter
}

// All of the user's matters, newest first.
pub fn visits(db: State, user: User) -> List<Visit> {
  ids = db.matters.all_with_key(it => it.member, user.id).reversed().keys()
  ids.filter_map(id => find_visit(db, user, id))
}

// The lawyers see clauses and conflicts only in a round, and not while they're being prepared.
pub fn Visit.agenda(self) -> Agenda {
  if @capacity is :mediator { @matter.whole_agenda() } else { Agenda {} }
}

// ## Invitations

// A matter in which a seat is waiting for the user.
pub check Invited { pub readonly id: Text, pub readonly matter: Matter, pub readonly side: Side }

fn find_invitation(db: State, accounts: Members, user: User, id: Str) -> Invited? {
  saved = try db.matters.get(id)
  if accounts.get(saved.mediator_id)?.disabled == true { return none }
  if saved.capacity_of(user.id) is not none { return none }
  side = try saved.side_offered_to(account.profile(db, user.id).email)
  Invited { id, matter: saved, side }
}

pub fn invitation(db: State, accounts: Members, user: User, id: Str) -> Invited {
  find_invitation(db, accounts, user, id)
    else fail calls.not_found("That invitation is no longer open.")
}

pub fn invitations(db: State, accounts: Members, user: User) -> List<Invited> {
  ids = db.matters.all_with_key(it => it.invited, account.profile(db, user.id).email).keys()
  ids.filter_map(id => find_invitation(db, accounts, user, id))
}

// ## Rounds

pub fn rounds(db: State, at: Visit) -> List<(RoundKey, Round)> {
  db.rounds.all().under(at.id).to_list()
}

fn saved_round(db: State, id: Str, number: Int) -> Round {
  db.rounds.get((id, number)) else fail calls.not_found("This matter has no such round.")
}

pub fn round_to_run(db: State, user: User, id: Str, number: Int) -> Round {
  _ = as_mediator(db, user, id)
  saved_round(db, id, number)
}

// A round, and the side that the user acts for in it.
pub check Turn {
  pub readonly id: Text,
  pub readonly number: Int,
  pub readonly round: Round,
  pub readonly side: Side,
}

pub fn turn(db: State, user: User, id: Str, number: Int) -> Turn {
  :lawyer(side) =
    visit(db, user, id).capacity else fail calls.forbidden("Only a side's lawyer can do that.")
  Turn { id, number, round: saved_round(db, id, number), side }
}
