// Proofs that a stranger can't tell that a matter exists by asking for it. Nothing calls these
// functions. Each makes the same call in `db`, and in any world at all that has no such matter.
// The claims on `docket.list` and `invitations.waiting_for` cover what they get without an id.
import server/backend { Now, Tx, User }
import ../share/sides { Side }
import ./overview
import ./requests { Mutation, reply }
import ./sheets
import ./state { State }

// A lawyer who has only been invited is refused these too.
pub fn queries_hide_the_matter(
  db: State,
  elsewhere: State,
  user: User,
  now: Now,
  id: Text,
  number: Int,
) -> ProofOnly<Bool> fails nothing {
  claim result

  if is_at_table(db, user, id) or elsewhere.matters.has(id) { return proof_only(true) }
  here =
    (reply(() => overview.get(user, db, now, id)), reply(() => sheets.mine(user, db, id, number)))
  there = (
    reply(() => overview.get(user, elsewhere, now, id)),
    reply(() => sheets.mine(user, elsewhere, id, number)),
  )
  proof_only(here is (:refused(_), :refused(_)) and identical(here, there))
}

pub fn mutations_hide_the_matter(
  edit db: State,
  edit elsewhere: State,
  edit tx: Tx,
  user: User,
  now: Now,
  call: Mutation,
) -> ProofOnly<Bool> fails nothing {
  claim result

  id = call.matter_id()
  if is_at_table(db, user, id) or elsewhere.matters.has(id) { return proof_only(true) }
  if call is :answer_invitation(..)
      and not has_disabled_mediator(db, tx, id)
      and (is_invited(db, user, id, :first) or is_invited(db, user, id, :second)) {
    return proof_only(true)
  }

  here = reply(() => call.run(user, edit db, edit tx, now))
  there = reply(() => call.run(user, edit elsewhere, edit tx, now))

  // A step for each mutation keeps the search short.
  prove call is not :describe(..) or (here is :refused(_) and identical(here, there))
  prove call is not :close(..) or (here is :refused(_) and identical(here, there))
  prove call is not :answer_invitation(..) or (here is :refused(_) and identical(here, there))
  prove call is not :invite_again(..) or (here is :refused(_) and identical(here, there))
  prove call is not :save_agenda(..) or (here is :refused(_) and identical(here, there))
  prove call is not :open_round(..) or (here is :refused(_) and identical(here, there))
  prove call is not :set_deadline(..) or (here is :refused(_) and identical(here, there))
  prove call is not :call_off(..) or (here is :refused(_) and identical(here, there))
  prove call is not :save_sheet(..) or (here is :refused(_) and identical(here, there))
  prove call is not :seal(..) or (here is :refused(_) and identical(here, there))
  prove call is not :unseal(..) or (here is :refused(_) and identical(here, there))
  prove call is not :keep(..) or (here is :refused(_) and identical(here, there))
  prove call is not :answer_proposal(..) or (here is :refused(_) and identical(here, there))
  proof_only(here is :refused(_) and identical(here, there))
}

// These don't use access.stet, or a mistake there would change the rule along with the code.
fn is_at_table(db: State, user: User, id: Str) -> Bool {
  saved = db.matters.get(id) else return false
  saved.mediator_id == user.id
    or saved.seats.first.holder == :lawyer(user.id)
    or saved.seats.second.holder == :lawyer(user.id)
}

fn is_invited(db: State, user: User, id: Str, side: Side) -> Bool {
  saved = db.matters.get(id) else return false
  seat = saved.seats.of(side)
  not saved.is_closed and seat.holder is :invited and db.profiles.get(user.id)?.email == seat.email
}

fn has_disabled_mediator(db: State, tx: Tx, id: Str) -> Bool {
  db.matters.get(id) is some(saved) and tx.members.get(saved.mediator_id)?.disabled == true
}
