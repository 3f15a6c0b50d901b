// The mutations that name a matter, as values, so that one proof can cover them all. Only proofs
// use this. Add a case for each new export of that kind.
import calls { Edit, Seen }
import server/backend { Now, Tx, User }
import ../share/conflicts { Agenda }
import ../share/scoring { Sheet }
import ../share/sides { Side }
import ./agenda
import ./invitations { Invitation }
import ./matter { Heading }
import ./matters { Invitee }
import ./proposals
import ./round { Note, Standing }
import ./rounds
import ./sheets
import ./state { State }

pub type Mutation =
  | describe(id: Text, change: Edit<Heading>)
  | close(id: Text)
  | answer_invitation(seen: Seen<Invitation>, accepts: Bool)
  | invite_again(id: Text, side: Side, invitee: Invitee)
  | save_agenda(id: Text, change: Edit<Agenda>)
  | open_round(id: Text, seen: Seen<Agenda>, note: Note, deadline: Moment?)
  | set_deadline(id: Text, number: Int, deadline: Moment?)
  | call_off(id: Text, number: Int, seen: Seen<Standing>)
  | save_sheet(id: Text, number: Int, change: Edit<Sheet>)
  | seal(id: Text, number: Int, change: Edit<Sheet>)
  | unseal(id: Text, number: Int)
  | keep(id: Text, number: Int, change: Edit<Sheet>)
  | answer_proposal(id: Text, number: Int, accepts: Bool)

pub fn Mutation.matter_id(self) -> Text {
  match self {
    :answer_invitation(seen, _) => seen.value.id
    :describe(id, ..) | :close(id) | :invite_again(id, ..) | :save_agenda(id, ..) => id
    :open_round(id, ..) | :set_deadline(id, ..) | :call_off(id, ..) => id
    :save_sheet(id, ..) | :seal(id, ..) | :unseal(id, ..) | :keep(id, ..) => id
    :answer_proposal(id, ..) => id
  }
}

// A refusal could give a secret away too, so those are compared as well.
pub type Reply<T, E> = answered(T) | refused(E)

pub fn reply<T, E>(call: fn() -> T fails E) -> Reply<T, E> {
  :answered(call() catch failure { return :refused(failure) })
}

pub type Returned = done | heading(Heading) | agenda(Agenda) | sheet(Sheet)

pub fn Mutation.run(self, user: User, edit db: State, edit tx: Tx, now: Now) -> Returned {
  match self {
    :describe(id, change) => :heading(matters.describe(user, edit db, now, id, change))
    :close(id) => done(matters.close(user, edit db, now, id))
    :answer_invitation(seen, accepts) =>
      done(invitations.answer(user, edit db, edit tx, seen, accepts))
    :invite_again(id, side, invitee) =>
      done(invitations.send_again(user, edit db, edit tx, id, side, invitee))
    :save_agenda(id, change) => :agenda(agenda.save(user, edit db, now, id, change))
    :open_round(id, seen, note, deadline) =>
      done(rounds.open(user, edit db, edit tx, id, seen, note, deadline))
    :set_deadline(id, number, deadline) =>
      done(rounds.set_deadline(user, edit db, edit tx, id, number, deadline))
    :call_off(id, number, seen) => done(rounds.call_off(user, edit db, edit tx, id, number, seen))
    :save_sheet(id, number, change) => :sheet(sheets.save(user, edit db, now, id, number, change))
    :seal(id, number, change) =>
      :sheet(sheets.seal(user, edit db, edit tx, now, id, number, change))
    :unseal(id, number) => done(sheets.unseal(user, edit db, now, id, number))
    :keep(id, number, change) => :sheet(sheets.keep(user, edit db, now, id, number, change))
    :answer_proposal(id, number, accepts) =>
      done(proposals.answer(user, edit db, edit tx, now, id, number, accepts))
  }
}

// A mutation that starts to return something won't fit here, so its reply can't go uncompared.
fn done(_: ()) -> Returned { :done }
