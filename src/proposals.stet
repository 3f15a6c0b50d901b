// Answering a proposal.
import calls
import server/backend { Now, Tx, User }
import ./access
import ./activity
import ./news
import ./round { Answer, Round }
import ./state { State }

// A round's proposal never changes, so its number says exactly what's being answered.
export mutation answer(
  user: User,
  edit db: State,
  edit tx: Tx,
  now: Now,
  id: Text,
  number: Int,
  accepts: Bool,
) {
  // A lawyer who hasn't answered an open proposal can, and it's saved as they gave it.
  claim if (old db).matters.row(id)?.capacity_of(user.id) is some(:lawyer(side))
      and (old db).rounds.row((id, number)) is some(open)
      and open.stage() is :proposed
      and open.sides.of(side).answer is none {
    succeeds and db.rounds.row((id, number))?.sides.of(side).answer?.accepts == accepts
  }

  turn = access.turn(db, user, id, number)
  check_proposed(turn.round)
  if turn.round.sides.of(turn.side).answer is not none {
    fail calls.invalid("You've already answered this proposal.")
  }

  var current = copy turn.round
  current.sides.of(turn.side).answer = Answer { accepts, at: now }
  activity.record(edit db, id, now)
  db.rounds.put((id, number), current)
  news.announce(db, edit tx, id, :proposal_answered)
}

fn check_proposed(current: Round) {
  match current.stage() {
    :proposed => {}
    :scoring | :no_deal => fail calls.invalid("This round has no proposal.")
    :declined => fail calls.invalid("This proposal has been declined.")
    :agreed => fail calls.invalid("This matter is settled.")
    :called_off => fail calls.invalid("The mediator has called this round off.")
  }
}
