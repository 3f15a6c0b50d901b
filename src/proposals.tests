import tasks
import server/scenarios
import ./cast { in_round, refusal, with_proposal }
import ./main { play }
import ./matters

with scenarios

test "it takes both lawyers to settle, and nothing undoes that" {
  play(() => {
    cast = with_proposal()
    expect refusal(cast.mia, cast.answering(true)) == "Only a side's lawyer can do that."
    cast.ann.send(cast.answering(true))
    expect refusal(cast.ann, cast.answering(each(true, false)))
      == "You've already answered this proposal."
    expect cast.round(1).stage is :proposed

    cast.bo.send(cast.answering(true))
    expect cast.round(1).stage is :agreed
    expect refusal(cast.bo, cast.answering(false)) == "This matter is settled."
    expect refusal(cast.mia, cast.opening_round()) == "This matter is settled."
    expect refusal(cast.mia, Server.matters.close(cast.id)) == "This matter is settled."
    expect refusal(cast.mia, cast.calling_off(stage: :agreed)) == "That round has already ended."
  })
}

test "one decline ends the round, even at the same moment as an acceptance" {
  play(() => {
    cast = with_proposal()
    lawyers = [copy cast.ann, copy cast.bo]
    _ = simulate(
      only: [],
      () => tasks.map_index(2, i => lawyers[i].post_call(cast.answering(i == 0))),
    )
    expect cast.round(1).stage is :declined
    expect refusal(cast.bo, cast.answering(true)) == "This proposal has been declined."
    cast.mia.send(cast.opening_round())
  })
}

test "there's nothing to answer before both have sealed" {
  play(() => {
    cast = in_round()
    expect refusal(cast.ann, cast.answering(true)) == "This round has no proposal."
  })
}

test "the mediator can call off a proposal, but not without having seen that there is one" {
  play(() => {
    cast = with_proposal()
    expect cast.mia.send(cast.calling_off()) fails e and e.code == "changed_elsewhere"
    cast.mia.send(cast.calling_off(stage: :proposed))
    expect refusal(cast.ann, cast.answering(true)) == "The mediator has called this round off."
  })
}

test "if a call-off races an acceptance, just one of them counts" {
  play(() => {
    cast = with_proposal()
    (people, sent) =
      ([copy cast.mia, copy cast.bo], [cast.calling_off(stage: :proposed), cast.answering(true)])
    refusals = simulate(only: [], () => tasks.map_index(2, i => refusal(people[i], sent[i])))
    expect refusals.count(it => it is none) == 1
    expect (cast.round(1).stage is :called_off) == (refusals[0] is none)
    expect (cast.round(1).sides.second.answer is not none) == (refusals[1] is none)
  })
}
