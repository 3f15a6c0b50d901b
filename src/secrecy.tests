// Each of these plays a scene twice, changing only Ann's points. The outsiders then make every call
// that the server has, and the test fails if any of their replies differ.
import server/scenarios { anonymous }
import server/two_worlds
import ./account { signed_in }
import ./agenda
import ./cast { Cast, anns_sheet, bos_sheet, in_round, refusal, sample_clauses }
import ./main { play }
import ./reset
import ./round { Outcome }

with scenarios

// The test only compares calls that it can get to work, and these are refused at some stages. So
// each outsider sends them here, where the refusals are compared too.
fn try_other_calls(cast: Cast, outsiders: [scenarios.TestClient]) {
  for outsider in outsiders {
    _ = refusal(outsider, Server.sheets.save(cast.id, 1, Edit.of(anns_sheet(), bos_sheet())))
    _ = refusal(outsider, Server.sheets.unseal(cast.id, 1))
    _ = refusal(outsider, Server.agenda.save(cast.id, Edit.of(sample_clauses(), sample_clauses())))
    _ = refusal(outsider, cast.opening_round())
    _ = refusal(outsider, cast.answering(true))
    _ = refusal(outsider, Server.reset.set_password("a-code", "a-password"))
  }
}

test "nobody else can tell that a lawyer has saved a draft" {
  set_time_limit(5m)
  two_worlds.run(play, worlds => {
    cast = in_round()
    outsiders = [copy cast.bo, copy cast.mia, signed_in("admin"), anonymous()]
    saving = Server.sheets.save(cast.id, 1, cast.change(cast.ann, anns_sheet()))
    _ = worlds.secretly(owner: cast.ann, outsiders: outsiders, () => cast.ann.post_call(saving))
    cast.seal(cast.bo, bos_sheet())
    try_other_calls(cast, outsiders)
  })
}

test "a round that fails by one point looks the same as one that fails by a mile" {
  set_time_limit(5m)
  expect_alike(
    anns_sheet(minimum: 86),
    Sheet { points: [[100, 0, 0], [100, 0]], minimum: 200 },
    :no_deal,
  )
}

test "a proposal tells nothing more about the points that led to it" {
  set_time_limit(5m)
  expect_alike(anns_sheet(), Sheet { points: [[7, 99, 3], [88, 1]], minimum: 187 }, :proposal([
    1, 0,
  ]))
}

fn expect_alike(one: Sheet, another: Sheet, outcome: Outcome) {
  two_worlds.run(play, worlds => {
    cast = in_round()
    outsiders = [copy cast.bo, copy cast.mia]
    _ = worlds.secretly_either(
      owner: cast.ann,
      outsiders: outsiders,
      () => cast.ann.post_call(cast.sealing(cast.ann, one)),
      () => cast.ann.post_call(cast.sealing(cast.ann, another)),
    )
    cast.seal(cast.bo, bos_sheet())
    expect cast.round(1).outcome == outcome
    try_other_calls(cast, outsiders)
  })
}
