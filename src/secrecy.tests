// Each of these plays a scene twice, changing only one lawyer's points. The outsiders then make
// every call that the server has, and the test fails if any of their replies differ.
import server/scenarios { anonymous }
import server/two_worlds
import ./account { signed_in }
import ./agenda
import ./cast {
  Cast, anns_insured_sheet, bos_insured_sheet, capped, in_insured_round, uncapped, anns_sheet,
  bos_sheet, in_round, refusal, sample_agenda,
}
import ./main { play }
import ./reset
import ./round { Outcome }

with scenarios

// The test only compares calls that it can get to work, and these are refused at some stages. So
// each outsider sends them here, where the refusals are compared too.
fn try_other_calls(cast: Cast, outsiders: [scenarios.TestClient], number: Int = 1) {
  for outsider in outsiders {
    _ = refusal(outsider, Server.sheets.save(cast.id, number, Edit.of(anns_sheet(), bos_sheet())))
    _ = refusal(outsider, Server.sheets.keep(cast.id, number, Edit.of(anns_sheet(), bos_sheet())))
    _ = refusal(outsider, Server.sheets.unseal(cast.id, number))
    _ = refusal(outsider, Server.agenda.save(cast.id, Edit.of(sample_agenda(), sample_agenda())))
    _ = refusal(outsider, cast.opening_round())
    _ = refusal(outsider, cast.answering(true, number))
    _ = refusal(outsider, Server.reset.set_password("a-code", "a-password"))
  }
}

test "nobody else can tell that a lawyer has saved a draft" {
  set_time_limit(5m)
  two_worlds.run(play, worlds => {
    cast = in_round()
    outsiders = [copy cast.bo, copy cast.mia, signed_in("admin"), anonymous()]
    saving = Server.sheets.save(cast.id, 1, cast.change(cast.ann, anns_sheet()))
    _ = worlds.secretly(owner: cast.ann, outsiders: outsiders, () => cast.ann.post_call(saving))
    cast.seal(cast.bo, bos_sheet())
    try_other_calls(cast, outsiders)
  })
}

test "nobody else can tell that a lawyer has kept their points" {
  set_time_limit(5m)
  two_worlds.run(play, worlds => {
    cast = in_round()
    cast.call_off()
    outsiders = [copy cast.bo, copy cast.mia]
    keeping = cast.keeping(cast.ann, anns_sheet())
    _ = worlds.secretly(owner: cast.ann, outsiders: outsiders, () => cast.ann.post_call(keeping))
    _ = cast.bo.send(cast.keeping(cast.bo, bos_sheet()))
    try_other_calls(cast, outsiders)
  })
}

test "a round that fails by one point looks the same as one that fails by a mile" {
  set_time_limit(5m)
  expect_alike(
    anns_sheet(minimum: 86),
    Sheet { points: [[100, 0, 0], [100, 0]], minimum: 200 },
    :no_deal,
  )
}

test "a proposal tells nothing more about the points that led to it" {
  set_time_limit(5m)
  expect_alike(anns_sheet(), Sheet { points: [[7, 99, 3], [88, 1]], minimum: 187 }, :proposal([
    1, 0,
  ]))
}

fn expect_alike(one: Sheet, another: Sheet, outcome: Outcome) {
  two_worlds.run(play, worlds => {
    cast = in_round()
    outsiders = [copy cast.bo, copy cast.mia]
    _ = worlds.secretly_either(
      owner: cast.ann,
      outsiders: outsiders,
      () => cast.ann.post_call(cast.sealing(cast.ann, one)),
      () => cast.ann.post_call(cast.sealing(cast.ann, another)),
    )
    cast.seal(cast.bo, bos_sheet())
    expect cast.round(1).outcome == outcome
    try_other_calls(cast, outsiders)
  })
}

// ## The second side, and later rounds

// Round 1 has ended in no deal, and round 2 is open.
fn in_round_after_no_deal() -> Cast {
  cast = in_round()
  cast.seal(cast.ann, anns_sheet(minimum: 86))
  cast.seal(cast.bo, bos_sheet())
  cast.mia.send(cast.opening_round())
  cast
}

test "nobody else can tell that the second side has saved a draft in a later round" {
  set_time_limit(5m)
  two_worlds.run(play, worlds => {
    cast = in_round_after_no_deal()
    outsiders = [copy cast.ann, copy cast.mia]
    saving = Server.sheets.save(cast.id, 2, cast.change(cast.bo, bos_sheet(minimum: 5), 2))
    _ = worlds.secretly(owner: cast.bo, outsiders: outsiders, () => cast.bo.post_call(saving))
    cast.save(cast.ann, anns_sheet(), 2)
    cast.seal(cast.ann, anns_sheet(), 2)
    try_other_calls(cast, outsiders, 2)
  })
}

test "a later round's result tells nothing more about the second side, which seals last" {
  set_time_limit(5m)

  // Of the packages that Ann accepts, Bo's best is worth 85 to him.
  (one, another, outcome) = each(
    (
      bos_sheet(minimum: 86),
      Sheet { points: [[0, 0, 100], [0, 100]], minimum: 200 },
      Outcome.no_deal,
    ),
    (
      bos_sheet(),
      Sheet { points: [[0, 100, 0], [100, 0]], minimum: 200 },
      Outcome.proposal([1, 0]),
    ),
  )

  two_worlds.run(play, worlds => {
    cast = in_round_after_no_deal()
    outsiders = [copy cast.ann, copy cast.mia]
    cast.seal(cast.ann, anns_sheet(), 2)
    _ = worlds.secretly_either(
      owner: cast.bo,
      outsiders: outsiders,
      () => cast.bo.post_call(cast.sealing(cast.bo, one, 2)),
      () => cast.bo.post_call(cast.sealing(cast.bo, another, 2)),
    )
    expect cast.round(2).outcome == outcome
    try_other_calls(cast, outsiders, 2)
  })
}

test "the second side's points stay secret when they're carried into the next round" {
  set_time_limit(5m)
  two_worlds.run(play, worlds => {
    cast = in_round()
    outsiders = [copy cast.ann, copy cast.mia]
    another = Sheet { points: [[9, 8, 7], [6, 5]], minimum: 4 }
    _ = worlds.secretly_either(
      owner: cast.bo,
      outsiders: outsiders,
      () => cast.bo.post_call(cast.sealing(cast.bo, bos_sheet())),
      () => cast.bo.post_call(cast.sealing(cast.bo, another)),
    )

    // Ann has saved nothing, so Bo's is the only sheet that there is to carry.
    cast.call_off()
    cast.mia.send(cast.opening_round())
    try_other_calls(cast, outsiders, 2)
  })
}

// ## Red lines

test "nobody else can tell that a saved or a sealed sheet has a red line" {
  set_time_limit(5m)
  is_sealing = each(false, true)
  two_worlds.run(play, worlds => {
    cast = in_insured_round()
    outsiders = [copy cast.bo, copy cast.mia]
    sending = [anns_insured_sheet(), anns_insured_sheet(red_lines: [uncapped])].map(sheet => {
      if is_sealing {
        cast.sealing(cast.ann, sheet)
      } else {
        Server.sheets.save(cast.id, 1, cast.change(cast.ann, sheet))
      }
    })

    _ = worlds.secretly_either(
      owner: cast.ann,
      outsiders: outsiders,
      () => cast.ann.post_call(sending[0]),
      () => cast.ann.post_call(sending[1]),
    )

    // The test also has Bo seal this, which has the same result with or without Ann's red line.
    cast.save(cast.bo, bos_insured_sheet())
    try_other_calls(cast, outsiders)
  })
}

test "to the mediator, red lines that clash look the same as minimums that are too high" {
  set_time_limit(5m)
  two_worlds.run(play, worlds => {
    cast = in_insured_round()
    outsiders = [copy cast.mia]
    _ = worlds.secretly_either(
      owner: cast.ann,
      outsiders: outsiders,
      () => cast.ann.post_call(cast.sealing(cast.ann, anns_insured_sheet(red_lines: [uncapped]))),
      () => cast.ann.post_call(cast.sealing(cast.ann, anns_insured_sheet(minimum: 130))),
    )
    has_red_lines = not cast.ann.send(Server.sheets.mine(cast.id, 1)).sheet.red_lines.is_empty()
    cast.seal(
      cast.bo,
      if has_red_lines {
        bos_insured_sheet(red_lines: [capped])
      } else {
        bos_insured_sheet(minimum: 100)
      },
    )
    expect cast.round(1).outcome == some(:no_deal)
    try_other_calls(cast, outsiders)
  })
}
