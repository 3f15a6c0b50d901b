import tasks
import server/scenarios { kill, served_routes, start, wait }
import ./account { joined }
import ../share/clauses { Position }
import ./cast {
  anns_insured_sheet, anns_sheet, bos_insured_sheet, bos_sheet, capped, clause, days_30, days_60,
  in_insured_round, in_round, insured, refusal, uncapped, uninsured,
}
import ./main { play }
import ./round { Outcome }

with scenarios

test "a round has its result at the second seal, even with a restart in between" {
  play(() => {
    cast = in_round()
    cast.seal(cast.ann, anns_sheet())
    _ = cast.bo.send(Server.sheets.save(cast.id, 1, cast.change(cast.bo, bos_sheet())))
    expect cast.round(1).outcome is none
    kill()
    start([])
    expect cast.bo.send(Server.sheets.mine(cast.id, 1)).sheet == bos_sheet()
    cast.seal(cast.bo, bos_sheet())
    expect cast.round(1).outcome == some(:proposal([1, 0]))
  })
}

test "there's no deal if no package meets both minimums" {
  play(() => {
    cast = in_round()
    cast.seal(cast.ann, anns_sheet(minimum: 86))
    cast.seal(cast.bo, bos_sheet())
    expect cast.round(1).outcome == some(:no_deal)
  })
}

test "two seals at the same moment both count" {
  play(() => {
    cast = in_round()
    lawyers = [copy cast.ann, copy cast.bo]
    seals = [cast.sealing(cast.ann, anns_sheet()), cast.sealing(cast.bo, bos_sheet())]
    simulate(only: [], () => { _ = tasks.map_index(2, i => lawyers[i].send(seals[i])) })
    expect cast.round(1).outcome == some(:proposal([1, 0]))
  })
}

test "if an unseal races the other side's seal, there's a result only if the unseal is refused" {
  play(() => {
    cast = in_round()
    cast.seal(cast.ann, anns_sheet())
    sealing = cast.sealing(cast.bo, bos_sheet())
    replies = simulate(only: [], () => tasks.map_index(2, i => {
      if i == 0 {
        cast.ann.post_call(Server.sheets.unseal(cast.id, 1))
      } else {
        cast.bo.post_call(sealing)
      }
    }))

    expect (cast.round(1).outcome is not none) == replies[0].contains("this round has its result")
  })
}

test "a seal and its result are saved together, whatever fails" {
  play(() => {
    cast = in_round()
    cast.seal(cast.ann, anns_sheet())
    (bo, sealing) =
      (cast.bo.with_header("idempotency-key", "k1"), cast.sealing(cast.bo, bos_sheet()))
    _ = simulate(() => bo.post_call(sealing))
    _ = bo.send(sealing)
    expect cast.round(1).outcome == some(:proposal([1, 0]))
  })
}

test "sealed points change only after an unseal, and never once there's a result" {
  play(() => {
    cast = in_round()
    cast.seal(cast.ann, anns_sheet(minimum: 100))
    expect refusal(cast.ann, cast.sealing(cast.ann, anns_sheet()))
      == "Your points are sealed. Unseal them to make a change."
    cast.ann.send(Server.sheets.unseal(cast.id, 1))
    cast.seal(cast.bo, bos_sheet())
    expect cast.round(1).outcome is none

    cast.seal(cast.ann, anns_sheet())
    too_late = "Both sides have sealed, and this round has its result."
    expect refusal(cast.ann, Server.sheets.unseal(cast.id, 1)) == too_late
    expect refusal(cast.ann, cast.sealing(cast.ann, anns_sheet(minimum: 0))) == too_late
  })
}

test "a window that shows an older draft can neither seal nor save" {
  play(() => {
    cast = in_round()
    cast.save(cast.ann, anns_sheet())
    cast.seal(cast.bo, bos_sheet())

    // The old window may send the draft as it stands, or with an edit.
    stale = cast.change(cast.ann, anns_sheet(minimum: each(45, 10)))
    cast.save(cast.ann, anns_sheet(minimum: 86))
    expect cast.ann.send(Server.sheets.seal(cast.id, 1, stale)) fails e
      and e.code == "changed_elsewhere"
    expect cast.ann.send(Server.sheets.save(cast.id, 1, stale)) fails e
      and e.code == "changed_elsewhere"
    expect cast.ann.send(Server.sheets.mine(cast.id, 1)).sheet == anns_sheet(minimum: 86)
    expect cast.round(1).sides.first.sealed_at is none and cast.round(1).outcome is none
  })
}

test "the result comes from the sheet that's sealed, and not from the draft before it" {
  play(() => {
    cast = in_round()
    cast.seal(cast.bo, bos_sheet())
    cast.save(cast.ann, anns_sheet())
    cast.seal(cast.ann, anns_sheet(minimum: 86))
    expect cast.round(1).outcome == some(:no_deal)
  })
}

test "if two windows seal at once, just one of them counts" {
  play(() => {
    cast = in_round()
    cast.seal(cast.bo, bos_sheet())
    sent = [anns_sheet(), anns_sheet(minimum: 86)]
    seals = sent.map(sheet => cast.sealing(cast.ann, sheet))
    refusals = simulate(only: [], () => tasks.map_index(2, i => refusal(cast.ann, seals[i])))
    expect refusals.count(it => it is none) == 1
    winner = if refusals[0] is none { 0 } else { 1 }
    expect cast.ann.send(Server.sheets.mine(cast.id, 1)).sheet == sent[winner]
    expect cast.round(1).stage == if winner == 0 { :proposed } else { :no_deal }
  })
}

test "a sheet has to fit the round, and its minimum has to be within reach" {
  play(() => {
    cast = in_round()
    short = Sheet { points: [[1, 2], [3, 4]], minimum: 0 }
    expect refusal(cast.ann, cast.sealing(cast.ann, short))
      == "Those points don't match this round's options."
    expect refusal(cast.ann, cast.sealing(cast.ann, anns_sheet(minimum: 101)))
      == "Your best package is worth 100, so none can meet this minimum."
    expect cast.ann.send(Server.sheets.mine(cast.id, 1)).sheet.minimum == 0

    cast.save(cast.ann, anns_sheet(minimum: 101))
    expect cast.ann.send(Server.sheets.mine(cast.id, 1)).sheet.minimum == 101
  })
}

test "nobody seals after the deadline, until it's extended" {
  play(() => {
    cast = in_round()
    opened_at = cast.round(1).opened_at
    cast.mia.send(Server.rounds.set_deadline(cast.id, 1, opened_at + 1h))
    wait(1h)
    sealing = cast.sealing(cast.ann, anns_sheet())
    expect refusal(cast.ann, sealing) == "The deadline has passed. Ask the mediator to extend it."
    cast.mia.send(Server.rounds.set_deadline(cast.id, 1, opened_at + 2h))
    expect refusal(cast.ann, sealing) is none
  })
}

test "no call seals a draft after the deadline, until that's removed" {
  play(() => {
    cast = in_round()
    cast.mia.send(Server.rounds.set_deadline(cast.id, 1, cast.round(1).opened_at + 1h))
    cast.seal(cast.ann, anns_sheet())
    cast.save(cast.bo, bos_sheet())
    wait(1h)

    // This also finds calls that are added later, if they take a round, with or without a sheet.
    bodies = [
      cast.bo.new_call(Server.sheets.unseal(cast.id, 1)).body,
      cast.bo.new_call(cast.sealing(cast.bo, bos_sheet())).body,
    ]
    paths = served_routes().map(it => it.1).filter(path => path.starts_with("/_calls/sheets/"))
    expect paths.has("/_calls/sheets/seal")
    for path in paths {
      for body in bodies {
        expect cast.bo.post(path, body).status() < 500
        expect cast.round(1).sides.second.sealed_at is none and cast.round(1).outcome is none
      }
    }

    cast.mia.send(Server.rounds.set_deadline(cast.id, 1, none))
    cast.seal(cast.bo, bos_sheet())
    expect cast.round(1).outcome == some(:proposal([1, 0]))
  })
}

test "only the lawyers have sheets" {
  play(() => {
    cast = in_round()
    callers = [
      (copy cast.mia, "Only a side's lawyer can do that."),
      (joined("cy"), "There's no such matter among yours."),
    ]
    for (caller, words) in callers {
      expect refusal(caller, Server.sheets.mine(cast.id, 1)) == words
      expect refusal(caller, cast.sealing(cast.ann, anns_sheet())) == words
      expect refusal(caller, Server.sheets.unseal(cast.id, 1)) == words
    }
  })
}

test "a new round starts from a lawyer's own last points, for the options that read the same" {
  play(() => {
    cast = in_round()
    cast.seal(cast.ann, anns_sheet())
    for number in 1..=2 {
      cast.call_off(number)
      cast.open_round_on([
        clause(2, "Liability", ["Uncapped", "Capped"]),
        clause(1, "Payment", ["90 days", "45 days"]),
        clause(3, "Notice", ["30 days", "45 days"]),
      ])
    }

    expect cast.ann.send(Server.sheets.mine(cast.id, 3)) == Worksheet {
      sheet: Sheet { points: [[0, 60], [0, 25], [0, 0]], minimum: 45 },
      carried_from: 1,
      unscored: [(1, 0), (2, 0), (2, 1)],
      revision: Revision { earlier_best: 100 },
    }

    expect cast.bo.send(Server.sheets.mine(cast.id, 3))
      == Worksheet { sheet: Sheet { points: [[0, 0], [0, 0], [0, 0]], minimum: 0 } }
  })
}

test "the points that are carried are the latest, even if they were only a draft" {
  play(() => {
    cast = in_round()
    for number in 1..=2 {
      if number == 1 {
        cast.seal(cast.bo, bos_sheet())
      } else {
        cast.save(cast.bo, bos_sheet(minimum: 7), 2)
      }

      cast.call_off(number)
      cast.mia.send(cast.opening_round())
    }

    expect cast.bo.send(Server.sheets.mine(cast.id, 3))
      == Worksheet { sheet: bos_sheet(minimum: 7), carried_from: 2 }
  })
}

// ## Keeping points after a call-off

test "kept points count as the last saved, whether or not the next round has opened" {
  is_open = each(false, true)
  play(() => {
    cast = in_round()
    cast.seal(cast.bo, bos_sheet())
    cast.save(cast.ann, anns_sheet(minimum: 7))
    cast.call_off()
    if is_open { cast.mia.send(cast.opening_round()) }
    ended = cast.round(1)
    _ = cast.ann.send(cast.keeping(cast.ann, anns_sheet()))
    kill()
    start([])
    if not is_open { cast.mia.send(cast.opening_round()) }
    expect cast.ann.send(Server.sheets.mine(cast.id, 2))
      == Worksheet { sheet: anns_sheet(), carried_from: 1 }
    expect cast.round(1) == ended
  })
}

test "only a lawyer keeps points, for a round that was called off before they sealed" {
  play(() => {
    cast = in_round()
    cast.seal(cast.bo, bos_sheet())
    keeping = cast.keeping(cast.ann, anns_sheet())
    expect refusal(cast.ann, keeping) == "This round hasn't been called off."
    cast.call_off()
    expect refusal(cast.mia, keeping) == "Only a side's lawyer can do that."
    expect refusal(cast.ann, cast.keeping(cast.ann, Sheet { points: [[1, 2]], minimum: 0 }))
      == "Those points don't match this round's options."
    expect refusal(cast.bo, cast.keeping(cast.bo, bos_sheet(minimum: 7)))
      == "You sealed your points in this round, so they can't change."
    expect cast.bo.send(Server.sheets.mine(cast.id, 1)).sheet == bos_sheet()
  })
}

test "a window that shows an older draft can't keep its points" {
  play(() => {
    cast = in_round()
    stale = cast.keeping(cast.ann, anns_sheet())
    cast.save(cast.ann, anns_sheet(minimum: 86))
    cast.call_off()
    expect cast.ann.send(stale) fails e and e.code == "changed_elsewhere"
  })
}

test "a lawyer can't keep points once they've saved in any later round, though the other can" {
  later = each(2, 3)
  play(() => {
    cast = in_round()
    for number in 2..=3 {
      cast.call_off(number - 1)
      cast.mia.send(cast.opening_round())
      if number == later { cast.save(cast.ann, anns_sheet(minimum: 86), number) }
    }

    expect refusal(cast.ann, cast.keeping(cast.ann, anns_sheet()))
      == "You've already saved points in a later round."
    expect refusal(cast.bo, cast.keeping(cast.bo, bos_sheet())) is none
  })
}

test "if one window keeps points as another seals the next round, just one of them counts" {
  play(() => {
    cast = in_round()
    cast.call_off()
    cast.mia.send(cast.opening_round())
    sent = [anns_sheet(), anns_sheet(minimum: 86)]
    both = [cast.keeping(cast.ann, sent[0]), cast.sealing(cast.ann, sent[1], 2)]
    refusals = simulate(only: [], () => tasks.map_index(2, i => refusal(cast.ann, both[i])))
    expect refusals.count(it => it is none) == 1
    winner = if refusals[0] is none { 0 } else { 1 }
    expect cast.ann.send(Server.sheets.mine(cast.id, 2)).sheet == sent[winner]
  })
}

// ## Red lines

test "a proposal crosses neither side's red lines" {
  play(() => {
    cases: List<(Sheet, Sheet, Outcome)> = [
      (anns_insured_sheet(), bos_insured_sheet(), :proposal([2, 0, 1])),
      (anns_insured_sheet(red_lines: [days_60]), bos_insured_sheet(), :proposal([1, 0, 0])),
      (anns_insured_sheet(), bos_insured_sheet(red_lines: [capped]), :proposal([1, 1, 1])),
      (anns_insured_sheet(red_lines: [uncapped]), bos_insured_sheet(red_lines: [capped]), :no_deal),
    ]
    (anns, bos, outcome) = cases[each(0..4)]
    cast = in_insured_round()
    cast.seal(cast.ann, anns)
    kill()
    start([])
    cast.seal(cast.bo, bos)
    expect cast.round(1).outcome == outcome
  })
}

test "a minimum that a red line puts out of reach can be saved, but not sealed" {
  play(() => {
    cast = in_insured_round()
    too_high = anns_insured_sheet(red_lines: [days_30], minimum: 116)
    cast.save(cast.ann, too_high)
    expect refusal(cast.ann, cast.sealing(cast.ann, too_high))
      == "Your best package is worth 115, so none can meet this minimum."
    cast.seal(cast.ann, anns_insured_sheet(red_lines: [days_30], minimum: 115))
    cast.seal(cast.bo, bos_insured_sheet())
    expect cast.round(1).outcome == some(:proposal([1, 0, 1]))
  })
}

test "red lines that leave nothing can be saved or kept, but not sealed" {
  play(() => {
    cast = in_insured_round()
    hopeless = anns_insured_sheet(red_lines: [insured, uninsured], minimum: 0)
    cast.save(cast.ann, hopeless)
    expect refusal(cast.ann, cast.sealing(cast.ann, hopeless))
      == "Your red lines leave no possible package."
    cast.call_off()
    expect cast.bo.send(cast.keeping(cast.bo, hopeless)) == hopeless
  })
}

test "each red line has to be on a different one of the round's options" {
  play(() => {
    cast = in_insured_round()
    for (i, j) in [(3, 0), (1, 2), (-1, 0), (0, -1), (0, 2)] {
      sheet = anns_insured_sheet(red_lines: [days_60, Position { clause: i, option: j }])
      expect refusal(cast.ann, Server.sheets.save(cast.id, 1, cast.change(cast.ann, sheet)))
        == "Those points don't match this round's options."
    }
  })
}

test "a window that doesn't show a saved red line can't seal, save or keep" {
  play(() => {
    cast = in_insured_round()
    cast.save(cast.ann, anns_insured_sheet())
    stale = cast.change(cast.ann, anns_insured_sheet())
    cast.save(cast.ann, anns_insured_sheet(red_lines: [days_60]))
    expect cast.ann.send(Server.sheets.seal(cast.id, 1, stale)) fails e
      and e.code == "changed_elsewhere"
    expect cast.ann.send(Server.sheets.save(cast.id, 1, stale)) fails e
      and e.code == "changed_elsewhere"
    cast.call_off()
    expect cast.ann.send(Server.sheets.keep(cast.id, 1, stale)) fails e
      and e.code == "changed_elsewhere"
  })
}
