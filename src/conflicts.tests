import server/scenarios
import ../share/clauses { Position }
import ../share/conflicts { Agenda, Conflict, Conflicts }
import ./cast {
  anns_insured_sheet, bos_insured_sheet, in_insured_round, capped, clause, conflict, days_30,
  days_45, insured, insured_clauses, refusal, seated, uncapped, uninsured,
}
import ./main { play }
import ./overview

with scenarios

test "a conflict is two of the agenda's options, from different clauses, and isn't repeated" {
  play(() => {
    cast = seated()
    attempts: List<(Conflict, Text)> = [
      (conflict(days_30, days_45), "Conflict 2 needs options from two different clauses."),
      (conflict(capped, capped), "Conflict 2 needs options from two different clauses."),
      (conflict(uninsured, capped), "Conflict 2 repeats conflict 1."),
      (Conflict { ..conflict(capped, uninsured), id: 1 }, "Conflict 2 repeats conflict 1."),
      (
        conflict(days_30, Position { clause: 1, option: 2 }),
        "Conflict 2 has to be between two of these clauses' options.",
      ),
    ]
    for (added, words) in attempts {
      saving =
        cast.saving_agenda(insured_clauses(), conflicts: [conflict(capped, uninsured), added])
      expect refusal(cast.mia, saving) == words
    }

    expect cast.mia.send(Server.overview.get(cast.id)).agenda == Agenda {}
  })
}

test "a conflict can't name an id that two options share" {
  play(() => {
    cast = seated()
    var listed = insured_clauses()
    listed[0].options[0].id = listed[1].options[0].id
    expect refusal(cast.mia, cast.saving_agenda(listed, conflicts: [conflict(capped, uninsured)]))
      == "Conflict 1 has to be between two of these clauses' options."
  })
}

// The page can't send a 21st, so this writes the call by hand.
test "the server takes at most 20 conflicts" {
  (count, status) = each((20, 200), (21, 400))
  play(() => {
    cast = seated()
    larger = [1, 2].map(id => clause(id, "Clause {id}", ["a", "b", "c", "d", "e"]))
    pairs = List.filled_by(
      count,
      i => Text("\{\"id\":{i},\"first\":{10 + i / 5},\"second\":{20 + i % 5}}"),
    )
    body = cast.mia.new_call(cast.saving_agenda(larger)).body
    (start, some(end)) = body.cut_text(`"now":{`) else panic("an edit has a `now`")
    with_pairs = end.replace(`"conflicts":[]`, "\"conflicts\":[{pairs.join(",")}]")
    expect cast.mia.post("/_calls/agenda/save", "{start}\"now\":\{{with_pairs}").status() == status
    expect cast.mia.send(Server.overview.get(cast.id)).agenda.conflicts.size
      == if status == 200 { 20 } else { 0 }
  })
}

test "conflicts are hidden while prepared, fixed for their round, and still there for the next" {
  play(() => {
    cast = seated()
    listed: Conflicts = [conflict(capped, uninsured)]
    cast.set_agenda(insured_clauses(), conflicts: listed)
    expect cast.ann.send(Server.overview.get(cast.id)).agenda == Agenda {}
    cast.mia.send(cast.opening_round())
    cast.call_off()
    expect cast.mia.send(Server.overview.get(cast.id)).agenda.conflicts == listed

    cast.set_agenda(insured_clauses(), conflicts: [conflict(uncapped, insured)])
    shown = cast.bo.send(Server.overview.get(cast.id))
    expect shown.rounds[0].conflicts == listed and shown.agenda == Agenda {}
  })
}

test "a window that shows older conflicts can neither open a round nor save" {
  play(() => {
    cast = seated()
    cast.set_agenda(insured_clauses())
    (opening, saving) = (cast.opening_round(), cast.saving_agenda(insured_clauses()[..2]))
    cast.set_agenda(insured_clauses(), conflicts: [conflict(capped, uninsured)])
    expect cast.mia.send(opening) fails e and e.code == "changed_elsewhere"
    expect cast.mia.send(saving) fails e and e.code == "changed_elsewhere"
  })
}

test "a proposal never has both options of a conflict" {
  play(() => {
    cases: List<(List<Position>, List<Int>)> = [([], [1, 0, 0]), ([days_45], [2, 0, 0])]
    (red_lines, package) = cases[each(0, 1)]
    cast = in_insured_round(conflicts: [conflict(capped, uninsured)])
    cast.seal(cast.ann, anns_insured_sheet(red_lines: red_lines))
    cast.seal(cast.bo, bos_insured_sheet())
    expect cast.round(1).outcome == some(:proposal(package))
  })
}

test "a seal is judged by the possible packages" {
  play(() => {
    cast = in_insured_round(conflicts: [conflict(capped, uninsured)])
    expect refusal(cast.ann, cast.sealing(cast.ann, anns_insured_sheet(minimum: 101)))
      == "Your best package is worth 100, so none can meet this minimum."
    hopeless = anns_insured_sheet(red_lines: [uncapped, insured], minimum: 0)
    expect refusal(cast.ann, cast.sealing(cast.ann, hopeless))
      == "Your red lines leave no possible package."
  })
}

test "an agenda with no possible package can be saved, but no round opens on it" {
  play(() => {
    cast = seated()
    pairs = [capped, uncapped].flat_map(it => [conflict(it, insured), conflict(it, uninsured)])
    cast.set_agenda(insured_clauses(), conflicts: pairs)
    expect refusal(cast.mia, cast.opening_round()) == "These conflicts leave no possible package."
    cast.set_agenda(insured_clauses(), conflicts: pairs[..3])
    expect refusal(cast.mia, cast.opening_round()) is none
  })
}
