// What becomes of a lawyer's unsaved points when their round is called off.
import test_tabs { BrowserTab, css }
import server/scenarios { checkpoint, wait }
import ../cast { anns_sheet, bos_sheet, in_round }
import ../main { play }
import ../sheets
import ./page { enter_anns_sheet, figures }

with scenarios, test_tabs

test "a lawyer keeps or discards their unsaved points, and nobody else can tell" {
  (choice, expected) =
    each(("Keep for the next round", "40 25 0 60 0 45"), ("Discard", "0 0 0 0 0 0"))
  play(() => {
    cast = in_round()
    cast.seal(cast.bo, bos_sheet())
    ann = cast.open_tab(cast.ann)
    enter_anns_sheet(ann, only_sliders: true)
    cast.call_off()
    cast.mia.send(cast.opening_round())
    others = [cast.open_tab(cast.mia), cast.open_tab(cast.bo)]
    wait(10s)
    (screens, since) = (others.map(tab => tab.screen()), checkpoint())

    ann.click(choice)
    wait(10s)
    expect ann.texts(css("[role=tab][aria-selected=true]")) == ["Round 2"]
    expect figures(ann) == expected and cast.round(2).sides.first.sealed_at is none
    expect cast.round(1).stage is :called_off and cast.round(1).outcome is none
    expect others.map(tab => tab.screen()) == screens and since.outgoing_calls("MAIL").is_empty()
  })
}

// Where a lawyer may be as their round is called off.
type Attention = on_the_form | in_an_earlier_round | confirming_a_seal | in_another_window | offline

const attentions: List<Attention> = Attention.all

fn Attention.during(self, tab: BrowserTab, news: fn()) {
  match self {
    :on_the_form => {}
    :in_an_earlier_round => tab.click("Round 1")
    :confirming_a_seal => tab.click("Seal my points")
    :in_another_window => tab.hide()
    :offline => tab.set_network(:offline)
  }

  news()
  wait(5s)
  match self {
    :on_the_form | :in_an_earlier_round => {}
    :confirming_a_seal => tab.click("Seal")
    :in_another_window => tab.show()
    :offline => tab.set_network(:ok)
  }

  wait(10s)
}

test "unsaved points can be kept wherever their lawyer was, and however far the matter has gone" {
  set_time_limit(2m)
  (attention, later_rounds) = (each(attentions), each(0, 1, 2))
  play(() => {
    cast = in_round()
    cast.save(cast.ann, bos_sheet())
    cast.call_off()
    cast.mia.send(cast.opening_round())
    tab = cast.open_tab(cast.ann)
    tab.type("Payment: 30 days", "7")
    tab.type("Slider for your minimum", "12")
    attention.during(tab, () => {
      cast.call_off(2)
      if later_rounds >= 1 { cast.mia.send(cast.opening_round()) }
      if later_rounds == 2 {
        cast.call_off(3)
        cast.mia.send(cast.opening_round())
      }
    })

    tab.click("Keep for the next round")
    if later_rounds == 0 { cast.mia.send(cast.opening_round()) }
    expect figures(cast.open_tab(cast.ann)) == "7 50 80 5 30 12"
  })
}

test "there's nothing to keep once the points are saved, kept or discarded" {
  ending = each("Save draft", "Keep for the next round", "Discard")
  play(() => {
    cast = in_round()
    tab = cast.open_tab(cast.ann)
    tab.type("Payment: 30 days", "73")
    if ending == "Save draft" { tab.click(ending) }
    cast.call_off()
    wait(5s)
    if ending != "Save draft" { tab.click(ending) }
    expect tab.is_visible("The mediator ended it before anything was agreed.")
    expect tab.count(css("form")) == 0 and not tab.screen().contains("73")
  })
}

test "a mistyped number can be corrected before it's kept" {
  play(() => {
    cast = in_round()
    tab = cast.open_tab(cast.ann)
    enter_anns_sheet(tab, only_sliders: true)
    tab.type("Payment: 30 days", "400")
    cast.call_off()
    wait(5s)
    tab.click("Keep for the next round")
    expect tab.is_visible("Give from 0 to 100 points.")
    tab.type("Payment: 30 days", "40")
    tab.click("Keep for the next round")
    expect cast.ann.send(Server.sheets.mine(cast.id, 1)).sheet == anns_sheet()
  })
}

test "points aren't kept over what another window has saved, in their round or a later one" {
  number = each(1, 2)
  play(() => {
    cast = in_round()
    tab = cast.open_tab(cast.ann)
    enter_anns_sheet(tab, only_sliders: true)
    if number == 1 { cast.save(cast.ann, bos_sheet(), 1) }
    cast.call_off()
    cast.mia.send(cast.opening_round())
    if number == 2 { cast.save(cast.ann, bos_sheet(), 2) }
    wait(5s)
    tab.click("Keep for the next round")
    expect tab.has_text(css("#scoring-1"), if number == 1 { "changed" } else { "in a later round" })
    wait(1s)
    tab.click("Discard")
    expect figures(tab) == "0 50 80 5 30 30"
  })
}

test "kept points can be sealed in the next round at the first try" {
  play(() => {
    cast = in_round()
    tab = cast.open_tab(cast.ann)
    enter_anns_sheet(tab, only_sliders: true)
    cast.call_off()
    cast.mia.send(cast.opening_round())
    cast.seal(cast.bo, bos_sheet(), 2)
    wait(5s)
    for control in ["Round 2", "Round 1", "Keep for the next round", "Seal my points", "Seal"] {
      tab.click(control)
    }

    expect cast.round(2).outcome == some(:proposal([1, 0]))
  })
}
