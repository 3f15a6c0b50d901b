import test_tabs { css }
import server/scenarios { wait }
import ../cast { anns_sheet, bos_sheet, in_later_round }
import ../main { play }

with scenarios, test_tabs

test "after round 20, the mediator is told of the limit, and can only close the matter" {
  play(() => {
    cast = in_later_round(20)
    cast.seal(cast.ann, anns_sheet(minimum: 86), 20)
    cast.seal(cast.bo, bos_sheet(), 20)
    tab = cast.mia.open_tab("/")
    expect tab.texts(css("tbody td"))[2..4] == ["Round limit reached", "Close the matter"]

    tab.click("Supply deal")
    expect tab.is_visible("This matter has had its 20 rounds, and can't have another.")
    expect not tab.is_visible("Prepare another round") and not tab.is_visible("Next round")
    tab.click("Close the matter")
    tab.click("Close it")
    expect tab.is_visible("The mediator has closed this matter without a settlement.")
  })
}

fn holds_out_a_round(screen: Str) -> Bool {
  ["open a round", "open another", "another round", "next round"].any(
    words => screen.lower_ascii().contains(words)
  )
}

test "however a round fails, the pages speak of another only if there can be one" {
  set_time_limit(2m)
  (number, ending) = (each(19, 20), each("no deal", "declined", "called off"))
  play(() => {
    cast = in_later_round(number)
    (mia, ann) = (cast.open_tab(cast.mia), cast.open_tab(cast.ann))
    var screens = List<Text>()
    if ending == "called off" {
      ann.type("Slider for Payment: 30 days", "40")
      mia.click("Call off")
      screens.push(mia.screen())
      mia.click("Call it off")
    } else {
      cast.seal(cast.ann, anns_sheet(minimum: if ending == "no deal" { 86 } else { 45 }), number)
      cast.seal(cast.bo, bos_sheet(), number)
    }

    wait(5s)
    if ending == "declined" {
      ann.click("Decline it")
      screens.push(ann.screen())
      ann.click("Decline")
      wait(5s)
    }

    for tab in [mia, ann, cast.mia.open_tab("/")] { screens.push(tab.screen()) }
    for screen in screens { expect holds_out_a_round(screen) == (number < 20) }
  })
}
