import test_tabs { css }
import server/scenarios
import ../cast { anns_sheet, bos_sheet, in_later_round }
import ../main { play }

with scenarios, test_tabs

test "after round 20, the mediator is told of the limit, and can only close the matter" {
  play(() => {
    cast = in_later_round(20)
    cast.seal(cast.ann, anns_sheet(minimum: 86), 20)
    cast.seal(cast.bo, bos_sheet(), 20)
    tab = cast.mia.open_tab("/")
    expect tab.texts(css("tbody td"))[2..4] == ["Round limit reached", "Close the matter"]

    tab.click("Supply deal")
    expect tab.is_visible("This matter has had its 20 rounds, and can't have another.")
    expect not tab.is_visible("Prepare another round") and not tab.is_visible("Next round")
    tab.click("Close the matter")
    tab.click("Close it")
    expect tab.is_visible("The mediator has closed this matter without a settlement.")
  })
}
