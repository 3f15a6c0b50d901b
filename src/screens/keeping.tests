// What becomes of a lawyer's unsaved points when their round is called off.
import calls { Seen }
import test_tabs { BrowserTab, css }
import server/scenarios { checkpoint, wait }
import ../cast { Cast, bos_sheet, in_round }
import ../main { play }
import ../rounds

with scenarios, test_tabs

// Sets `anns_sheet`.
fn slide_for_acme(tab: BrowserTab) {
  tab.type("Slider for Payment: 30 days", "40")
  tab.type("Slider for Payment: 45 days", "25")
  tab.type("Slider for Liability: Capped", "60")
  tab.type("Slider for your minimum", "45")
}

// The five options' points, and then the minimum.
fn figures(tab: BrowserTab) -> Text {
  labels = [
    "Payment: 30 days", "Payment: 45 days", "Payment: 60 days", "Liability: Capped",
    "Liability: Uncapped", "Minimum total",
  ]
  labels.map(label => tab.value(label)).join(" ")
}

fn call_off(cast: Cast, number: Int = 1) {
  cast.mia.send(Server.rounds.call_off(cast.id, number, Seen.of(:scoring)))
}

test "a lawyer keeps or discards their unsaved points, and nobody else can tell" {
  (choice, expected) =
    each(("Keep for the next round", "40 25 0 60 0 45"), ("Discard", "0 0 0 0 0 0"))
  play(() => {
    cast = in_round()
    cast.seal(cast.bo, bos_sheet())
    ann = cast.open_tab(cast.ann)
    slide_for_acme(ann)
    call_off(cast)
    cast.mia.send(cast.opening_round())
    others = [cast.open_tab(cast.mia), cast.open_tab(cast.bo)]
    wait(10s)
    (screens, since) = (others.map(tab => tab.screen()), checkpoint())

    ann.click(choice)
    wait(10s)
    expect ann.texts(css("[role=tab][aria-selected=true]")) == ["Round 2"]
    expect figures(ann) == expected and cast.round(2).sides.first.sealed_at is none
    expect cast.round(1).stage is :called_off and cast.round(1).outcome is none
    expect others.map(tab => tab.screen()) == screens and since.outgoing_calls("MAIL").is_empty()
  })
}
