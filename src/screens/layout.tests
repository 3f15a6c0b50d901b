// These measure the page, so they run in Chromium.
import test_tabs { BrowserTab, css }
import server/scenarios { wait }
import ../cast { in_later_round, in_round }
import ../main { play }

with scenarios, test_tabs

fn shows_selected_tab(tab: BrowserTab) -> Bool {
  strip = tab.bounding_box(css("[role=tablist]"))
  selected = tab.bounding_box(css("[role=tab][aria-selected=true]"))

  // A strip scrolls by whole pixels.
  strip.x - 1.0 < selected.x and selected.x + selected.width < strip.x + strip.width + 1.0
}

test "the selected round's tab stays in view, and the page doesn't move for it" {
  set_time_limit(2m)
  play(() => {
    cast = in_later_round(19)
    tab = cast.open_tab(cast.mia)
    expect shows_selected_tab(tab)

    // The tabs are below the bottom of this window.
    tab.resize(390, 300)
    expect shows_selected_tab(tab) and tab.bounding_box(css("[role=tablist]")).y > 300.0

    cast.call_off(19)
    wait(5s)
    for control in ["Prepare another round", "Round 1"] {
      tab.click(control)
      expect shows_selected_tab(tab)
    }

    top = tab.bounding_box(css("[role=tablist]")).y
    cast.mia.send(cast.opening_round())
    wait(5s)
    expect tab.texts(css("[role=tab][aria-selected=true]")) == ["Round 20"]
    expect shows_selected_tab(tab)

    // The header has shrunk, and the browser makes up for that to the nearest pixel.
    expect (tab.bounding_box(css("[role=tablist]")).y - top).abs() <= 0.5
  })
}

test "a toast stays clear of the navigation, which is at the bottom up to 768 pixels wide" {
  play(() => {
    cast = in_round()
    tab = cast.open_tab(cast.ann)
    tab.click("Save draft")
    for width in [320, 390, 768, 769] {
      tab.resize(width, 800)
      (toast, nav) = (tab.bounding_box(css(".toast")), tab.bounding_box(css("nav")))
      expect not toast.overlaps(nav) and 600.0 < toast.y < 800.0 - toast.height
      expect (nav.y > 700.0) == (width <= 768)
    }
  })
}
