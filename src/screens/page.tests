// What several screens' tests enter on a page, or read from it.
import test_tabs { BrowserTab, css }

// A slider and the field beside it set the same number, so this uses some of each, unless it's told
// to leave the fields alone.
pub fn enter_anns_sheet(tab: BrowserTab, only_sliders: Bool = false) {
  way = if only_sliders { "Slider for " } else { "" }
  tab.type("{way}Payment: 30 days", "40")
  tab.type("Slider for Payment: 45 days", "25")
  tab.type("{way}Liability: Capped", "60")
  tab.type(if only_sliders { "Slider for your minimum" } else { "Minimum total" }, "45")
}

// The points in a form that's shaped like `sample_clauses`, however it's worded, and its minimum.
pub fn figures(tab: BrowserTab) -> Text {
  fields = [(1, 1), (1, 2), (1, 3), (2, 1), (2, 2)].map(
    ((i, j)) => css("[role=group]:nth-of-type({i}) .score:nth-of-type({j}) [inputmode]")
  )
  (fields + [Text("Minimum total")]).map(field => tab.value(field)).join(" ")
}

// The form's count of the packages that would be accepted.
pub fn reach(tab: BrowserTab) -> Text { only_text(tab, ".reach") }

// The detail of the question that's being asked.
pub fn confirmation(tab: BrowserTab) -> Text { only_text(tab, "dialog p") }

fn only_text(tab: BrowserTab, selector: Str) -> Text {
  texts = tab.texts(css(selector))
  expect texts.size == 1
  texts[0]
}

pub fn printout(tab: BrowserTab) -> Text {
  tab.set_printing(true)
  printed = tab.screen()
  tab.set_printing(false)
  printed
}
