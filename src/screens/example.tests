// README.md's example, step by step. Keep the two the same.
import test_tabs { BrowserTab, css, open_tab }
import server/scenarios { wait }
import ../account { join_by_form }
import ../main { play }

with scenarios, test_tabs

fn joined_in_own_browser(name: Str) -> BrowserTab {
  tab = open_tab("/", browser: name)
  join_by_form(tab, name)
  tab
}

fn add_clause(tab: BrowserTab, number: Int, title: Str, wordings: [Str]) {
  tab.click("Add a clause")
  tab.type("Clause {number}", title)
  for i, wording in wordings {
    if i >= 2 { tab.click("Add an option to clause {number}") }
    tab.type("Clause {number}, option {i + 1}", wording)
  }
}

fn seal(tab: BrowserTab, figures: [Int]) {
  labels = [
    "Payment: 30 days", "Payment: 45 days", "Payment: 60 days", "Liability: Capped",
    "Liability: Uncapped", "Minimum total",
  ]
  for i, label in labels { tab.type(label, "{figures[i]}") }
  for control in ["Seal my points", "Seal"] { tab.click(control) }
}

test "three people join, and reach agreed terms wholly through the pages" {
  play(() => {
    mia = joined_in_own_browser("mia")
    (ann, bo) = (joined_in_own_browser("ann"), joined_in_own_browser("bo"))
    mia.click("Mediate a matter")
    mia.type("Title", "Supply deal")
    mia.type("First party", "Acme")
    mia.type("Email of the first party's lawyer", "ann@example.com")
    mia.type("Second party", "Bolt")
    mia.type("Email of the second party's lawyer", "bo@example.com")
    mia.click("Open and invite")
    wait(5s)
    for lawyer in [ann, bo] { lawyer.click("Accept Supply deal") }
    wait(5s)

    add_clause(mia, 1, "Payment", ["30 days", "45 days", "60 days"])
    add_clause(mia, 2, "Liability", ["Capped", "Uncapped"])
    for control in ["Save clauses", "Open round 1"] { mia.click(control) }
    wait(5s)

    seal(ann, [40, 25, 0, 60, 0, 45])
    seal(bo, [0, 50, 80, 5, 30, 30])
    wait(5s)
    for tab in [mia, ann, bo] {
      expect tab.texts(css(".package > div")) == ["1. Payment 45 days", "2. Liability Capped"]
    }

    expect ann.texts(css(".totals div"))[1..3] == ["This package 85", "Your gain +40"]
    expect bo.texts(css(".totals div"))[1..3] == ["This package 55", "Your gain +25"]
    expect mia.count(css(".totals")) == 0

    for lawyer in [ann, bo] {
      for control in ["Accept this package", "Accept"] { lawyer.click(control) }
    }

    wait(5s)
    for tab in [mia, ann, bo] { expect tab.is_visible("Agreed terms") }
  })
}
