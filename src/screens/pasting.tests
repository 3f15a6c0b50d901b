import test_tabs
import server/scenarios
import ../cast { sample_clauses, seated }
import ../main { play }
import ../overview

with scenarios, test_tabs

test "an option that's pasted with a direction mark saves at the first try" {
  play(() => {
    cast = seated()
    cast.set_agenda(sample_clauses())
    tab = cast.open_tab(cast.mia)
    tab.click("Edit clauses")
    tab.type("Clause 2, option 1", "")
    tab.paste("Clause 2, option 1", "Capped at 12\u{200e} months' fees")
    expect tab.value("Clause 2, option 1") == "Capped at 12 months' fees"
    tab.click("Save clauses")
    expect cast.mia.send(Server.overview.get(cast.id)).agenda[1].options[0].wording
      == "Capped at 12 months' fees"
  })
}
