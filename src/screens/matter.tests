import test_tabs { css }
import server/scenarios { becomes_true }
import ../account { joined }
import ../cast { accept_invitation, opening, seated }
import ../main { play }

with scenarios, test_tabs

test "a mediator opens a matter, corrects an address, and sees the lawyer arrive" {
  play(() => {
    tab = joined("mia").open_tab("/")
    tab.click("Mediate a matter")
    tab.type("Title", "Supply deal")
    tab.type("First party", "Acme")
    tab.type("Second party", "Bolt")
    tab.type("Email of the first party's lawyer", "ann@example.com")
    tab.type("Email of the second party's lawyer", "ann@example.com")
    tab.click("Open and invite")
    expect tab.is_visible("Each side needs a lawyer of its own.")
    tab.type("Email of the second party's lawyer", "typo@example.com")
    tab.click("Open and invite")

    tab.click("Change the invitation for Bolt")
    tab.type("Its lawyer's email", "bo@example.com")
    tab.click("Send it")
    accept_invitation(joined("bo"))
    expected: List<Text> = [
      "Acme Invited ann@example.com",
      "Mediator mia (you) mia@example.com",
      "Bolt bo bo@example.com",
    ]
    expect becomes_true(5s, () => tab.is_visible("bo"))
    expect tab.texts(css(".attendance li > div")) == expected
  })
}

test "the mediator renames a matter and closes it, and a lawyer has no menu for that" {
  play(() => {
    cast = seated()
    (mia, ann) = (cast.open_tab(cast.mia), cast.open_tab(cast.ann))
    expect ann.is_visible("ann (you)") and not ann.is_visible("More")
    mia.click("More")
    mia.click("Edit title and background")
    mia.type("Title", "Lease")
    mia.click("Save")
    mia.click("More")
    mia.click("Close the matter")
    mia.click("Close it")
    expect becomes_true(
      5s,
      () => ann.is_visible("The mediator has closed this matter without a settlement."),
    )
    expect ann.texts(css("h1")) == ["Lease"]
  })
}

test "a matter's address tells a stranger nothing, nor a lawyer who hasn't accepted" {
  play(() => {
    id = joined("mia").send(opening())
    tab = joined(each("cy", "ann")).open_tab("/matters/{id}")
    expect tab.is_visible("There's no such matter among yours.")
  })
}
