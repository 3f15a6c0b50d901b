// The "Last activity" column, and the order of the list.
import test_tabs { BrowserTab, css }
import server/scenarios { wait }
import ../account { joined }
import ../cast { anns_sheet, at, in_round, opening, sample_clauses, seated, wait_until }
import ../main { play }
import ../matters
import ../sheets

with scenarios, test_tabs

// Each matter's title and last activity, from the top, once the page has had time to hear.
fn listed(tab: BrowserTab) -> List<Text> {
  wait(3s)
  (titles, times) = (tab.texts(css("tbody a")), tab.texts(css("tbody td:last-child")))
  List.filled_by(titles.size, i => "{titles[i]}: {times[i]}")
}

test "a draft brings a matter to the top of its lawyer's list, until it's no longer their move" {
  play(() => {
    supply = in_round()
    wait_until(at(9, day: 2))
    supply.seated_again("Office lease").open_round_on(sample_clauses())
    wait_until(at(9, minute: 30, day: 3))
    tabs = [supply.ann, supply.bo, supply.mia].map(person => person.open_tab("/"))
    lease: Text = "Office lease: Mar 2, 2027, 9:00 AM"
    for tab in tabs {
      expect listed(tab) == [lease, "Supply deal: Mar 1, 2027, 9:00 AM"]
    }

    supply.save(supply.ann, anns_sheet())
    expect listed(tabs[0]) == ["Supply deal: Mar 3, 2027, 9:30 AM", lease]
    for tab in tabs[1..] {
      expect listed(tab) == [lease, "Supply deal: Mar 1, 2027, 9:00 AM"]
    }

    wait_until(at(10, day: 3))
    supply.seal(supply.ann, anns_sheet())
    expect listed(tabs[0]) == [lease, "Supply deal: Mar 3, 2027, 10:00 AM"]
    for tab in tabs[1..] {
      expect listed(tab) == ["Supply deal: Mar 3, 2027, 10:00 AM", lease]
    }
  })
}

test "an open list follows a seal and an unseal" {
  play(() => {
    cast = seated()
    cast.set_agenda(sample_clauses())
    wait_until(at(13))
    cast.mia.send(cast.opening_round())
    mia = cast.mia.open_tab("/")
    expect listed(mia) == ["Supply deal: Mar 1, 2027, 1:00 PM"]
    wait_until(at(14))
    cast.seal(cast.ann, anns_sheet())
    expect listed(mia) == ["Supply deal: Mar 1, 2027, 2:00 PM"]
    wait_until(at(15))
    cast.ann.send(Server.sheets.unseal(cast.id, 1))
    for tab in [mia, cast.ann.open_tab("/"), cast.bo.open_tab("/")] {
      expect listed(tab) == ["Supply deal: Mar 1, 2027, 3:00 PM"]
    }
  })
}

// By their words, or by when the matters were opened, these two would sort the other way.
test "the column sorts by time, either way" {
  play(() => {
    cast = seated()
    lease = cast.mia.send(opening(title: "Office lease"))
    wait_until(at(18, day: 9))
    cast.mia.send(Server.matters.close(lease))
    wait_until(at(17, day: 10))
    cast.mia.send(Server.matters.close(cast.id))
    oldest_first: List<Text> = [
      "Office lease: Mar 9, 2027, 6:00 PM",
      "Supply deal: Mar 10, 2027, 5:00 PM",
    ]
    tab = cast.mia.open_tab("/")
    expect listed(tab) == oldest_first.reversed()
    tab.click("Last activity")
    expect listed(tab) == oldest_first
    tab.click("Last activity")
    expect listed(tab) == oldest_first.reversed()
  })
}

// This measures the page, so it runs in Chromium.
test "the date and the time are in view without scrolling sideways, down to a small phone" {
  set_time_limit(2m)
  play(() => {
    mia = joined("mia")
    _ = mia.send(opening())
    tab = mia.open_tab("/")
    for width in [320, 390, 768, 769, 844, 1024, 1121, 1280] {
      tab.resize(width, 800)
      box = tab.bounding_box(css(".matters"))
      cell = tab.bounding_box(css("tbody td", text: "Mar 1, 2027, 9:00 AM"))
      expect cell.x >= 0.0 and cell.width > 0.0 and cell.x + cell.width <= box.x + box.width + 1.0
      expect box.x + box.width <= F64(width)
    }
  })
}
