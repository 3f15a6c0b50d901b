// What an open page is sent as it follows other people's changes.
import test_tabs
import server/scenarios { wait }
import ../../share/scoring { Sheet }
import ../cast { anns_sheet, days_60, in_later_round }
import ../main { play }

with scenarios, test_tabs

test "nobody else's page is sent anything when a lawyer saves or keeps their points" {
  (is_keeping, is_on_list) = (each(false, true), each(false, true))
  play(() => {
    cast = in_later_round(2)
    tabs =
      [cast.mia, cast.bo].map(it => if is_on_list { it.open_tab("/") } else { cast.open_tab(it) })

    // This ends between two of the replies that only keep a connection alive.
    wait(65s)
    before = tabs.map(tab => tab.received_text())
    sheet = Sheet { ..anns_sheet(), red_lines: [days_60] }
    if is_keeping {
      _ = cast.ann.send(cast.keeping(cast.ann, sheet))
    } else {
      cast.save(cast.ann, sheet, 2)
    }

    wait(3s)
    expect tabs.map(tab => tab.received_text()) == before

    // They would have heard of a real change by then.
    cast.call_off(2)
    wait(3s)
    for tab in tabs { expect tab.is_visible("Between rounds") }
  })
}
