import test_tabs { css }
import server/scenarios { TestClient, wait }
import ../account { joined }
import ../../share/clauses { Clauses }
import ../../share/conflicts { Conflicts }
import ../cast {
  accept_invitation, anns_sheet, bos_sheet, capped, clause, conflict, days_30, days_45, in_round,
  invitee, opening, sample_clauses, seated, uncapped, with_proposal,
}
import ../docket
import ../main { play }
import ../matter { Heading }
import ../matters
import ../people { set_disabled_by_name }

with scenarios, test_tabs

// Returns the status and the next move that their first matter is listed with.
fn standing(person: TestClient) -> List<Text> {
  tab = person.open_tab("/")
  cells = tab.texts(css("tbody td"))
  tab.close()
  cells[2..4]
}

test "each person is told when it's their move" {
  play(() => {
    cast = seated()
    expect standing(cast.mia) == ["Preparing", "List the clauses"]
    cast.set_agenda(sample_clauses())
    expect standing(cast.mia) == ["Preparing", "Open a round"]
    cast.mia.send(cast.opening_round())
    cast.seal(cast.ann, anns_sheet())
    expect standing(cast.ann) == ["Scoring", ""]
    expect standing(cast.bo) == ["Scoring", "Score and seal"]
    cast.seal(cast.bo, bos_sheet())
    cast.bo.send(cast.answering(true))
    expect standing(cast.ann) == ["Proposal made", "Answer the proposal"]
    expect standing(cast.bo) == ["Proposal made", ""]
    cast.ann.send(cast.answering(true))
    expect cast.bo.open_tab("/").texts(css("tbody td")) == [
      "Supply deal Acme and Bolt",
      "Lawyer for Bolt",
      "Settled",
      "",
      "1",
      "Mar 1, 2027",
      "Mar 1, 2027, 9:00 AM",
    ]
  })
}

test "a matter whose deadline has passed goes to the top of the mediator's list" {
  play(() => {
    cast = in_round(deadline: Clock.now() + 1h)
    cast.mia.send(Server.matters.close(cast.mia.send(opening(title: "Lease"))))
    expect standing(cast.mia) == ["Closed", ""]
    wait(2h)
    expect standing(cast.mia) == ["Deadline passed", "Extend the deadline"]
    expect standing(cast.ann) == ["Deadline passed", ""]
  })
}

test "the mediator is asked to revise conflicts that leave no package, and the lawyers can't tell" {
  has_failed_round = each(false, true)
  listed: Clauses = [clause(1, "Payment", ["30 days", "45 days"]), sample_clauses()[1]]
  pairs: Conflicts = [
    conflict(days_30, capped),
    conflict(days_30, uncapped),
    conflict(days_45, capped),
    conflict(days_45, uncapped),
  ]
  play(() => {
    cast = if has_failed_round { in_round() } else { seated() }
    if has_failed_round {
      cast.seal(cast.ann, anns_sheet(minimum: 86))
      cast.seal(cast.bo, bos_sheet())
    }

    status = if has_failed_round { "Between rounds" } else { "Preparing" }
    lawyers_lists = [cast.ann, cast.bo].map(lawyer => lawyer.send(Server.docket.list()))
    cast.set_agenda(listed, conflicts: pairs)

    // This is more recent, but isn't waiting for her.
    wait(1m)
    cast.mia.send(Server.matters.close(cast.mia.send(opening(title: "Lease"))))
    expect standing(cast.mia) == [status, "Revise the conflicts"]
    expect [cast.ann, cast.bo].map(lawyer => lawyer.send(Server.docket.list())) == lawyers_lists

    cast.set_agenda(listed, conflicts: pairs[1..])
    expect standing(cast.mia) == [status, "Open a round"]
  })
}

test "the list is searched by title, party or status" {
  searches: List<(Text, List<Text>)> = [
    ("lease", ["Office lease"]),
    ("Bolt", ["Supply deal"]),
    ("Proposal made", ["Supply deal"]),
    ("zzz", []),
  ]
  play(() => {
    cast = with_proposal()
    lease = Heading { title: "Office lease" }
    _ = cast.mia.send(Server.matters.open(lease, invitee("Crane", "cy"), invitee("Delta", "di")))
    tab = cast.mia.open_tab("/")
    for (typed, titles) in searches {
      tab.type(css("[type=search]"), typed)
      wait(1s)
      expect tab.texts(css("tbody a")) == titles
    }
  })
}

test "one lawyer accepts an invitation, and the other declines" {
  play(() => {
    mia = joined("mia")
    id = mia.send(opening())
    (ann, bo) = (joined("ann").open_tab("/"), joined("bo").open_tab("/"))
    expect ann.is_visible("mia (mia@example.com) invites you to act for Acme, opposite Bolt.")
    ann.click("Accept Supply deal")
    expect ann.address() == "/matters/{id}"

    bo.click("Decline Supply deal")
    bo.click(css("dialog button", text: "Decline"))
    expect not bo.is_visible("Supply deal") and bo.is_visible("How it works")
    expect standing(mia) == ["Waiting for lawyers", "Invite another lawyer"]
  })
}

test "a disabled mediator's invitation goes, and comes back when they're enabled" {
  play(() => {
    id = joined("mia").send(opening())
    (ann, bo) = (joined("ann"), joined("bo").open_tab("/"))
    accept_invitation(ann)

    // Being offline keeps Bo's page from hearing before he presses.
    bo.set_network(:offline)
    set_disabled_by_name("mia", true)
    bo.click("Accept Supply deal")
    bo.set_network(:ok)
    wait(10s)
    expect bo.is_visible("That invitation is no longer open.") and not bo.is_visible("Supply deal")
    expect ann.open_tab("/matters/{id}").texts(css("h1")) == ["Supply deal"]

    set_disabled_by_name("mia", false)
    wait(10s)
    bo.click("Accept Supply deal")
    expect bo.address() == "/matters/{id}"
  })
}
