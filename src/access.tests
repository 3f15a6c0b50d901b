import calls { Edit, Seen }
import server/access_test { Customer }
import server/scenarios { anonymous }
import server/two_worlds
import ../share/conflicts { Agenda }
import ./account { joined, signed_in }
import ./agenda
import ./cast {
  Cast, accept_invitation, anns_sheet, bos_sheet, invitee, opening, refusal, sample_clauses,
}
import ./invitations
import ./main { play }
import ./people { invited }
import ./rounds
import ./sheets

// This fails if a user can see or change what's another's, or use what's only for staff. It finds
// each export by itself.
test "each route keeps users apart" with scenarios {
  set_time_limit(5m)
  access_test.run(play, set_up_users, [
    :shared("/_calls/account/join"),
    :shared("/_calls/reset/*"),
  ])
}

// The test above lets a `:shared` route send anything. This one plays a scene twice, changing only
// a secret, and fails if any route then sends an outsider something different. secrecy.tests does
// the same for a lawyer's points.
test "only staff can tell what a member's email address is" with scenarios {
  set_time_limit(5m)
  two_worlds.run(play, worlds => {
    (admin, (bo, _)) = (signed_in("admin"), invited("bo"))
    _ = worlds.secretly_either(
      owner: admin,
      outsiders: [bo, anonymous()],
      () => admin.post_call(Server.people.invite("Ann", "ann@example.com", :member)),
      () => admin.post_call(Server.people.invite("Ann", "amy@example.com", :member)),
    )

    // The test can't make up a list of clauses for these.
    _ = refusal(bo, Server.agenda.save("none", Edit.of(Agenda {}, Agenda {})))
    _ = refusal(bo, Server.rounds.open("none", Seen.of(Agenda {}), "", none))
  })
}

// List what a lower role may use after `except`, so that a route that's added later is refused too.
const only_for_admins = """
  /_calls/people/* except /_calls/people/list /_calls/people/invite /_calls/people/withdraw
  /_calls/people/set_disabled
  """

// This is called for each of two users, on one server. If the test can't make an export work, it
// prints a line to add here, and a release waits for that.
fn set_up_users(name: Str) -> Customer {
  (user, signed_out, admin) = (joined(name), joined("old-{name}"), signed_in("admin"))
  expect signed_out.post("/_calls/sign_out", "").status() == 204
  ((clerk, _), (leaver, leaver_id)) =
    (invited("clerk-{name}", :staff), invited("left-{name}", :staff))
  cast = Cast {
    mia: user,
    ann: joined("ann-{name}"),
    bo: joined("bo-{name}"),
    id: user.send(opening("ann-{name}", "bo-{name}", title: "{name}'s deal")),
  }

  negotiate(cast, name)
  _ = user.send(opening("left-{name}", "bo-{name}", title: "{name}'s lease"))
  accept_invitation(leaver)
  Customer {
    people: [user, cast.ann, cast.bo],
    staff: [copy admin, copy clerk],
    staff_only: ["/_calls/people/*"],
    refused: [(signed_out, "/_calls/account/my_name"), (clerk, only_for_admins)],
    leavers: [(leaver, admin.new_call(Server.people.set_disabled(leaver_id, true)))],
  }
}

// Makes each call that only works at some stage of a matter, and leaves a round open.
fn negotiate(cast: Cast, name: Str) {
  cast.mia.send(Server.invitations.send_again(cast.id, :first, invitee("Acme", "ann-{name}")))
  accept_invitation(cast.ann)
  accept_invitation(cast.bo)
  cast.open_round_on(sample_clauses(), note: "A note for {name}")
  cast.mia.send(Server.rounds.set_deadline(cast.id, 1, none))
  _ = cast.ann.send(Server.sheets.save(cast.id, 1, cast.change(cast.ann, anns_sheet())))
  cast.seal(cast.ann, anns_sheet())
  cast.ann.send(Server.sheets.unseal(cast.id, 1))
  cast.seal(cast.ann, anns_sheet())
  cast.seal(cast.bo, bos_sheet())
  cast.ann.send(cast.answering(true))
  cast.call_off()
  cast.mia.send(cast.opening_round())
  cast.call_off(2)
  _ = cast.ann.send(cast.keeping(cast.ann, anns_sheet(), 2))
  cast.mia.send(cast.opening_round())
}
