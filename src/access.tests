import calls { Edit, Seen }
import server/access_test { Customer }
import server/scenarios { TestClient, anonymous }
import server/two_worlds
import ./account { joined, signed_in }
import ./agendas
import ./invitations
import ./main { play }
import ./meetings { tomorrow }
import ./people { invited }
import ./scenes
import ./topics
import ./arranging

// This fails if a user can see or change what's another's, or use what's only for staff. It finds
// each export by itself, so only what the app is meant to share is listed here.
test "each route keeps users apart" with scenarios {
  set_time_limit(5m)
  access_test.run(play, set_up_users, [
    :shared("/_calls/account/join"),
    :shared("/_calls/reset/*"),

    // A link works for whoever has it. invitations.tests shows that nothing else does.
    :shared("/_calls/invitations/show"),
    :shared("/_calls/invitations/accept"),
  ])
}

// The test above lets a `:shared` route send anything. This one plays a scene twice, changing only
// a secret, and fails if any route then sends an outsider something different. Copy it for each
// thing that your app hides, such as a private title or a bid.
test "only staff can tell what a member's email address is" with scenarios {
  set_time_limit(5m)
  two_worlds.run(play, worlds => {
    (admin, (bo, _)) = (signed_in("admin"), invited("bo"))
    _ = worlds.secretly_either(
      owner: admin,
      outsiders: [bo, anonymous()],
      () => admin.post_call(Server.people.invite("Ann", "ann@example.com", :member)),
      () => admin.post_call(Server.people.invite("Ann", "amy@example.com", :member)),
    )
  })
}

// List what a lower role may use after `except`, so that a route that's added later is refused too.
const only_for_admins = """
  /_calls/people/* except /_calls/people/list /_calls/people/invite /_calls/people/withdraw
  /_calls/people/set_disabled
  """

// This is called for each of two users, on one server. If the test can't make an export work, it
// prints a line to add here, and a release waits for that.
fn set_up_users(name: Str) -> Customer {
  (user, signed_out, admin) = (joined(name), joined("old-{name}"), signed_in("admin"))
  expect signed_out.post("/_calls/sign_out", "").status() == 204
  ((clerk, _), (leaver, leaver_id)) =
    (invited("clerk-{name}", :staff), invited("left-{name}", :staff))
  colleague = joined("with-{name}")
  hold_meeting(name, user, [copy colleague, copy leaver])
  Customer {
    people: [user, colleague],
    staff: [copy admin, copy clerk],  // They may see every user's data.
    staff_only: ["/_calls/people/*"],
    refused: [(signed_out, "/_calls/account/my_name"), (clerk, only_for_admins)],
    leavers: [(leaver, admin.new_call(Server.people.set_disabled(leaver_id, true)))],
  }
}

fn hold_meeting(name: Str, chair: TestClient, colleagues: [TestClient]) {
  id = chair.send(Server.meetings.create("UTC", tomorrow("Review by {name}")))
  code = chair.send(Server.agendas.get(id)).invitation_code else panic("the chair has the link")
  for colleague in colleagues {
    _ = colleague.send(Server.invitations.show(id, code))
    colleague.send(Server.invitations.accept(id, code))
  }

  called_off = chair.send(Server.meetings.create("UTC", tomorrow("Lunch with {name}")))
  chair.send(Server.meetings.delete(called_off, Seen.of(List<Text>())))

  details = scenes.topic("Budget of {name}", 10, 20)
  (kept, spare) =
    (chair.send(Server.topics.add(id, details)), chair.send(Server.topics.add(id, details)))
  _ = chair.send(
    Server.topics.update(id, kept, Edit.of(details, scenes.topic("Costs of {name}", 5, 20)))
  )
  chair.send(Server.arranging.move(id, spare, kept))
  _ = chair.send(scenes.pinning(id, kept, "10:30", "Guest of {name}"))
  chair.send(Server.topics.remove(id, spare, Seen.of(details)))
}
