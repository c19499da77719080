import calls { Edit, Seen }
import time
import server/access_test { Customer }
import server/scenarios { TestClient, anonymous, wait }
import server/two_worlds
import ../share/agenda { Stake }
import ../share/clock { minute_of, time_at }
import ../share/details { MeetingDetails, Pin }
import ./account { joined, signed_in }
import ./agendas
import ./arranging
import ./invitations
import ./main { play }
import ./meetings
import ./people { invited }
import ./presses
import ./reset
import ./scenes { on_day, pin_at, tomorrow }
import ./topics

// This fails if a user can see or change what's another's, or use what's only for staff. It finds
// each export by itself, so only what the app is meant to share is listed here.
test "each route keeps users apart" with scenarios {
  set_time_limit(5m)
  access_test.run(play, set_up_users, [
    :shared("/_calls/account/join"),
    :shared("/_calls/reset/*"),

    // A link works for whoever has it. invitations.tests shows that nothing else does.
    :shared("/_calls/invitations/show"),
    :shared("/_calls/invitations/accept"),
  ])
}

// The test above lets a `:shared` route send anything. This one plays a scene twice, changing only
// a secret, and fails if any route then sends an outsider something different.
test "only staff can tell what a member's email address is" with scenarios {
  set_time_limit(5m)
  two_worlds.run(play, worlds => {
    (admin, (bo, _)) = (signed_in("admin"), invited("bo"))
    _ = worlds.secretly_either(
      owner: admin,
      outsiders: [bo, anonymous()],
      () => admin.post_call(Server.people.invite("Ann", "ann@example.com", :member)),
      () => admin.post_call(Server.people.invite("Ann", "amy@example.com", :member)),
    )
    try_harder_calls(bo, "no-meeting", "no-topic")
  })
}

test "an outsider can't tell what's on an agenda, before the meeting or after it" with scenarios {
  set_time_limit(5m)
  elapsed = each(0h, 27h)
  two_worlds.run(play, worlds => {
    (team, mal, admin) = (scenes.gather(), invited("mal").0, signed_in("admin"))
    _ = worlds.secretly_either(
      owner: team.bo,
      outsiders: [copy mal, copy admin, anonymous()],
      () => team.bo.post_call(Server.topics.add(team.id, scenes.topic("Layoffs", 70, 80))),
      () => team.bo.post_call(Server.topics.add(team.id, scenes.topic("Bonuses", 10, 20))),
    )

    topic_id = team.agenda().topics[0].id
    for outsider in [mal, admin] { try_harder_calls(outsider, team.id, topic_id) }

    // The outsiders try every word in the scene, and a link that still worked would rightly let
    // them in.
    team.ann.send(Server.invitations.renew(team.id))
    wait(elapsed)
  })
}

// two_worlds can't make up the arguments of these calls, so a scene has to make them.
fn try_harder_calls(outsider: TestClient, id: Str, topic_id: Str) {
  _ = outsider.post_call(Server.meetings.create("UTC", tomorrow("Decoy")))
  _ = outsider.post_call(Server.meetings.update(id, Edit.of(tomorrow("Review"), tomorrow("Decoy"))))
  _ = outsider.post_call(Server.reset.set_password("a-guess", "another-password"))
  _ = outsider.post_call(Server.arranging.move(id, topic_id, none))
  _ = outsider.post_call(
    Server.arranging.set_pin(id, topic_id, Edit<Pin?>.of(none, pin_at("10:30")))
  )
}

// List what a lower role may use after `except`, so that a route that's added later is refused too.
const only_for_admins = """
  /_calls/people/* except /_calls/people/list /_calls/people/invite /_calls/people/withdraw
  /_calls/people/set_disabled
  """

// This is called for each of two users, on one server. If the test can't make an export work, it
// prints a line to add here, and a release waits for that.
fn set_up_users(name: Str) -> Customer {
  (user, signed_out, admin) = (joined(name), joined("old-{name}"), signed_in("admin"))
  expect signed_out.post("/_calls/sign_out", "").status() == 204
  ((clerk, _), (leaver, leaver_id)) =
    (invited("clerk-{name}", :staff), invited("left-{name}", :staff))
  colleague = joined("with-{name}")
  finish_meeting(name, user)
  hold_meeting(name, user, [copy colleague, copy leaver])
  run_meeting(name, user)
  Customer {
    people: [user, colleague],
    staff: [copy admin, copy clerk],  // They may see every user's data.
    staff_only: ["/_calls/people/*"],
    refused: [(signed_out, "/_calls/account/my_name"), (clerk, only_for_admins)],
    leavers: [(leaver, admin.new_call(Server.people.set_disabled(leaver_id, true)))],
  }
}

fn hold_meeting(name: Str, chair: TestClient, colleagues: [TestClient]) {
  id = chair.send(Server.meetings.create("UTC", tomorrow("Review by {name}")))
  code = chair.send(Server.agendas.get(id)).invitation_code else panic("the chair has the link")
  for colleague in colleagues {
    _ = colleague.send(Server.invitations.show(id, code))
    colleague.send(Server.invitations.accept(id, code))
  }

  called_off = chair.send(Server.meetings.create("UTC", tomorrow("Lunch with {name}")))
  chair.send(scenes.deleting_empty(called_off))

  details = scenes.topic("Budget of {name}", 10, 20)
  (kept, spare) =
    (chair.send(Server.topics.add(id, details)), chair.send(Server.topics.add(id, details)))
  _ = chair.send(
    Server.topics.update(id, kept, Edit.of(details, scenes.topic("Costs of {name}", 5, 20)))
  )
  chair.send(Server.arranging.move(id, spare, kept))
  pin = pin_at("10:30", "Guest of {name}")
  _ = chair.send(Server.arranging.set_pin(id, kept, Edit<Pin?>.of(none, pin)))
  chair.send(Server.topics.remove(id, Seen.of(Stake { topic_id: spare, details, pin: none })))
}

// Sets up a meeting that's on, and starts it.
fn run_meeting(name: Str, chair: TestClient) {
  today = on_day("2027-03-01", "Workshop by {name}", start: "09:00", finish: "17:00")
  id = chair.send(Server.meetings.create("UTC", today))
  _ = chair.send(Server.topics.add(id, scenes.topic("Plans of {name}", 10, 20)))
  urgent = chair.send(Server.topics.add(id, scenes.topic("News of {name}", 10, 20)))
  chair.send(Server.presses.next(id, 0))
  chair.send(Server.presses.undo(id, 1))
  chair.send(Server.presses.next(id, 2))
  chair.send(Server.presses.take_now(id, 3, urgent))
}

// Sets up a meeting that's in its last minute, and waits until it's over.
fn finish_meeting(name: Str, chair: TestClient) {
  finish = time_at(minute_of(time.time_of_day(Clock.now())) + 1)
  breakfast = MeetingDetails {
    ..on_day("2027-03-01", "Breakfast with {name}", start: "08:00"),
    finish,
  }

  _ = chair.send(Server.meetings.create("UTC", breakfast))
  wait(1m)
}
