// A scene can't keep a device's clock wrong while time passes, so these have a fake server. The
// test's own clock is the device's. src/clocks.tests has the rest.
import clock as device { FakeClock }
import test_server { TestRequest, TestResponse, event_stream, every_time }
import test_tabs { BrowserTab, css, open_tab, wait }
import time

with test_tabs, Clock = FakeClock(), Server = FakeServer { since: Clock.monotonic() }

// B is on from 10:08 until 10:22.
const agenda_json = `
  {
    "id": "m", "zone": "UTC", "starts_at": "2027-03-01T10:00:00.000Z", "chair": "ann", "is_chair": true,
    "details": {"title": "Review", "location": "", "date": "2027-03-01", "start": "10:00", "finish": "11:00"},
    "attendees": [],
    "topics": [{
      "id": "b", "owner": "bo", "is_mine": false, "may_remove": true,
      "details": {"title": "B", "note": "", "need": {"minimum": 10, "ideal": 20}}
    }],
    "record": {"presses": [{"minute": 608, "turn": {"topic_id": "b", "minutes": 14}}], "version": 1}
  }
  `

// Its clock showed 10:12:30 at `since`. `delay` holds up each exact reading on its way back.
type FakeServer { since: MonotonicTime, delay: Duration = 0s }

fn first_time() -> Moment {
  time.parse("2027-03-01T10:12:30Z") else panic("that's a time")
}

fn answer(body: Str) -> TestResponse {
  TestResponse { status: 200, body, headers: [("content-type", "application/json")] }
}

FakeServer is Server {
  fn handle(edit self, request: TestRequest) -> TestResponse? {
    server_time = first_time() + (Clock.monotonic() - @since)
    match request.path.cut('?').0 {
      "/_calls/account/my_name" => answer(`"ann"`)
      "/_calls/account/is_staff" => answer("false")
      "/_calls/agendas/get" => answer(agenda_json)
      "/_calls/clocks/roughly" => answer("\"{server_time.round_down(5s)}\"")
      "/_calls/clocks/exactly" => answer("\"{server_time}\"").after(@delay)
      else => event_stream()
    }
  }
}

fn minutes_left(page: BrowserTab) -> List<Text> { page.texts(css(".progress .now")) }

test "a page with a wrong clock turns the minute with the server's, even while offline" {
  Clock.ms = (first_time() + each(12m + 7s, 1h, -24h - 43s)).ms()
  page = open_tab("/meetings/m")
  page.set_network(each(:ok, :offline))
  for left in reverse 8..=10 {
    expect minutes_left(page) == ["Now: B · {left} min left"]
    wait(29s)
    expect minutes_left(page) == ["Now: B · {left} min left"]
    wait(2s)
    expect minutes_left(page) == ["Now: B · {left - 1} min left"]
    wait(29s)
  }
}

test "a page is right within a minute of being online, after its device's clock is changed" {
  set_time_limit(2m)
  (change, outage) = (
    each(-24h, -20s, 20s, 1h),
    each(test_server.NetworkMode.ok, :offline, :lost_request(every_time)),
  )
  Clock.ms = (first_time() + 5m).ms()
  page = open_tab("/meetings/m")
  page.set_network(outage, only: if outage is :lost_request(_) { "/_calls/" } else { "" })
  wait(1m)
  Clock.ms += change.ms()
  wait(29s)
  page.set_network(:ok)
  wait(1m)
  expect minutes_left(page) == ["Now: B · 8 min left"]
  wait(2s)
  expect minutes_left(page) == ["Now: B · 7 min left"]
}

test "slow replies don't spoil a time that was right" {
  Clock.ms = (first_time() + 1h).ms()
  page = open_tab("/meetings/m")
  Server.delay = 25s
  wait(2m + 29s)
  expect minutes_left(page) == ["Now: B · 8 min left"]
  wait(2s)
  expect minutes_left(page) == ["Now: B · 7 min left"]
}

test "a page is right as it opens, before an exact reading has come" {
  Clock.ms = (first_time() + each(1h, -1h)).ms()
  Server.delay = 25s
  expect minutes_left(open_tab("/meetings/m")) == ["Now: B · 10 min left"]
}
