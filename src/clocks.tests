// What a page shows when its device's clock is wrong.
import test_tabs { BrowserTab }
import server/scenarios { TestClient, host }
import ./main { play }
import ./scenes {
  Team, banner, buttons, five_topics, five_topics_pressed_at, pressing_next, rows, with_f_dropped,
}

// Opens a page on a device whose clock is this far ahead. The scene puts that clock right as soon
// as any time passes.
fn open_on_device(person: TestClient, address: Str, fast_by: Duration) -> BrowserTab {
  device = host("device")
  device.move_clock(fast_by)
  tab = device.run_function(() => person.open_tab(address))
  device.move_clock(-fast_by)
  tab
}

test "a device that's fast or slow shows the same topic on, and the same times"
    with scenarios, test_tabs {
  fast_by = each(0m, 12m, 1h, -24h)
  play(() => {
    team = five_topics_pressed_at([0, 8])
    team.wait_until(12m + 30s)
    tab = open_on_device(team.ann, "/meetings/{team.id}", fast_by)
    expect banner(tab) == ["Now: B · 10 min left", "Next: C at 10:22 AM"]
    expect rows(tab)[2..] == [
      "10:22 AM C cy 8 min asked for 5–15",
      "10:30 AM Pinned",
      "10:30 AM V cy 18 min asked for 10–20",
      "10:48 AM D bo 12 min asked for 5–15",
      "11:00 AM Finish",
    ]
  })
}

test "a device that's fast still has Next and Undo just before the finish"
    with scenarios, test_tabs {
  play(() => {
    team = five_topics_pressed_at([0, 8])
    team.wait_until(56m)
    expect buttons(open_on_device(team.ann, "/meetings/{team.id}", 5m)) == ["Undo", "Next"]
  })
}

test "Start is offered from the meeting's start, and no sooner, whatever the device says"
    with scenarios, test_tabs {
  (elapsed, fast_by, has_start) = each((1m, -5m, true), (-3m, 5m, false))
  play(() => {
    team = with_f_dropped()
    team.wait_until(elapsed)
    expect buttons(open_on_device(team.ann, "/meetings/{team.id}", fast_by)).has("Start")
      == has_start
  })
}

// These two screens have all that goes by the time.
fn screens(team: Team, fast_by: Duration) -> List<Text> {
  ["/meetings/{team.id}", "/"].map(address => {
    tab = open_on_device(team.ann, address, fast_by)
    shown = tab.screen()
    tab.close()
    shown
  })
}

test "all through a meeting, no screen depends on what the device's clock says"
    with scenarios, test_tabs {
  set_time_limit(5m)
  is_started = each(false, true)
  play(() => {
    team = five_topics()
    for (minute, error) in [(-3, 5m), (0, 1m), (8, 24h * 20), (33, 1m), (56, 5m), (62, 1h)] {
      team.wait_until(1m * minute + 30s)
      if is_started and minute is 0 | 8 | 33 { team.ann.send(pressing_next(team)) }
      right = screens(team, 0s)
      expect screens(team, error) == right and screens(team, -error) == right
    }
  })
}
