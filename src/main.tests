// These tests run the real main on a simulated machine, where waiting takes no time.
import sim
import time
import extra/tui
import server/scenarios {
  HostProcess, becomes_true, read_file, run_command, start_command, write_file,
}
import ./helpers { numbered_plan_text }

// Helpers that write the folder's files and start monitors

const three_skipped = "06:00:00 K4 line"

// Runs `body` on a machine whose folder has a plan of this many cars, from K1.
fn with_cars(car_count: Size, body: fn()) {
  scenarios.run(main, autostart: false, () => {
    write_file("shift/plan.csv", numbered_plan_text(car_count))
    body()
  })
}

fn append_to(file: Str, text: Str) {
  write_file("shift/{file}", "{read_file("shift/{file}") else ""}{text}")
}

// Adds scans such as "K1 paint, 06:02:00 K2 lane 2" in one write. One with a time of day is dated
// yesterday. The others are dated now, by a clock that's `ahead` of the monitor's.
fn add_scans(scans: Str, ahead: Duration = 0s) {
  now = Clock.now()
  lines = scans.split(',').map(scan => if scan.has(':') {
    "{time.date(now - 24h)}T{scan.trim().replace(" K", "Z K")}\n"
  } else {
    "{now + ahead} {scan.trim()}\n"
  })

  append_to("scans.log", lines.join(""))
}

// Gives a monitor that's running time to read each scan.
fn add_scans_slowly(scans: Str) {
  for scan in scans.split(',') {
    add_scans(scan)
    scenarios.wait(600ms)
  }
}

fn add_decision(decision: Str) { append_to("decisions.log", "{Clock.now()} {decision}\n") }

fn start_monitor(options: Str = "") -> HostProcess {
  monitor = start_command("shift {options}", has_terminal: true)
  expect eventually_shows(monitor, "Car Sequence Watch")
  monitor
}

// The monitor either finds the scans at its start, or follows them as they arrive.
fn monitor_after(scans: Str, is_live: Bool = false) -> HostProcess {
  if not is_live { add_scans(scans) }
  monitor = start_monitor()
  if is_live { add_scans_slowly(scans) }
  monitor
}

// Helpers that read the screen and the saved files

fn raw_screen(monitor: HostProcess) -> Text {
  var pane = tui.Pane.new(80, 24, 0)
  _ = pane.push(monitor.terminal_output().bytes)
  pane.frame(0).text()
}

// The screen with each run of spaces and line breaks as one space.
fn squeezed_screen(monitor: HostProcess) -> Text { raw_screen(monitor).words().list().join(" ") }

// Waits until the raw screen has this text, and returns false if it doesn't come.
fn eventually_shows(monitor: HostProcess, text: Str) -> Bool {
  becomes_true(5s, () => raw_screen(monitor).contains(text))
}

// The cars in the watch list's rows, as in "K4 K5".
fn cars_in_view(monitor: HostProcess) -> Text {
  rows = raw_screen(monitor).cut_text("Outlook").1 else ""
  rows.words().filter(word => word.starts_with("K")).join(" ")
}

// The decisions that are saved, without their times.
fn saved_decisions() -> List<Text> {
  log = read_file("shift/decisions.log") else return []
  log.lines().map(line => line.words().list()[1..].join(" "))
}

fn notice(station: Str) -> Text {
  read_file("shift/notice-{station}.txt") else panic("it's missing")
}

// Starting and quitting

test "q quits, and Ctrl-C isn't a success" with scenarios {
  (key, exit_code) = each(("q", 0), ("\x03", 130))
  with_cars(4, () => {
    monitor = start_monitor()
    monitor.type_text(key)
    expect monitor.wait_for_exit(1s) == exit_code
  })
}

test "it says why it can't start" with scenarios {
  with_cars(4, () => {
    piped = run_command("shift")
    expect piped.exit_code == 1 and piped.stderr.contains("can't use the terminal")

    append_to("plan.csv", "K2,S5,D5\n")
    repeated = run_command("shift")
    expect repeated.exit_code == 1
    expect repeated.stderr == "carwatch: can't use plan.csv: slots 2 and 5 have the same car\n"
  })
}

test "an option that's out of range is refused by name" with scenarios {
  (option, value) = each(("--lanes", "0"), ("--depth", "1001"), ("--takt", "0s"))
  with_cars(9, () => {
    refused = run_command("shift {option} {value}")
    expect refused.exit_code == 2 and refused.stderr.lines()[0].contains(option)
  })
}

test "the largest plant has its last lane in view when that's the one to release" with scenarios {
  with_cars(9, () => {
    add_scans("K1 lane 1000")
    monitor = start_monitor("--lanes 1000 --depth 1000 --travel 0s")
    expect eventually_shows(monitor, "RELEASE LANE 1000: 1 (K1)")
    expect raw_screen(monitor).contains("◀ Lane 1000")
  })
}

// Following the scans

test "scans are followed as they're written" with scenarios {
  with_cars(4, () => {
    monitor = start_monitor()
    expect eventually_shows(monitor, "No scans yet")
    add_scans("K1 line")
    append_to("scans.log", "{Clock.now()} K2 li")
    expect eventually_shows(monitor, "Built 1 of 4")
    append_to("scans.log", "ne\n")
    expect eventually_shows(monitor, "Built 2 of 4")
  })
}

test "a repeated lane scan doesn't put the car behind it in front" with scenarios {
  is_live = each(false, true)
  with_cars(6, () => {
    scans = "06:00:00 K2 lane 1, 06:00:30 K1 lane 1, 06:00:00 K2 lane 1, 06:00:40 K2 lane 1"
    monitor = monitor_after(scans, is_live)
    expect squeezed_screen(monitor).contains("RELEASE LANE 1: 2 (K2)")
      and squeezed_screen(monitor).contains("Lane 1 │ 2 1 ·")
    expect squeezed_screen(monitor).contains("1 K1 in lane 1 0:00 LOST: stuck behind 2")
    expect squeezed_screen(monitor).contains("Ignored lines: 2")
  })
}

test "a late paint scan doesn't take a body out of its lane, but a late line scan builds it"
    with scenarios {
  is_live = each(false, true)
  with_cars(6, () => {
    monitor = monitor_after("06:03:00 K1 lane 1, 06:03:30 K2 lane 1, 06:00:00 K1 paint", is_live)
    expect squeezed_screen(monitor).contains("RELEASE LANE 1: 1 (K1)")
      and squeezed_screen(monitor).contains("Lane 1 │ 1 2 ·")
    expect squeezed_screen(monitor).contains("Arriving │")
      and squeezed_screen(monitor).contains("Ignored lines: 1")

    add_scans_slowly("06:02:00 K1 line")
    for watcher in [monitor, start_monitor()] {
      expect squeezed_screen(watcher).contains("Built 1 of 6")
        and squeezed_screen(watcher).contains("RELEASE LANE 1: 2 (K2)")
      expect squeezed_screen(watcher).contains("Ignored lines: 1")
    }
  })
}

test "a body that's scanned out can rejoin its lane, and an equal time isn't late" with scenarios {
  is_live = each(false, true)
  with_cars(6, () => {
    scans = "06:00:00 K2 lane 1, 06:00:30 K1 lane 1, 06:01:00 K2 out, 06:01:00 K2 lane 1"
    monitor = monitor_after(scans, is_live)
    expect squeezed_screen(monitor).contains("Lane 1 │ 1 2 ·")
      and squeezed_screen(monitor).contains("Ignored lines: 0")

    add_scans_slowly("06:01:00 K2 lane 2")
    for watcher in [monitor, start_monitor()] {
      expect squeezed_screen(watcher).contains("Lane 1 │ 1 ·")
        and squeezed_screen(watcher).contains("Lane 2 │ 2 ·")
    }
  })
}

test "a scan that's dated an hour ahead is warned of, but not one that's 30 seconds ahead"
    with scenarios {
  (ahead, warns) = each((1h, true), (30s, false))
  with_cars(6, () => {
    add_scans("K1 line", ahead)
    monitor = start_monitor()
    expect squeezed_screen(monitor).contains("Built 1 of 6")
    expect squeezed_screen(monitor).contains("scans.log line 1 is dated in the future") == warns
  })
}

// The advice

test "a hold ends when its time runs out, with no new scan or key" with scenarios {
  with_cars(4, () => {
    add_scans("K1 line, K2 repair, K3 lane 1")
    monitor = start_monitor("--takt 40s --travel 20s")
    expect eventually_shows(monitor, "HOLD for 2 (K2)")
    scenarios.wait(15s)
    expect raw_screen(monitor).contains("HOLD for 2 (K2)")
    scenarios.wait(7s)
    expect raw_screen(monitor).contains("RELEASE LANE 1: 3 (K3), which skips 1 lost slot")
  })
}

test "a hold ends even if the slots before it are lost" with scenarios {
  with_cars(4, () => {
    add_scans("K1 line, K2 repair, K3 out, K4 lane 1")
    monitor = start_monitor("--takt 10s --travel 5s")
    expect eventually_shows(monitor, "HOLD for 2 (K2)")
    scenarios.wait(12s)
    expect raw_screen(monitor).contains("HOLD for 3 (K3)")
    scenarios.wait(5s)
    expect raw_screen(monitor).contains("RELEASE LANE 1: 4 (K4), which skips 2 lost slots")
  })
}

test "a body waits while every lane is full, and is kept out once it's canceled" with scenarios {
  with_cars(4, () => {
    add_scans("K2 lane 1, K3 lane 2, K1 paint")
    first = start_monitor("--lanes 2 --depth 1")
    expect eventually_shows(first, "WAIT with 1 (K1): every lane is full")
    first.type_text("cy")
    expect eventually_shows(first, "KEEP OUT 1 (K1): canceled")
    first.type_text("q")
    expect first.wait_for_exit(1s) == 0

    second = start_monitor("--lanes 2 --depth 1")
    expect eventually_shows(second, "KEEP OUT 1 (K1): canceled")
    add_scans("K1 out")
    expect eventually_shows(second, "Nothing is arriving")
  })
}

test "a lane is kept until a restart, so two monitors may name different ones" with scenarios {
  with_cars(4, () => {
    add_scans("K1 lane 3, K2 paint")
    first = start_monitor()
    expect eventually_shows(first, "ENTER LANE 3: 2 (K2)")
    add_scans("K1 line")
    expect eventually_shows(first, "The lanes are empty")

    second = start_monitor()
    expect eventually_shows(second, "ENTER LANE 1: 2 (K2)")
    scenarios.wait(2s)
    expect raw_screen(first).contains("ENTER LANE 3: 2 (K2)")
    expect read_file("shift/decisions.log") is none
  })
}

// Between reading the two logs, the monitor would have named lane 3.
test "a lane that the screen never showed isn't kept" with scenarios {
  is_running = each(false, true)
  with_cars(4, () => {
    running = if is_running { start_monitor() } else { none }
    add_decision("K1 cancel")
    add_scans("K1 lane 3, K2 paint")
    expect eventually_shows(running else start_monitor(), "ENTER LANE 1: 2 (K2)")
  })
}

// The chosen car, and questions about it

test "a key that was meant for a car that has just been built doesn't decide on the next"
    with scenarios {
  with_cars(6, () => {
    monitor = monitor_after("06:00:00 K3 line")
    add_scans_slowly("06:01:00 K1 line")
    expect squeezed_screen(monitor).contains("skipped: 1")
    scenarios.wait(500ms)
    monitor.type_text("a")
    scenarios.wait(3s)
    expect saved_decisions().is_empty()
      and squeezed_screen(monitor).contains("The list has changed")

    monitor.type_text("a")
    expect eventually_shows(monitor, "Acknowledged that 2 (K2)")
      and saved_decisions() == ["K2 skip"]
  })
}

test "there's no wait after the planner's own decision, even if the disk fails to sync it"
    with scenarios {
  sync_fails = each(false, true)
  with_cars(6, () => {
    monitor = monitor_after("06:00:00 K3 line")
    if sync_fails {
      scenarios.main_host().edit_disk(disk => disk.syncs_before_failure = 1)
    }

    monitor.type_text("cy")
    scenarios.wait(500ms)
    scenarios.main_host().edit_disk(disk => disk.syncs_before_failure = none)
    monitor.type_text("a")
    expect eventually_shows(monitor, "Acknowledged that 2 (K2)")
    expect saved_decisions() == ["K1 cancel", "K2 skip"]
  })
}

test "a monitor that nobody touches keeps new skips and gaps in view" with scenarios {
  with_cars(30, () => {
    for number in 1..=8 { add_decision("K{number} skip") }
    add_scans("K9 line, K10 repair")
    (planner, operator) = (start_monitor(), start_monitor())
    planner.type_text("ay")
    expect eventually_shows(operator, "Gaps: 0, skipped: 9")

    add_scans_slowly("K12 line, K13 repair, K17 repair, K18 lane 1")
    expect cars_in_view(operator) == "K11 K13 K14 K15 K16 K17 K1 K2"
    expect squeezed_screen(operator).contains("K11 not painted SKIPPED, not acknowledged")
  })
}

test "a car that's built while the planner is being asked isn't canceled" with scenarios {
  with_cars(4, () => {
    add_scans(three_skipped)
    monitor = start_monitor()
    monitor.type_text("c")
    expect eventually_shows(monitor, "Cancel 1 (K1)?")
    add_scans("06:01:00 K1 line")
    monitor.type_text("y")
    expect eventually_shows(monitor, "1 (K1) is already built") and saved_decisions().is_empty()
  })
}

test "a question closes when its car's gap does, and y then saves nothing" with scenarios {
  key = each("a", "c")
  with_cars(6, () => {
    monitor = monitor_after("06:00:00 K1 line, 06:00:00 K2 repair, 06:00:00 K3 lane 1")
    monitor.type_text(key)
    expect eventually_shows(monitor, "2 (K2)?")
    add_scans_slowly("06:00:30 K2 lane 2")
    expect not squeezed_screen(monitor).contains("2 (K2)?")
      and squeezed_screen(monitor).contains("2 (K2) no longer has a gap")

    monitor.type_text("y")
    scenarios.wait(1s)
    expect saved_decisions().is_empty()
      and squeezed_screen(monitor).contains("RELEASE LANE 2: 2 (K2) Nothing is")
  })
}

test "a question closes when another planner cancels its car" with scenarios {
  with_cars(6, () => {
    (first, second) = (monitor_after("06:00:00 K3 line"), start_monitor())
    first.type_text("c")
    expect eventually_shows(first, "Cancel 1 (K1)?")
    second.type_text("cy")
    expect eventually_shows(first, "1 (K1) is already canceled")
    first.type_text("ya")
    expect eventually_shows(first, "The list has changed") and saved_decisions() == ["K1 cancel"]
  })
}

test "y saves nothing if the gap has closed since the logs were last read" with scenarios {
  with_cars(4, () => {
    add_scans("K1 repair, K2 repair")
    monitor = start_monitor()
    monitor.type_text("a")
    expect eventually_shows(monitor, "Skip 1 (K1)?")
    add_scans("K1 lane 1")
    monitor.type_text("ycy")
    expect eventually_shows(monitor, "The list has changed") and saved_decisions().is_empty()
  })
}

// Saving decisions and notices

test "Esc closes a question, and a skip is acknowledged once, with a message that goes"
    with scenarios {
  with_cars(9, () => {
    monitor = monitor_after("K2 line")
    monitor.type_text("c")
    expect eventually_shows(monitor, "Cancel 1 (K1)?")
    monitor.type_text("\x1b")
    expect becomes_true(5s, () => not raw_screen(monitor).contains("Cancel 1 (K1)?"))
    monitor.type_text("y")
    scenarios.wait(1s)
    expect saved_decisions().is_empty()

    message = "Acknowledged that 1 (K1) is skipped."
    monitor.type_text("a")
    expect eventually_shows(monitor, message)
    scenarios.wait(3s)
    expect raw_screen(monitor).contains(message)
    scenarios.wait(3s)
    expect not raw_screen(monitor).contains(message)

    monitor.type_text("a")
    scenarios.wait(1s)
    expect saved_decisions() == ["K1 skip"]
  })
}

test "a decision that's gone from its log stands until a restart" with scenarios {
  with_cars(9, () => {
    first = monitor_after("K3 line")
    first.type_text("cy")
    expect eventually_shows(first, "Canceled 1 (K1).")
    write_file("shift/decisions.log", "")
    expect eventually_shows(first, "A log was rewritten")
    expect raw_screen(first).contains("skipped: 1")

    restarted = squeezed_screen(start_monitor())
    expect restarted.contains("skipped: 2") and not restarted.contains("rewritten")
    expect restarted.contains("1 K1 not painted SKIPPED, not acknowledged")
  })
}

test "skips and decisions outlast a power loss" with scenarios {
  with_cars(4, () => {
    add_scans(three_skipped)
    first = start_monitor()
    first.type_text("acy")
    expect eventually_shows(first, "Canceled 2 (K2).")
    scenarios.power_loss()

    second = start_monitor()
    expect saved_decisions() == ["K1 skip", "K2 cancel"]
    expect eventually_shows(second, "skipped: 2")
      and eventually_shows(second, "skipped, acknowledged")
    expect eventually_shows(second, "SKIPPED, not acknowledged")
  })
}

test "two planners who decide at the same time see each other's decisions" with scenarios {
  with_cars(4, () => {
    add_scans(three_skipped)
    (first, second) = (start_monitor(), start_monitor())
    first.type_text("c")
    second.type_text("\x1b[Bc")
    expect eventually_shows(first, "Cancel 1 (K1)?") and eventually_shows(second, "Cancel 2 (K2)?")

    // A monitor that's suspended for seconds gives up its turn at the file, and says "Not saved".
    sim.set_max_delay(50ms)
    simulate(only: [], () => {
      first.type_text("y")
      second.type_text("y")
      expect eventually_shows(first, "skipped: 1") and eventually_shows(second, "skipped: 1")
    })

    expect saved_decisions().sorted() == ["K1 cancel", "K2 cancel"]
  })
}

test "a decision that can't be saved isn't shown as made" with scenarios {
  with_cars(4, () => {
    add_scans(three_skipped)
    monitor = start_monitor()
    scenarios.set_disk_fault(:full)
    monitor.type_text("cy")
    expect eventually_shows(monitor, "Not saved") and eventually_shows(monitor, "skipped: 3")

    scenarios.set_disk_fault(:ok)
    monitor.type_text("cy")
    expect eventually_shows(monitor, "skipped: 2") and saved_decisions() == ["K1 cancel"]
  })
}

test "a decision that took effect isn't called not saved" with scenarios {
  with_cars(4, () => {
    add_scans(three_skipped)
    monitor = start_monitor()
    scenarios.main_host().edit_disk(disk => disk.syncs_before_failure = 1)
    monitor.type_text("cy")
    expect eventually_shows(monitor, "skipped: 2") and not raw_screen(monitor).contains("Not saved")
  })
}

test "wherever a save fails, the screen says whether the decision is in the log" with scenarios {
  (keys, changes_that_work) = (each("a", "cy"), each(0..10))
  with_cars(4, () => {
    add_scans(three_skipped)
    monitor = start_monitor()
    scenarios.main_host().edit_disk(disk => disk.failing_changes = [changes_that_work])
    monitor.type_text(keys)
    scenarios.wait(3s)
    expect raw_screen(monitor).contains("Not saved") == saved_decisions().is_empty()
    expect raw_screen(monitor).contains("1 (K1)") == (saved_decisions().size == 1)
  })
}

test "s saves a notice for each station, and the help says when there's news for them"
    with scenarios {
  with_cars(4, () => {
    add_scans(three_skipped)
    monitor = start_monitor()
    expect eventually_shows(monitor, "save NEW notices")
    monitor.type_text("as")
    expect eventually_shows(monitor, "Saved notice") and eventually_shows(monitor, "save notices")
    expect notice("seats").contains("car K1: S1\n")
      and notice("dashboards").contains("car K1: D1\n")

    add_scans("06:01:00 K1 line")
    expect eventually_shows(monitor, "save NEW notices")
    scenarios.set_disk_fault(:full)
    monitor.type_text("s")
    expect eventually_shows(monitor, "Not saved") and eventually_shows(monitor, "save NEW notices")
    expect notice("seats").contains("car K1")
  })
}

// Logs that can't be read

test "logs that can't be read are reported, and nothing is saved from them" with scenarios {
  with_cars(4, () => {
    add_scans(three_skipped)
    monitor = start_monitor()
    scenarios.main_host().edit_disk(disk => disk.denied = ["shift/scans.log"])
    expect eventually_shows(monitor, "Out of date") and eventually_shows(monitor, "skipped: 3")
    monitor.type_text("s")
    expect eventually_shows(monitor, "Not saved") and read_file("shift/notice-seats.txt") is none
  })
}

test "a log that goes missing isn't taken for an empty one" with scenarios {
  with_cars(4, () => {
    add_scans(three_skipped)
    monitor = start_monitor()
    scenarios.main_host().edit_disk(disk => { _ = disk.files.swap_remove("shift/scans.log") })
    expect eventually_shows(monitor, "Out of date")
  })
}

test "whichever log can't be read, and why, nothing is saved until it's back" with scenarios {
  (log, is_missing) = (each("shift/scans.log", "shift/decisions.log"), each(false, true))
  keys = each("s", "a", "cy")
  with_cars(4, () => {
    add_scans(three_skipped)
    add_decision("K3 skip")
    contents = read_file(log) else panic("it was just written")
    monitor = start_monitor()
    scenarios.main_host().edit_disk(disk => {
      if is_missing { _ = disk.files.swap_remove(log) } else { disk.denied = [log] }
    })

    expect eventually_shows(monitor, "Out of date")
    monitor.type_text(keys)
    expect eventually_shows(monitor, "Not saved") and read_file("shift/notice-seats.txt") is none

    scenarios.main_host().edit_disk(disk => disk.denied = [])
    write_file(log, contents)
    expect becomes_true(5s, () => not raw_screen(monitor).contains("Out of date"))
    expect saved_decisions() == ["K3 skip"] and not raw_screen(monitor).contains("rewritten")
  })
}
