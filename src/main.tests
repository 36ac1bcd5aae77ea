// These tests run the real main on a simulated machine, where waiting takes no time.
import sim
import time
import extra/tui
import server/scenarios {
  HostProcess, becomes_true, read_file, run_command, start_command, write_file,
}

const plan_text = "car,seats,dashboard\nK1,S1,D1\nK2,S2,D2\nK3,S3,D3\nK4,S4,D4\n"

fn screen(monitor: HostProcess) -> Text {
  var pane = tui.Pane.new(80, 24, 0)
  _ = pane.push(monitor.terminal_output().bytes)
  pane.frame(0).text()
}

fn shows(monitor: HostProcess, text: Str) -> Bool {
  becomes_true(5s, () => screen(monitor).contains(text))
}

fn start_monitor() -> HostProcess {
  monitor = start_command("shift", has_terminal: true)
  expect shows(monitor, "Car Sequence Watch")
  monitor
}

fn with_plan(body: fn()) {
  scenarios.run(main, autostart: false, () => {
    write_file("shift/plan.csv", plan_text)
    body()
  })
}

test "q quits, and Ctrl-C isn't a success" with scenarios {
  (key, exit_code) = each(("q", 0), ("\x03", 130))
  with_plan(() => {
    monitor = start_monitor()
    monitor.type_text(key)
    expect monitor.wait_for_exit(1s) == exit_code
  })
}

test "it says why it can't start" with scenarios {
  with_plan(() => {
    piped = run_command("shift")
    expect piped.exit_code == 1 and piped.stderr.contains("can't use the terminal")

    write_file("shift/plan.csv", "{plan_text}K2,S5,D5\n")
    repeated = run_command("shift")
    expect repeated.exit_code == 1
    expect repeated.stderr == "carwatch: can't use plan.csv: slots 2 and 5 have the same car\n"
  })
}

test "scans are followed as they're written" with scenarios {
  with_plan(() => {
    monitor = start_monitor()
    expect shows(monitor, "No scans yet")
    write_file("shift/scans.log", "2027-01-07T06:00:00Z K1 line\n2027-01-07T06:01:00Z K2 li")
    expect shows(monitor, "Built 1 of 4")
    write_file("shift/scans.log", "2027-01-07T06:00:00Z K1 line\n2027-01-07T06:01:00Z K2 line\n")
    expect shows(monitor, "Built 2 of 4")
  })
}

test "a hold ends when its time runs out, with no new scan or key" with scenarios {
  with_plan(() => {
    now = Clock.now()
    write_file("shift/scans.log", "{now} K1 line\n{now} K2 repair\n{now} K3 lane 1\n")
    monitor = start_command("shift --takt 40s --travel 20s", has_terminal: true)
    expect shows(monitor, "HOLD for 2 (K2)")
    scenarios.wait(15s)
    expect screen(monitor).contains("HOLD for 2 (K2)")
    scenarios.wait(7s)
    expect screen(monitor).contains("RELEASE LANE 1: 3 (K3), which skips 1 lost slot")
  })
}

test "a hold ends even if the slots before it are lost" with scenarios {
  with_plan(() => {
    now = Clock.now()
    scans = "{now} K1 line\n{now} K2 repair\n{now} K3 out\n{now} K4 lane 1\n"
    write_file("shift/scans.log", scans)
    monitor = start_command("shift --takt 10s --travel 5s", has_terminal: true)
    expect shows(monitor, "HOLD for 2 (K2)")
    scenarios.wait(12s)
    expect screen(monitor).contains("HOLD for 3 (K3)")
    scenarios.wait(5s)
    expect screen(monitor).contains("RELEASE LANE 1: 4 (K4), which skips 2 lost slots")
  })
}

const three_skipped = "2027-01-07T06:00:00Z K4 line\n"

// The decisions that are saved, without their times.
fn saved_decisions() -> List<Text> {
  log = read_file("shift/decisions.log") else return []
  log.lines().map(line => line.words().list()[1..].join(" "))
}

test "skips and decisions outlast a power loss" with scenarios {
  with_plan(() => {
    write_file("shift/scans.log", three_skipped)
    first = start_monitor()
    first.type_text("acy")
    expect shows(first, "Canceled 2 (K2).")
    scenarios.power_loss()

    second = start_monitor()
    expect saved_decisions() == ["K1 skip", "K2 cancel"]
    expect shows(second, "skipped: 2") and shows(second, "skipped, acknowledged")
    expect shows(second, "SKIPPED, not acknowledged")
  })
}

test "two planners who decide at the same time see each other's decisions" with scenarios {
  with_plan(() => {
    write_file("shift/scans.log", three_skipped)
    (first, second) = (start_monitor(), start_monitor())
    first.type_text("c")
    second.type_text("\x1b[Bc")
    expect shows(first, "Cancel 1 (K1)?") and shows(second, "Cancel 2 (K2)?")

    // A monitor that's suspended for seconds gives up its turn at the file, and says "Not saved".
    sim.set_max_delay(50ms)
    simulate(only: [], () => {
      first.type_text("y")
      second.type_text("y")
      expect shows(first, "skipped: 1") and shows(second, "skipped: 1")
    })

    expect saved_decisions().sorted() == ["K1 cancel", "K2 cancel"]
  })
}

test "a decision that can't be saved isn't shown as made" with scenarios {
  with_plan(() => {
    write_file("shift/scans.log", three_skipped)
    monitor = start_monitor()
    scenarios.set_disk_fault(:full)
    monitor.type_text("cy")
    expect shows(monitor, "Not saved") and shows(monitor, "skipped: 3")

    scenarios.set_disk_fault(:ok)
    monitor.type_text("cy")
    expect shows(monitor, "skipped: 2") and saved_decisions() == ["K1 cancel"]
  })
}

test "a decision that took effect isn't called not saved" with scenarios {
  with_plan(() => {
    write_file("shift/scans.log", three_skipped)
    monitor = start_monitor()
    scenarios.main_host().edit_disk(disk => disk.syncs_before_failure = 1)
    monitor.type_text("cy")
    expect shows(monitor, "skipped: 2") and not screen(monitor).contains("Not saved")
  })
}

test "wherever a save fails, the screen says whether the decision is in the log" with scenarios {
  (keys, changes_that_work) = (each("a", "cy"), each(0..10))
  with_plan(() => {
    write_file("shift/scans.log", three_skipped)
    monitor = start_monitor()
    scenarios.main_host().edit_disk(disk => disk.failing_changes = [changes_that_work])
    monitor.type_text(keys)
    scenarios.wait(3s)
    expect screen(monitor).contains("Not saved") == saved_decisions().is_empty()
    expect screen(monitor).contains("1 (K1)") == (saved_decisions().size == 1)
  })
}

test "a car that's built while the planner is being asked isn't canceled" with scenarios {
  with_plan(() => {
    write_file("shift/scans.log", three_skipped)
    monitor = start_monitor()
    monitor.type_text("c")
    expect shows(monitor, "Cancel 1 (K1)?")
    write_file("shift/scans.log", "{three_skipped}2027-01-07T06:01:00Z K1 line\n")
    monitor.type_text("y")
    expect shows(monitor, "1 (K1) is already built") and saved_decisions().is_empty()
  })
}

fn notice(station: Str) -> Text {
  read_file("shift/notice-{station}.txt") else panic("it's missing")
}

test "s saves a notice for each station, and the help says when there's news for them"
    with scenarios {
  with_plan(() => {
    write_file("shift/scans.log", three_skipped)
    monitor = start_monitor()
    expect shows(monitor, "save NEW notices")
    monitor.type_text("as")
    expect shows(monitor, "Saved notice") and shows(monitor, "save notices")
    expect notice("seats").contains("car K1: S1\n")
      and notice("dashboards").contains("car K1: D1\n")

    write_file("shift/scans.log", "{three_skipped}2027-01-07T06:01:00Z K1 line\n")
    expect shows(monitor, "save NEW notices")
    scenarios.set_disk_fault(:full)
    monitor.type_text("s")
    expect shows(monitor, "Not saved") and shows(monitor, "save NEW notices")
    expect notice("seats").contains("car K1")
  })
}

test "logs that can't be read are reported, and nothing is saved from them" with scenarios {
  with_plan(() => {
    write_file("shift/scans.log", three_skipped)
    monitor = start_monitor()
    scenarios.main_host().edit_disk(disk => disk.denied = ["shift/scans.log"])
    expect shows(monitor, "Out of date") and shows(monitor, "skipped: 3")
    monitor.type_text("s")
    expect shows(monitor, "Not saved") and read_file("shift/notice-seats.txt") is none
  })
}

test "a log that goes missing isn't taken for an empty one" with scenarios {
  with_plan(() => {
    write_file("shift/scans.log", three_skipped)
    monitor = start_monitor()
    scenarios.main_host().edit_disk(disk => { _ = disk.files.swap_remove("shift/scans.log") })
    expect shows(monitor, "Out of date")
  })
}

test "whichever log can't be read, and why, nothing is saved until it's back" with scenarios {
  (log, is_missing) = (each("shift/scans.log", "shift/decisions.log"), each(false, true))
  keys = each("s", "a", "cy")
  with_plan(() => {
    write_file("shift/scans.log", three_skipped)
    write_file("shift/decisions.log", "2027-01-07T06:00:00Z K3 skip\n")
    contents = read_file(log) else panic("it was just written")
    monitor = start_monitor()
    scenarios.main_host().edit_disk(disk => {
      if is_missing { _ = disk.files.swap_remove(log) } else { disk.denied = [log] }
    })

    expect shows(monitor, "Out of date")
    monitor.type_text(keys)
    expect shows(monitor, "Not saved") and read_file("shift/notice-seats.txt") is none

    scenarios.main_host().edit_disk(disk => disk.denied = [])
    write_file(log, contents)
    expect becomes_true(5s, () => not screen(monitor).contains("Out of date"))
    expect saved_decisions() == ["K3 skip"] and not screen(monitor).contains("rewritten")
  })
}

fn with_six_cars(body: fn()) {
  with_plan(() => {
    write_file("shift/plan.csv", "{plan_text}K5,S5,D5\nK6,S6,D6\n")
    body()
  })
}

// Takes scans such as "06:00:00 K1 paint, 06:02:00 K1 lane 2", of a day that's past. A monitor
// that's running has time to read each one.
fn add_scans(scans: Str) {
  yesterday = time.date(Clock.now() - 24h)
  for scan in scans.split(',') {
    log = read_file("shift/scans.log") else ""
    write_file("shift/scans.log", "{log}{yesterday}T{scan.trim().replace(" K", "Z K")}\n")
    scenarios.wait(600ms)
  }
}

// The monitor either finds the scans at its start, or follows them as they arrive.
fn monitor_after(scans: Str, is_live: Bool = false) -> HostProcess {
  if not is_live { add_scans(scans) }
  monitor = start_monitor()
  if is_live { add_scans(scans) }
  monitor
}

// Whether the screen has this text now, with each run of spaces as one.
fn reads(monitor: HostProcess, text: Str) -> Bool {
  screen(monitor).words().list().join(" ").contains(text)
}

test "a repeated lane scan doesn't put the car behind it in front" with scenarios {
  is_live = each(false, true)
  with_six_cars(() => {
    scans = "06:00:00 K2 lane 1, 06:00:30 K1 lane 1, 06:00:00 K2 lane 1, 06:00:40 K2 lane 1"
    monitor = monitor_after(scans, is_live)
    expect reads(monitor, "RELEASE LANE 1: 2 (K2)") and reads(monitor, "Lane 1 │ 2 1 ·")
    expect reads(monitor, "1 K1 in lane 1 0:00 LOST: stuck behind 2")
    expect reads(monitor, "Ignored lines: 2")
  })
}

test "a late paint scan doesn't take a body out of its lane, but a late line scan builds it"
    with scenarios {
  is_live = each(false, true)
  with_six_cars(() => {
    monitor = monitor_after("06:03:00 K1 lane 1, 06:03:30 K2 lane 1, 06:00:00 K1 paint", is_live)
    expect reads(monitor, "RELEASE LANE 1: 1 (K1)") and reads(monitor, "Lane 1 │ 1 2 ·")
    expect reads(monitor, "Arriving │") and reads(monitor, "Ignored lines: 1")

    add_scans("06:02:00 K1 line")
    for watcher in [monitor, start_monitor()] {
      expect reads(watcher, "Built 1 of 6") and reads(watcher, "RELEASE LANE 1: 2 (K2)")
      expect reads(watcher, "Ignored lines: 1")
    }
  })
}

test "a body that's scanned out can rejoin its lane, and an equal time isn't late" with scenarios {
  is_live = each(false, true)
  with_six_cars(() => {
    scans = "06:00:00 K2 lane 1, 06:00:30 K1 lane 1, 06:01:00 K2 out, 06:01:00 K2 lane 1"
    monitor = monitor_after(scans, is_live)
    expect reads(monitor, "Lane 1 │ 1 2 ·") and reads(monitor, "Ignored lines: 0")

    add_scans("06:01:00 K2 lane 2")
    for watcher in [monitor, start_monitor()] {
      expect reads(watcher, "Lane 1 │ 1 ·") and reads(watcher, "Lane 2 │ 2 ·")
    }
  })
}

test "a key that was meant for a car that has just been built doesn't decide on the next"
    with scenarios {
  with_six_cars(() => {
    monitor = monitor_after("06:00:00 K3 line")
    add_scans("06:01:00 K1 line")
    expect reads(monitor, "skipped: 1")
    scenarios.wait(500ms)
    monitor.type_text("a")
    scenarios.wait(3s)
    expect saved_decisions().is_empty() and reads(monitor, "The list has changed")

    monitor.type_text("a")
    expect shows(monitor, "Acknowledged that 2 (K2)") and saved_decisions() == ["K2 skip"]
  })
}

test "there's no wait after the planner's own decision, even if the disk fails to sync it"
    with scenarios {
  sync_fails = each(false, true)
  with_six_cars(() => {
    monitor = monitor_after("06:00:00 K3 line")
    if sync_fails {
      scenarios.main_host().edit_disk(disk => disk.syncs_before_failure = 1)
    }

    monitor.type_text("cy")
    scenarios.wait(500ms)
    scenarios.main_host().edit_disk(disk => disk.syncs_before_failure = none)
    monitor.type_text("a")
    expect shows(monitor, "Acknowledged that 2 (K2)")
    expect saved_decisions() == ["K1 cancel", "K2 skip"]
  })
}

test "a question closes when its car's gap does, and y then saves nothing" with scenarios {
  key = each("a", "c")
  with_six_cars(() => {
    monitor = monitor_after("06:00:00 K1 line, 06:00:00 K2 repair, 06:00:00 K3 lane 1")
    monitor.type_text(key)
    expect shows(monitor, "2 (K2)?")
    add_scans("06:00:30 K2 lane 2")
    expect not reads(monitor, "2 (K2)?") and reads(monitor, "2 (K2) no longer has a gap")

    monitor.type_text("y")
    scenarios.wait(1s)
    expect saved_decisions().is_empty() and reads(monitor, "RELEASE LANE 2: 2 (K2) Nothing is")
  })
}

test "y saves nothing if the gap has closed since the logs were last read" with scenarios {
  with_plan(() => {
    scans = "{Clock.now()} K1 repair\n{Clock.now()} K2 repair\n"
    write_file("shift/scans.log", scans)
    monitor = start_monitor()
    monitor.type_text("a")
    expect shows(monitor, "Skip 1 (K1)?")
    write_file("shift/scans.log", "{scans}{Clock.now()} K1 lane 1\n")
    monitor.type_text("ycy")
    expect shows(monitor, "The list has changed") and saved_decisions().is_empty()
  })
}

test "a question closes when another planner cancels its car" with scenarios {
  with_six_cars(() => {
    (first, second) = (monitor_after("06:00:00 K3 line"), start_monitor())
    first.type_text("c")
    expect shows(first, "Cancel 1 (K1)?")
    second.type_text("cy")
    expect shows(first, "1 (K1) is already canceled")
    first.type_text("ya")
    expect shows(first, "The list has changed") and saved_decisions() == ["K1 cancel"]
  })
}

test "a scan that's dated an hour ahead is warned of, but not one that's 30 seconds ahead"
    with scenarios {
  (ahead, warns) = each((1h, true), (30s, false))
  with_six_cars(() => {
    write_file("shift/scans.log", "{Clock.now() + ahead} K1 line\n")
    monitor = start_monitor()
    expect reads(monitor, "Built 1 of 6")
    expect reads(monitor, "scans.log line 1 is dated in the future") == warns
  })
}

test "a body waits while every lane is full, and is kept out once it's canceled" with scenarios {
  with_plan(() => {
    now = Clock.now()
    scans = "{now} K2 lane 1\n{now} K3 lane 2\n{now} K1 paint\n"
    write_file("shift/scans.log", scans)
    first = start_command("shift --lanes 2 --depth 1", has_terminal: true)
    expect shows(first, "WAIT with 1 (K1): every lane is full")
    first.type_text("cy")
    expect shows(first, "KEEP OUT 1 (K1): canceled")
    first.type_text("q")
    expect first.wait_for_exit(1s) == 0

    second = start_command("shift --lanes 2 --depth 1", has_terminal: true)
    expect shows(second, "KEEP OUT 1 (K1): canceled")
    write_file("shift/scans.log", "{scans}{now} K1 out\n")
    expect shows(second, "Nothing is arriving")
  })
}

test "a lane is kept until a restart, so two monitors may name different ones" with scenarios {
  with_plan(() => {
    now = Clock.now()
    scans = "{now} K1 lane 3\n{now} K2 paint\n"
    write_file("shift/scans.log", scans)
    first = start_monitor()
    expect shows(first, "ENTER LANE 3: 2 (K2)")
    write_file("shift/scans.log", "{scans}{now} K1 line\n")
    expect shows(first, "The lanes are empty")

    second = start_monitor()
    expect shows(second, "ENTER LANE 1: 2 (K2)")
    scenarios.wait(2s)
    expect screen(first).contains("ENTER LANE 3: 2 (K2)")
    expect read_file("shift/decisions.log") is none
  })
}

// Between reading the two logs, the monitor would have named lane 3.
test "a lane that the screen never showed isn't kept" with scenarios {
  is_running = each(false, true)
  with_plan(() => {
    running = if is_running { start_monitor() } else { none }
    now = Clock.now()
    write_file("shift/decisions.log", "{now} K1 cancel\n")
    write_file("shift/scans.log", "{now} K1 lane 3\n{now} K2 paint\n")
    expect shows(running else start_monitor(), "ENTER LANE 1: 2 (K2)")
  })
}

// The cars in the watch list's rows, as in "K4 K5".
fn cars_in_view(monitor: HostProcess) -> Text {
  rows = screen(monitor).cut_text("Outlook").1 else ""
  rows.words().filter(word => word.starts_with("K")).join(" ")
}

test "a monitor that nobody touches keeps new skips and gaps in view" with scenarios {
  with_plan(() => {
    var cars = "car,seats,dashboard\n", decisions = ""
    now = Clock.now()
    for number in 1..=30 { cars.add("K{number},S,D\n") }
    for number in 1..=8 { decisions.add("{now} K{number} skip\n") }
    var scans = "{now} K9 line\n{now} K10 repair\n"
    write_file("shift/plan.csv", cars)
    write_file("shift/decisions.log", decisions)
    write_file("shift/scans.log", scans)
    (planner, operator) = (start_monitor(), start_monitor())
    planner.type_text("ay")
    expect shows(operator, "Gaps: 0, skipped: 9")

    for scan in ["K12 line", "K13 repair", "K17 repair", "K18 lane 1"] {
      scans.add("{Clock.now()} {scan}\n")
      write_file("shift/scans.log", scans)
      scenarios.wait(600ms)
    }

    expect cars_in_view(operator) == "K11 K13 K14 K15 K16 K17 K1 K2"
    expect reads(operator, "K11 not painted SKIPPED, not acknowledged")
  })
}
