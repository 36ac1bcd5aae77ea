// These tests run the real main on a simulated machine, where waiting takes no time.
import extra/tui
import server/scenarios { HostProcess, becomes_true, run_command, start_command, write_file }

const plan_text = "car,seats,dashboard\nK1,S1,D1\nK2,S2,D2\nK3,S3,D3\nK4,S4,D4\n"

fn screen(monitor: HostProcess) -> Text {
  var pane = tui.Pane.new(80, 24, 0)
  _ = pane.push(monitor.terminal_output().bytes)
  pane.frame(0).text()
}

fn shows(monitor: HostProcess, text: Str) -> Bool {
  becomes_true(5s, () => screen(monitor).contains(text))
}

fn start_monitor() -> HostProcess {
  monitor = start_command("shift", has_terminal: true)
  expect shows(monitor, "Car Sequence Watch")
  monitor
}

fn with_plan(body: fn()) {
  scenarios.run(main, autostart: false, () => {
    write_file("shift/plan.csv", plan_text)
    body()
  })
}

test "q quits, and Ctrl-C isn't a success" with scenarios {
  (key, exit_code) = each(("q", 0), ("\x03", 130))
  with_plan(() => {
    monitor = start_monitor()
    monitor.type_text(key)
    expect monitor.wait_for_exit(1s) == exit_code
  })
}

test "it says why it can't start" with scenarios {
  with_plan(() => {
    piped = run_command("shift")
    expect piped.exit_code == 1 and piped.stderr.contains("can't use the terminal")

    write_file("shift/plan.csv", "{plan_text}K2,S5,D5\n")
    repeated = run_command("shift")
    expect repeated.exit_code == 1
    expect repeated.stderr == "carwatch: can't use plan.csv: slots 2 and 5 have the same car\n"
  })
}

test "scans are followed as they're written" with scenarios {
  with_plan(() => {
    monitor = start_monitor()
    expect shows(monitor, "No scans yet")
    write_file("shift/scans.log", "2027-01-07T06:00:00Z K1 line\n2027-01-07T06:01:00Z K2 li")
    expect shows(monitor, "Built 1 of 4")
    write_file("shift/scans.log", "2027-01-07T06:00:00Z K1 line\n2027-01-07T06:01:00Z K2 line\n")
    expect shows(monitor, "Built 2 of 4")
  })
}
