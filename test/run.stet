// Runs the built program, PROGRAM, on a terminal of its own, with months of scans to catch up on.
import exec
import io
import net
import settings
import tasks
import extra/tui

const car_count = 100_000
const stamp = "2027-01-07T06:00:00Z"

// The first half of the plan is built, apart from its first car. The second half has only been
// painted, and its first car came last.
fn write_shift() {
  var plan = "car,seats,dashboard\n", scans = ""
  for number in 1..=car_count { plan.add("K{number},S{number},D{number}\n") }
  for number in 2..=car_count / 2 {
    for checkpoint in ["paint", "lane {number % 4 + 1}", "line"] {
      scans.add("{stamp} K{number} {checkpoint}\n")
    }
  }

  for number in car_count / 2 + 2..=car_count { scans.add("{stamp} K{number} paint\n") }
  scans.add("{stamp} K{car_count / 2 + 1} paint\n")

  io.make_folders("shift")
  io.save("shift/plan.csv", plan)
  io.save("shift/scans.log", scans)
}

// Plays the program's output on `screen`, which is a terminal emulator, until that shows `text`.
fn wait_for(terminal: net.Conn, edit screen: tui.Pane, text: Str) {
  // The clock on the screen keeps changing, so a limit on each read wouldn't end this.
  deadline = Clock.monotonic() + 30s
  while not screen.frame(0).text().contains(text) {
    output = tasks.limit_waits(deadline - Clock.monotonic(), () => terminal.next()) catch _ { none }
    _ = screen.push(output else panic("it didn't show {text}, but {screen.frame(0).text()}"))
  }
}

fn main() {
  program = settings.program("PROGRAM") else panic("PROGRAM isn't set")
  options = exec.Start {
    input: :terminal,
    output: :terminal,
    rows: 24,
    columns: 80,
    input_permit: exec.any_input(),
  }

  write_shift()
  :started(child) = exec.start("{program} shift", options) else panic("it didn't start")
  terminal = Exec.stream(child, :input) else panic("it has no terminal")
  var screen = tui.Pane.new(80, 24, 0)
  wait_for(terminal, edit screen, "Misplaced: 1 of 99999")
  wait_for(terminal, edit screen, "LOST: the lanes will fill first")
  wait_for(terminal, edit screen, "ENTER LANE 1: 50002 (K50002)")

  terminal.add("as".bytes)
  wait_for(terminal, edit screen, "Saved notice")
  if not io.read_text("shift/notice-seats.txt").contains("slot 1, car K1: S1\n") {
    panic("the notice doesn't have the acknowledged car")
  }

  io.append_lines("shift/scans.log", "{stamp} K1 lane 3\n")
  wait_for(terminal, edit screen, "RELEASE LANE 3: 1 (K1)")

  // This skips half of the conveyor, and leaves a gap for each body in the other half.
  io.append_lines(
    "shift/scans.log",
    "{stamp} K{car_count * 3 / 4} line\n{stamp} K{car_count} lane 1\n",
  )
  wait_for(terminal, edit screen, "Gaps: 24999, skipped: 25000")
  terminal.add("q".bytes)

  // Read to the end, since it can't end while the terminal's buffer is full.
  while tasks.limit_waits(10s, () => terminal.next()) is not none {}
  if not exec.wait_for_end(child) is :exited(0) { panic("it didn't end cleanly") }
}
