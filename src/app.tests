import time
import ./helpers { Step, few_cars, few_lanes, floor_after, numbered_plan, start }

fn new_app() -> App {
  var app =
    App.new(numbered_plan(few_cars), Plant { lanes: few_lanes, depth: 2, takt: 60s, travel: 90s })
  app.refresh(start)
  app
}

fn log_line(step: Step) -> Text {
  (car, what): (Int, Text) = match step {
    :paint(car) => (car, "paint")
    :repair(car) => (car, "repair")
    :out(car) => (car, "out")
    :enter(car, lane) => (car, "lane {lane + 1}")
    :build(car) => (car, "line")
    :decide(car, :skip) => (car, "skip")
    :decide(car, :cancel) => (car, "cancel")
  }

  "{time.format(start)} K{car + 1} {what}\n"
}

test "following the logs gives the floor that they describe, and so does a restart" (
  steps: List<Step>,
) {
  var running = new_app(), scans = "", decisions = ""
  for step in steps {
    if step is :decide(_, _) { decisions.add(log_line(step)) } else { scans.add(log_line(step)) }
    running.read_decisions(decisions)
    running.read_scans(scans)
  }

  var restarted = new_app()
  restarted.read_decisions(decisions)
  restarted.read_scans(scans)
  expect running.floor == floor_after(steps)
  expect running == restarted
}

fn scan_log(steps: [Step]) -> Text {
  steps.filter(step => step is not :decide(_, _)).map(log_line).join("")
}

test "whichever lines a log gains or loses, each scan counts once and in its place" (
  choices: List<(Step, Bool)>,
) {
  steps = choices.map(choice => choice.0)
  partial = scan_log(choices.filter(choice => choice.1).map(choice => choice.0))
  var app = new_app()
  app.read_decisions(steps.filter(step => step is :decide(_, _)).map(log_line).join(""))
  var restarted = copy app
  restarted.read_scans(scan_log(steps))

  app.read_scans(partial)
  for log in [scan_log(steps), partial, "", partial, scan_log(steps)] {
    app.read_scans(log)
    expect app.floor == floor_after(steps)
  }

  expect app == restarted
}

test "a bad decision is set aside, and the rest are read" {
  var app = new_app()
  app.read_decisions("{time.format(start)} K1 scrap\n{log_line(:decide(1, :skip))}")
  expect app.floor.skipped() == [1]
  expect app.bad_entries.map(entry => "{entry.file} {entry.line.number}: {entry.reason}")
    == ["decisions.log 1: it isn't skip or cancel"]
}

test "the last decision counts even if an editor left it without a line break" {
  var app = new_app()
  app.read_scans(log_line(:enter(0, 0)))
  app.read_decisions("{time.format(start)} K1 cancel")
  expect app.forecast.advice == :take_out(0, 0)
}

test "a restart finds every decision, however an editor saved the log" (steps: List<Step>) {
  (mark, line_break) = (each("", "\u{feff}"), each("\n", "\r\n"))
  decided = steps.filter(step => step is :decide(_, _))
  lines = decided.map(step => copy log_line(step).trim())
  var app = new_app()
  app.read_decisions("{mark}{lines.join(line_break)}{line_break.repeat(each(0..3))}")
  expect app.floor == floor_after(decided) and app.bad_entries.is_empty()
}

// There are few cars and times, so that scans often repeat and tie.
data DrawnScan { car: Int, checkpoint: Text, time: Moment }

fn DrawnScan.new(car: u8, checkpoint: u8, age: u8) -> DrawnScan {
  checkpoints = ["lane 1", "lane 2", "paint", "repair", "out", "lane 1", "paint", "line"]
  DrawnScan {
    car: car % 3 + 1,
    checkpoint: checkpoints[checkpoint % checkpoints.size],
    time: start - 20s * Int(age % 4),
  }
}

fn DrawnScan.log_line(self) -> Text { "{time.format(@time)} K{@car} {@checkpoint}\n" }

fn reason_to_ignore(scan: DrawnScan, counted: [DrawnScan]) -> Text? {
  last = try counted.last_where(earlier => earlier.car == scan.car)
  if last.checkpoint == "line" { return "that car is already built" }
  if scan.checkpoint == "line" { return none }
  if scan.checkpoint == last.checkpoint { return "it repeats that car's last scan" }
  if scan.time < last.time { "it's dated before that car's last scan" } else { none }
}

test "just the repeated and late scans are ignored, with the reason, and they change nothing" (
  choices: List<(u8, u8, u8)>,
) {
  var app = new_app(), log = "", counted = List<DrawnScan>(), ignored = List<(Int, Text)>()
  for at, (car, checkpoint, age) in choices {
    scan = DrawnScan.new(car, checkpoint, age)
    before = copy app
    log.add(scan.log_line())
    app.read_scans(log)
    if reason_to_ignore(scan, counted) is some(reason) {
      ignored.push((at + 1, reason))
      expect app.floor == before.floor and app.forecast == before.forecast
      expect app.misplaced == before.misplaced and app.counted_scans == before.counted_scans
    } else {
      counted.push(scan)
    }

    expect app.bad_entries.map(entry => (entry.line.number, entry.reason)) == ignored
  }

  var restarted = new_app()
  restarted.read_scans(log)
  expect app == restarted

  // A log that's cut and put back is replayed.
  for contents in ["", log] { app.read_scans(contents) }
  expect app == restarted
}
