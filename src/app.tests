import time
import ./helpers { Step, few_cars, few_lanes, floor_after, numbered_plan, start }

fn new_app() -> App {
  var app =
    App.new(numbered_plan(few_cars), Plant { lanes: few_lanes, depth: 2, takt: 60s, travel: 90s })
  app.refresh(start)
  app
}

fn log_line(step: Step) -> Text {
  (car, what): (Int, Text) = match step {
    :paint(car) => (car, "paint")
    :repair(car) => (car, "repair")
    :out(car) => (car, "out")
    :enter(car, lane) => (car, "lane {lane + 1}")
    :build(car) => (car, "line")
    :decide(car, :skip) => (car, "skip")
    :decide(car, :cancel) => (car, "cancel")
  }

  "{time.format(start)} K{car + 1} {what}\n"
}

test "following the logs gives the floor that they describe, and so does a restart" (
  steps: List<Step>,
) {
  var running = new_app(), scans = "", decisions = ""
  for step in steps {
    if step is :decide(_, _) { decisions.add(log_line(step)) } else { scans.add(log_line(step)) }
    running.read_decisions(decisions)
    running.read_scans(scans)
  }

  var restarted = new_app()
  restarted.read_decisions(decisions)
  restarted.read_scans(scans)
  expect running.floor == floor_after(steps)
  expect running == restarted
}

fn scan_log(steps: [Step]) -> Text {
  steps.filter(step => step is not :decide(_, _)).map(log_line).join("")
}

test "whichever lines a log gains or loses, each scan counts once and in its place" (
  choices: List<(Step, Bool)>,
) {
  steps = choices.map(choice => choice.0)
  partial = scan_log(choices.filter(choice => choice.1).map(choice => choice.0))
  var app = new_app()
  app.read_decisions(steps.filter(step => step is :decide(_, _)).map(log_line).join(""))
  var restarted = copy app
  restarted.read_scans(scan_log(steps))

  app.read_scans(partial)
  for log in [scan_log(steps), partial, "", partial, scan_log(steps)] {
    app.read_scans(log)
    expect app.floor == floor_after(steps)
  }

  expect app == restarted
}

test "a bad decision is set aside, and the rest are read" {
  var app = new_app()
  app.read_decisions("{time.format(start)} K1 scrap\n{log_line(:decide(1, :skip))}")
  expect app.floor.skipped() == [1]
  expect app.bad_entries.map(entry => "{entry.file} {entry.line.number}: {entry.reason}")
    == ["decisions.log 1: it isn't skip or cancel"]
}

test "the last decision counts even if an editor left it without a line break" {
  var app = new_app()
  app.read_scans(log_line(:enter(0, 0)))
  app.read_decisions("{time.format(start)} K1 cancel")
  expect app.forecast.advice == :take_out(0, 0)
}

test "a restart finds every decision, however an editor saved the log" (steps: List<Step>) {
  (mark, line_break) = (each("", "\u{feff}"), each("\n", "\r\n"))
  decided = steps.filter(step => step is :decide(_, _))
  lines = decided.map(step => copy log_line(step).trim())
  var app = new_app()
  app.read_decisions("{mark}{lines.join(line_break)}{line_break.repeat(each(0..3))}")
  expect app.floor == floor_after(decided) and app.bad_entries.is_empty()
}
