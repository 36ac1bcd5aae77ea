import random
import time
import ./floor { Lane }
import ./helpers { Step, few_cars, few_lanes, floor_after, numbered_plan, start, take_step }

fn new_app() -> App {
  var app =
    App.new(numbered_plan(few_cars), Plant { lanes: few_lanes, depth: 2, takt: 60s, travel: 90s })
  app.refresh(start)
  app
}

fn log_line(step: Step) -> Text {
  (car, what): (Int, Text) = match step {
    :paint(car) => (car, "paint")
    :repair(car) => (car, "repair")
    :out(car) => (car, "out")
    :enter(car, lane) => (car, "lane {lane + 1}")
    :build(car) => (car, "line")
    :decide(car, :skip) => (car, "skip")
    :decide(car, :cancel) => (car, "cancel")
  }

  "{time.format(start)} K{car + 1} {what}\n"
}

test "following the logs gives the floor that they describe, and so does a restart" (
  steps: List<Step>,
) {
  var running = new_app(), scans = "", decisions = ""
  for step in steps {
    if step is :decide(_, _) { decisions.add(log_line(step)) } else { scans.add(log_line(step)) }
    running.read_decisions(decisions)
    running.read_scans(scans)
  }

  var restarted = new_app()
  restarted.read_decisions(decisions)
  restarted.read_scans(scans)
  expect running.floor == floor_after(steps)
  expect running == restarted
}

fn scan_log(steps: [Step]) -> Text {
  steps.filter(step => step is not :decide(_, _)).map(log_line).join("")
}

test "whichever lines a log gains or loses, each scan counts once and in its place" (
  choices: List<(Step, Bool)>,
) {
  steps = choices.map(choice => choice.0)
  partial = scan_log(choices.filter(choice => choice.1).map(choice => choice.0))
  var app = new_app()
  app.read_decisions(steps.filter(step => step is :decide(_, _)).map(log_line).join(""))
  var restarted = copy app
  restarted.read_scans(scan_log(steps))

  app.read_scans(partial)
  for log in [scan_log(steps), partial, "", partial, scan_log(steps)] {
    app.read_scans(log)
    expect app.floor == floor_after(steps)
  }

  expect app == restarted
}

test "a bad decision is set aside, and the rest are read" {
  var app = new_app()
  app.read_decisions("{time.format(start)} K1 scrap\n{log_line(:decide(1, :skip))}")
  expect app.floor.skipped() == [1]
  expect app.ignored_lines.map(each => "{each.log.file_name} {each.line.number}: {each.reason}")
    == ["decisions.log 1: it isn't skip or cancel"]
}

test "the last decision counts even if an editor left it without a line break" {
  var app = new_app()
  app.read_scans(log_line(:enter(0, 0)))
  app.read_decisions("{time.format(start)} K1 cancel")
  expect app.forecast.advice == :take_out(0, 0)
}

test "a restart finds every decision, however an editor saved the log" (steps: List<Step>) {
  (mark, line_break) = (each("", "\u{feff}"), each("\n", "\r\n"))
  decided = steps.filter(step => step is :decide(_, _))
  lines = decided.map(step => copy log_line(step).trim())
  var app = new_app()
  app.read_decisions("{mark}{lines.join(line_break)}{line_break.repeat(each(0..3))}")
  expect app.floor == floor_after(decided) and app.ignored_lines.is_empty()
}

// There are few cars and times, so that scans often repeat and tie.
data DrawnScan { car: Int, checkpoint: Text, time: Moment }

fn DrawnScan.new(car: u8, checkpoint: u8, age: u8) -> DrawnScan {
  checkpoints = ["lane 1", "lane 2", "paint", "repair", "out", "lane 1", "paint", "line"]
  DrawnScan {
    car: car % 3 + 1,
    checkpoint: checkpoints[checkpoint % checkpoints.size],
    time: start - 20s * Int(age % 4),
  }
}

fn DrawnScan.log_line(self) -> Text { "{time.format(@time)} K{@car} {@checkpoint}\n" }

fn reason_to_ignore(scan: DrawnScan, counted: [DrawnScan]) -> Text? {
  last = try counted.last_where(earlier => earlier.car == scan.car)
  if last.checkpoint == "line" { return "that car is already built" }
  if scan.checkpoint == "line" { return none }
  if scan.checkpoint == last.checkpoint { return "it repeats that car's last scan" }
  if scan.time < last.time { "it's dated before that car's last scan" } else { none }
}

test "just the repeated and late scans are ignored, with the reason, and they change nothing" (
  choices: List<(u8, u8, u8)>,
) {
  var app = new_app(), log = "", counted = List<DrawnScan>(), ignored = List<(Int, Text)>()
  for at, (car, checkpoint, age) in choices {
    scan = DrawnScan.new(car, checkpoint, age)
    before = copy app
    log.add(scan.log_line())
    app.read_scans(log)
    if reason_to_ignore(scan, counted) is some(reason) {
      ignored.push((at + 1, reason))
      expect app.floor == before.floor and app.forecast == before.forecast
      expect app.misplaced == before.misplaced and app.counted_scans == before.counted_scans
    } else {
      counted.push(scan)
    }

    expect app.ignored_lines.map(each => (each.line.number, each.reason)) == ignored
  }

  var restarted = new_app()
  restarted.read_scans(log)
  expect app == restarted

  // A log that's cut and put back is replayed.
  for contents in ["", log] { app.read_scans(contents) }
  expect app == restarted
}

// Returns the entry advice, as the screen would show it after reading this log.
fn App.show_after(edit self, scans: Str) -> entry.EntryAdvice {
  @read_scans(scans)
  @keep_named_lane()
  @forecast.entry
}

test "a rewritten log only ends a kept lane if the body has made another trip" {
  (entered, painted, built) = (log_line(:enter(0, 2)), log_line(:paint(1)), log_line(:build(0)))
  log = entered + painted + built
  earlier = time.format(start - 1m)
  (rewritten, lane) = each(
    ("", 2),
    (painted + entered + built, 2),
    (log_line(:repair(1)) + log, 2),
    ("{earlier} K2 paint\n{earlier} K2 repair\n{log}", 2),
    (log.replace("{time.format(start)} K2", "{earlier} K2"), 2),
    ("\n{log}{log_line(:repair(1))}{painted}", 0),
  )

  var app = new_app()
  expect app.show_after(entered + painted) == :enter(2, 1, [])
  expect app.show_after(log) == :enter(2, 1, [])
  expect app.show_after(rewritten) == :enter(lane, 1, [])
}

test "a body has its kept lane back after one that a rewritten log put ahead of it" {
  log = scan_log([:enter(0, 2), :paint(1)])
  var app = new_app()
  expect app.show_after(log) == :enter(2, 1, [])
  rewritten = log_line(:paint(2)) + log + log_line(:build(0))
  expect app.show_after(rewritten) == :enter(0, 2, [])
  expect app.show_after(rewritten + log_line(:out(2))) == :enter(2, 1, [])
}

// `named` is what the operator would remember. Each seed stands for a long run, since it takes
// several steps for another lane to fit better.
test "the kept lanes are those that were shown since each body's last scan" (seed: u64) {
  var rng = random.new(seed), app = new_app(), floor = floor_after([]), log = ""
  var named = Map<Slot, Lane>()
  for _ in 0..60 {
    car = rng.below(few_cars)
    step: Step = match rng.below(8) {
      0..=2 => :paint(car)
      3 | 4 => :enter(car, rng.below(few_lanes))
      5 => :repair(car)
      else => :out(car)
    }

    place = floor.cars[car].place
    take_step(edit floor, step)
    if floor.cars[car].place != place { _ = named.swap_remove(car) }
    log.add(log_line(step))

    // A blank line at the top has the log replayed, and some lines are only read with later ones.
    if rng.below(5) == 0 { log.insert(0, "\n") }
    if rng.below(3) == 0 { continue }

    expected = Forecast.new(floor, app.plant, start, named)
    expect app.show_after(log) == expected.entry and app.forecast == expected
    if expected.entry is :enter(lane, body, _) { named[body] = lane }
    expect app.kept_lanes == named
  }
}

fn random_scan_line(edit rng: random.Rng) -> Text {
  DrawnScan.new(u8(rng.below(256)), u8(rng.below(256)), u8(rng.below(256))).log_line()
}

// No version of the log has this line but the first.
const missing_line = "2027-01-07T06:00:00Z K8 repair\n"

test "while a line is missing, moving, dropping or resending the others changes nothing" (
  seed: u64,
) {
  var rng = random.new(seed), app = new_app(), lines = List<Text>()
  for _ in 0..8 { lines.push(random_scan_line(edit rng)) }
  var written = copy lines
  written.insert(rng.below(lines.size + 1), missing_line)
  app.read_scans(written.join(""))
  before = copy app

  var log = copy lines
  for _ in 0..20 {
    resent = lines[rng.below(lines.size)]
    written.push(resent)
    match rng.below(6) {
      0 => log.truncate(rng.below(log.size + 1) / 2)
      1 => rng.shuffle(edit log)
      2 => log.insert(rng.below(log.size + 1), resent)
      else => log.push(resent)
    }

    if rng.below(3) == 0 { continue }
    app.read_scans(log.join(""))
    expect app.floor == before.floor and app.forecast == before.forecast
    expect app.has_missing_lines()
  }

  // Once every line is back, with every copy of it, it's as after a restart.
  rng.shuffle(edit written)
  var restarted = new_app()
  restarted.read_scans(written.join(""))
  app.read_scans(written.join(""))
  expect app == restarted
}

test "after a rotation, new scans count in turn, whatever is sent again among them" (seed: u64) {
  var rng = random.new(seed), app = new_app(), sent = Set<Text>(), log = ""
  for _ in 0..6 { sent.add(random_scan_line(edit rng)) }
  app.read_scans(missing_line + sent.keys().join(""))
  var unrotated = copy app
  app.read_scans("")
  for _ in 0..12 {
    line = if rng.below(2) == 0 {
      sent.keys()[rng.below(sent.size)]
    } else {
      random_scan_line(edit rng)
    }

    sent.add(line)
    log.add(line)
    if rng.below(2) == 0 { continue }
    app.read_scans(log)
    unrotated.read_scans(missing_line + sent.keys().join(""))
    expect app.floor == unrotated.floor
  }
}
