import random
import ./desk { Desk, log_line, small, usual }
import ./helpers { start }

// Takes each built car and its time, in the order of their lines.
fn slow_next_slot(builds: [(Int, Moment)], now: Moment) -> Duration {
  var latest = Moment.epoch(), furthest = 0
  for at, (car, built) in builds {
    furthest = max(furthest, car)
    if built <= now {
      latest = max(latest, built)
    } else if not builds[at..].any(((later, _)) => later > furthest) {
      return 60s
    }
  }

  latest + 60s - now
}

// The header

test "the plan isn't complete while a car is skipped" {
  var desk = Desk(small)
  for number in 2..=12 { desk.scan("K{number} line") }
  desk.decide("K1 skip")
  expect not desk.text().contains("Plan complete")
  desk.decide("K1 cancel")
  expect desk.text().contains("Built 11 of 12 Plan complete")
}

test "a scan from the future is pointed out, and counts as now" {
  var desk = Desk(small, "K1 line")
  desk.now -= 10m
  expect desk.text().contains("Next slot 1:00 Last scan 10:00 ahead")
}

// When the next car is due

test "adding a missed line scan doesn't lose a gap" {
  var desk = Desk(small, "K2 line, K3 lane 1, K4 repair, K5 lane 1")
  desk.scan("K1 line", age: 60s)
  expect desk.text().contains("4 K4 in repair 2:00 can be repaired")
}

test "adding a missed line scan after a skipped car's doesn't bring the next slot forward" {
  var desk = Desk(usual)
  desk.scan("K3 lane 2", age: 300s)
  desk.scan("K4 paint", age: 150s)
  desk.scan("K1 line", age: 130s)
  desk.scan("K5 lane 1", age: 20s)
  desk.scan("K2 line", age: 10s)
  expect desk.text().contains("Next slot 0:50")
  desk.scan("K3 line", age: 70s)
  if each(false, true) { desk.restart() }
  expect desk.shows_all(["Next slot 0:50", "4 K4 arriving 0:50 can be repaired"])
  expect desk.release_line() == "HOLD for 4 (K4), arriving"
}

test "a line scan from the future only stops the countdowns until the next slot's build" {
  var desk = Desk(usual)
  desk.scan("K1 line", age: -1h)
  desk.now += 30s
  expect desk.text().contains("Next slot 1:00")
  desk.scan("K2 line", age: 10s)
  if each(false, true) { desk.restart() }
  expect desk.text().contains("Next slot 0:50")
}

test "the next car is due a takt after the latest build, whatever the order of the lines" (
  seed: u64,
) {
  var rng = random.new(seed), desk = Desk(small), builds = List<(Int, Moment)>()
  var cars = List.filled_by(11, at => at + 1)
  rng.shuffle(edit cars)
  for car in cars.sorted_by(car => car / 3) {
    age = 10s * (rng.below(20) - 4)
    desk.scan("K{car} line", age)
    builds.push((car, desk.now - age))

    // The monitor's own clock may be set back too.
    for _ in 0..3 {
      due = words.countdown(slow_next_slot(builds, desk.now))
      expect desk.text().contains("Next slot {due} ")
      desk.now += 10s * (rng.below(6) - 2)
    }
  }
}

// The warning of a scan from the future

test "the warning names the first scan that counted and is more than a minute ahead" (seed: u64) {
  checkpoints = ["paint", "repair", "lane 1", "lane 3", "line"]
  times = [0s, 60s, 60001ms, 2m, 3m, 1h].map(offset => start + offset)
  var rng = random.new(seed), desk = Desk(small), dates = List<(Int, Moment)>()
  for number in 1..=12 {
    desk.now = times[rng.below(times.size)]
    if rng.below(5) == 0 {
      desk.scans.push("\n")
    } else {
      ignored = desk.app.ignored_lines.size
      desk.scan("K{rng.below(4)} {checkpoints[rng.below(checkpoints.size)]}")
      if desk.app.ignored_lines.size == ignored { dates.push((number, desk.now)) }
    }

    // The monitor's own clock may be set back too.
    desk.now = times[rng.below(times.size)]
    if dates.first_where(((_, date)) => date - desk.now > 60s) is some((line, _)) {
      expect desk.text().contains("scans.log line {line} is dated in the future")
    } else {
      expect not desk.text().contains("future")
    }
  }
}

test "the warning follows its scan when the log is rewritten" {
  var desk = Desk(small, "K1 line")
  desk.now -= 1h
  desk.rewrite_log([log_line(desk.now, "K2 paint"), desk.scans[0]])
  expect desk.text().contains("line 2 is dated in the future")
}
