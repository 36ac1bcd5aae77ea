import ./desk { Desk, Setup, down, left, log_line, right, small, usual }
import ./logs { Ruling }

test "nothing is forgotten when the scans are cut short" {
  var desk = Desk(small, "K2 line")
  desk.rewrite_log([])
  expect desk.text().contains("A log was rewritten") and desk.app.floor.skipped() == [0]
}

test "a scan that's corrected in the log keeps its place in the lane" {
  var desk = Desk(small, "K2 lnae 1, K1 lane 1")
  desk.rewrite_log(desk.scans.map(line => line.replace("lnae", "lane")))
  expect desk.app.floor.lanes[0] == [1, 0]
  expect desk.text().contains("RELEASE LANE 1: 2 (K2)")
}

test "a bad scan is set aside, and the rest are read" {
  desk = Desk(small, "K1 line, K1 paint, K99 paint, K2 lane 3, K2 lane 2")
  expect desk.app.bad_entries.map(entry => entry.line.number) == [2, 3, 4]
  expect desk.app.floor.lanes == [[], [1]]
}

test "the lines that were ignored are listed, with the reason" {
  var desk = Desk(small, "K1 paint, K99 paint")
  expect desk.text().contains("Ignored lines: 1")
  expect desk.press("{right}{right}").contains("scans.log line 2: that car isn't in the plan")
  expect not desk.press(left).contains("scans.log line 2")
}

test "an ignored line of either log is listed once, with its new number if it's moved" {
  var desk = Desk(usual, "K2 line, K99 paint")
  desk.decide("K1 scrap")
  text = desk.press("{right}{right}")
  expect text.contains("scans.log line 2: that car isn't in the plan")
  expect text.contains("decisions.log line 1: it isn't skip or cancel")

  desk.rewrite_log(desk.scans.reversed())
  expect desk.shows_all(["Ignored lines: 2", "scans.log line 1", "decisions.log line 1"])
  expect not desk.text().contains("rewritten")

  desk.decisions.insert(0, log_line(desk.now, "K1 skip"))
  desk.read_logs()
  expect desk.shows_all(["Ignored lines: 2", "scans.log line 1", "decisions.log line 2"])
}

test "a short screen still lists the skipped cars" {
  var desk = Desk(small, "K2 line")
  desk.session.resize((80, 12))
  expect desk.text().contains("1 K1 not painted SKIPPED")
}

test "the painted order is left out on a screen of fewer than 20 rows" {
  rows = each(19, 20)
  var desk = Desk(Setup { screen_size: (80, rows) }, "K1 paint")
  text = desk.text()
  expect text.contains("Painted order") == (rows == 20) and text.contains("Misplaced: 0 of 1")
}

test "no scans, keys or screen size break the view, or put the choice on an unlisted car" (
  moves: List<(u8, u8, u8)>,
  columns: u8,
  rows: u8,
) {
  checkpoints = ["paint", "repair", "out", "lane 1", "lane 2", "lane 3", "line"]
  var desk = Desk(Setup { ..small, screen_size: (Int(columns), Int(rows)) })
  for (car, checkpoint, choice) in moves {
    desk.scan("K{car % 13} {checkpoints[checkpoint % checkpoints.size]}")
    desk.now += 20s
    _ = desk.text()
    events = desk.session.active_events()
    desk.session.send_event(events[choice % events.size])
    _ = desk.text()
    if desk.screen.tab == 0 and desk.screen.choice.slot is some(slot) {
      expect desk.app.forecast.watch_list.any(row => row.slot == slot)
    }
  }
}

test "the arrows choose a car when the first ones are listed, even if the lanes scroll" {
  var desk = Desk(Setup { ..small, lanes: 9 })
  _ = desk.text()
  desk.scan("K4 line")
  _ = desk.press("{down}a")
  expect desk.screen.request == :decide(Ruling { slot: 1, decision: :skip })
}

test "until Tab is pressed, the arrows choose a car, whatever came before" (moves: List<u8>) {
  // These lanes scroll on a screen of fewer than 36 rows.
  var desk = Desk(Setup { ..small, lanes: 9 })
  for move in moves {
    match move % 7 {
      0 => desk.session.send_keys(left)
      1 => desk.session.send_keys(right)
      2 => desk.session.resize((80, 12 + Int(move) % 40))
      3 => desk.scan("K2 paint, K1 paint")
      4 => desk.scan("K1 paint, K2 paint")
      5 => desk.scan("K99 paint")
      else => {}
    }

    _ = desk.text()
  }

  desk.scan("K4 line")
  _ = desk.press("{left.repeat(desk.screen.tab)}{down}a")
  expect desk.screen.request == :decide(Ruling { slot: 1, decision: :skip })
}

// There are few enough cars that every row fits on the screen.
test "the screen only offers a car that it draws in front, and lists each skipped car once" (
  moves: List<(u8, u8)>,
) {
  events = ["paint", "repair", "lane 1", "lane 2", "lane 1", "lane 2", "line", "skip", "cancel"]
  history = moves.map(((car, event)) => (Int(car) % 7 + 1, events[event % events.size]))
  var desk = Desk(small)
  for (number, event) in history {
    if event is "skip" | "cancel" {
      desk.decide("K{number} {event}")
    } else {
      desk.scan("K{number} {event}")
    }
  }

  text = desk.text()
  unmarked = text.replace("*", "").replace("x ", " ")
  for number in 1..=7 {
    for lane in 1..=2 {
      expect text.lines()[1].contains("LANE {lane}: {number} (")
        == unmarked.contains("◀ Lane {lane} │ {number} ")
    }

    rows = text.lines().filter(line => line.starts_with("{number} K{number} "))
    is_passed = history.any(((other, event)) => other > number and event == "line")
    if history.has((number, "line")) or history.has((number, "cancel")) {
      expect rows.is_empty()
    } else if history.has((number, "skip")) {
      expect rows.size == 1 and rows[0].ends_with("skipped, acknowledged")
    } else if is_passed {
      expect rows.size == 1 and rows[0].ends_with("SKIPPED, not acknowledged")
    } else {
      expect rows.size <= 1 and not rows.any(row => row.contains("acknowledged"))
    }
  }
}

test "a short screen keeps the advice, its lane and a watched car, with three rows of messages" {
  (lanes, rows) = (each(1, 2, 4, 20), each(12, 13, 20))
  var desk = Desk(Setup { lanes }, "K1 lane {lanes}, K4 repair, K2 paint")
  desk.session.resize((80, rows))
  var shown: List<Text> = [
    "RELEASE LANE",
    "ENTER LANE",
    "◀ Lane {lanes} ",
    "Arriving 2",
    "4 K4 in repair",
    "quit",
  ]
  expect desk.shows_all(shown)

  desk.now -= 1h
  shown.push("dated in the future")
  expect desk.shows_all(shown)

  desk.screen.outcome = :failed("This message is {"very ".repeat(20)}long.")
  expect desk.shows_all(shown + ["This message", "long."])
}

test "the arrows stay where Tab left them when a message takes the lanes' border" {
  has_tabbed = each(false, true)
  var desk = Desk(Setup { lanes: 20 }, "K1 lane 9, K4 repair, K5 repair")
  desk.session.resize((80, 12))
  desk.now -= 1h
  _ = desk.press(if has_tabbed { "\t" } else { "" })
  desk.screen.outcome = :failed("Not saved.")
  text = desk.press(down)
  expect not text.contains("Holding lanes") and text.contains("Lane 10") == has_tabbed
  expect desk.screen.choice.slot == if has_tabbed { 3 } else { 4 }
}

fn expect_k1_before_k2(edit desk: Desk) {
  expect desk.release_line() == "RELEASE LANE 1: 1 (K1)"
  expect desk.shows_all(["Lane 1 │ 1 2 ·", "Gaps: 0", "A log was rewritten"])
}

test "a scan that's sent again after the log was emptied doesn't reverse a lane" {
  k1_age = each(30s, 20s)
  var desk = Desk(usual)
  desk.scan("K1 lane 1", k1_age)
  desk.scan("K2 lane 1", age: 20s)
  desk.rewrite_log([])
  desk.scan("K3 lane 2")
  desk.scan("K1 lane 1", k1_age)
  expect_k1_before_k2(edit desk)
}

test "sorting the log and dropping a repeat doesn't reverse a lane" {
  var desk = Desk(usual)
  desk.scan("K1 paint", age: 60s)
  desk.scan("K2 paint", age: 50s)
  desk.scan("K1 lane 1", age: 40s)
  desk.scan("K2 lane 1, K2 lane 1", age: 30s)
  desk.scan("K3 paint", age: 45s)
  var sorted = desk.scans.sorted()
  sorted.dedup()
  desk.rewrite_log(sorted)
  expect_k1_before_k2(edit desk)
}

test "moving a line while another is missing doesn't reverse a lane" {
  var desk = Desk(usual, "K1 lane 1, K2 lane 1, K3 lane 2")
  (k1, k3) = (desk.scans[0], desk.scans[2])
  desk.rewrite_log([k1, k3])
  desk.rewrite_log([k3, k1])
  expect_k1_before_k2(edit desk)
}

test "two scans with one time that are sent again while a line is missing don't reverse a lane" {
  batch = "K1 paint, K1 lane 1"
  var desk = Desk(usual, "K3 lane 2, {batch}, K2 lane 1")
  desk.rewrite_log(desk.scans[1..])
  desk.scan(batch)
  expect_k1_before_k2(edit desk)
  expect desk.app.bad_entries.map(entry => "{entry.line.number}: {entry.reason}")
    == ["4: it was sent again while a line was missing", "5: it repeats that car's last scan"]
}

test "a line that's moved counts where it stands once none is missing" {
  var desk = Desk(usual, "K2 lane 1, K1 lane 1, K3 lane 2")
  (k2, k1, k3) = (desk.scans[0], desk.scans[1], desk.scans[2])
  if each(false, true) { desk.rewrite_log([k1, k2]) }
  desk.rewrite_log([k1, k2, k3])
  text = desk.text()
  expect text.contains("Lane 1 │ 1 2 ·") and not text.contains("rewritten")
}

test "a missed scan counts in its place while a line is missing, and after that's back" {
  var desk = Desk(usual)
  desk.scan("K3 lane 2", age: 40s)
  desk.scan("K2 lane 1", age: 10s)
  desk.rewrite_log([desk.scans[1]])
  desk.rewrite_log([log_line(desk.now - 20s, "K1 lane 1"), desk.scans[0]])
  lanes: List<Text> = ["Lane 1 │ 1 2 ·", "Lane 2 │ 3 ·", "RELEASE LANE 1: 1 (K1)"]
  expect desk.shows_all(lanes + ["A log was rewritten"])

  desk.scan("K3 lane 2", age: 40s)
  expect desk.shows_all(lanes + ["Ignored lines: 0"]) and not desk.text().contains("rewritten")
}
