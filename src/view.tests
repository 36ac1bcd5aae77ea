// Each part of the screen has its own tests. These are about how the parts fit together.
import ./desk { Desk, Setup, down, left, right, small }
import ./logs { Ruling }

// Short screens

test "a short screen still lists the skipped cars" {
  var desk = Desk(small, "K2 line")
  desk.session.resize((80, 12))
  expect desk.text().contains("1 K1 not painted SKIPPED")
}

test "the painted order is left out on a screen of fewer than 20 rows" {
  rows = each(19, 20)
  var desk = Desk(Setup { screen_size: (80, rows) }, "K1 paint")
  text = desk.text()
  expect text.contains("Painted order") == (rows == 20) and text.contains("Misplaced: 0 of 1")
}

test "a short screen keeps the advice, its lane and a watched car, with three rows of messages" {
  (lanes, rows) = (each(1, 2, 4, 20), each(12, 13, 20))
  var desk = Desk(Setup { lanes }, "K1 lane {lanes}, K4 repair, K2 paint")
  desk.session.resize((80, rows))
  var shown: List<Text> = [
    "RELEASE LANE",
    "ENTER LANE",
    "◀ Lane {lanes} ",
    "Arriving 2",
    "4 K4 in repair",
    "quit",
  ]
  expect desk.shows_all(shown)

  desk.now -= 1h
  shown.push("dated in the future")
  expect desk.shows_all(shown)

  desk.screen.outcome = :failed("This message is {"very ".repeat(20)}long.")
  expect desk.shows_all(shown + ["This message", "long."])
}

// Whether the arrows go to a list or to the lanes

test "the arrows choose a car when the first ones are listed, even if the lanes scroll" {
  var desk = Desk(Setup { ..small, lanes: 9 })
  _ = desk.text()
  desk.scan("K4 line")
  _ = desk.press("{down}a")
  expect desk.screen.request == :decide(Ruling { slot: 1, decision: :skip })
}

test "the arrows stay where Tab left them when a message takes the lanes' border" {
  has_tabbed = each(false, true)
  var desk = Desk(Setup { lanes: 20 }, "K1 lane 9, K4 repair, K5 repair")
  desk.session.resize((80, 12))
  desk.now -= 1h
  _ = desk.press(if has_tabbed { "\t" } else { "" })
  desk.screen.outcome = :failed("Not saved.")
  text = desk.press(down)
  expect not text.contains("Holding lanes") and text.contains("Lane 10") == has_tabbed
  expect desk.screen.choice.slot == if has_tabbed { 3 } else { 4 }
}

test "until Tab is pressed, the arrows choose a car, whatever came before" (moves: List<u8>) {
  // These lanes scroll on a screen of fewer than 36 rows.
  var desk = Desk(Setup { ..small, lanes: 9 })
  for move in moves {
    match move % 7 {
      0 => desk.session.send_keys(left)
      1 => desk.session.send_keys(right)
      2 => desk.session.resize((80, 12 + Int(move) % 40))
      3 => desk.scan("K2 paint, K1 paint")
      4 => desk.scan("K1 paint, K2 paint")
      5 => desk.scan("K99 paint")
      else => {}
    }

    _ = desk.text()
  }

  desk.scan("K4 line")
  _ = desk.press("{left.repeat(desk.screen.tab)}{down}a")
  expect desk.screen.request == :decide(Ruling { slot: 1, decision: :skip })
}

// The whole screen, after any events

test "no scans, keys or screen size break the view, or put the choice on an unlisted car" (
  moves: List<(u8, u8, u8)>,
  columns: u8,
  rows: u8,
) {
  checkpoints = ["paint", "repair", "out", "lane 1", "lane 2", "lane 3", "line"]
  var desk = Desk(Setup { ..small, screen_size: (Int(columns), Int(rows)) })
  for (car, checkpoint, choice) in moves {
    desk.scan("K{car % 13} {checkpoints[checkpoint % checkpoints.size]}")
    desk.now += 20s
    _ = desk.text()
    events = desk.session.active_events()
    desk.session.send_event(events[choice % events.size])
    _ = desk.text()
    if desk.screen.tab == 0 and desk.screen.choice.slot is some(slot) {
      expect desk.app.forecast.watch_list.any(row => row.slot == slot)
    }
  }
}

// There are few enough cars that every row fits on the screen.
test "the screen only offers a car that it draws in front, and lists each skipped car once" (
  moves: List<(u8, u8)>,
) {
  events = ["paint", "repair", "lane 1", "lane 2", "lane 1", "lane 2", "line", "skip", "cancel"]
  history = moves.map(((car, event)) => (Int(car) % 7 + 1, events[event % events.size]))
  var desk = Desk(small)
  for (number, event) in history {
    if event is "skip" | "cancel" {
      desk.decide("K{number} {event}")
    } else {
      desk.scan("K{number} {event}")
    }
  }

  text = desk.text()
  unmarked = text.replace("*", "").replace("x ", " ")
  for number in 1..=7 {
    for lane in 1..=2 {
      expect text.lines()[1].contains("LANE {lane}: {number} (")
        == unmarked.contains("◀ Lane {lane} │ {number} ")
    }

    rows = text.lines().filter(line => line.starts_with("{number} K{number} "))
    is_passed = history.any(((other, event)) => other > number and event == "line")
    if history.has((number, "line")) or history.has((number, "cancel")) {
      expect rows.is_empty()
    } else if history.has((number, "skip")) {
      expect rows.size == 1 and rows[0].ends_with("skipped, acknowledged")
    } else if is_passed {
      expect rows.size == 1 and rows[0].ends_with("SKIPPED, not acknowledged")
    } else {
      expect rows.size <= 1 and not rows.any(row => row.contains("acknowledged"))
    }
  }
}
