// How the entry advice stays with a lane once the screen has shown it.
import ./desk { Desk, Setup, usual }

// Lane 3 was named for K2, and lane 1 has since come to fit better.
fn desk_keeping_lane_3() -> Desk {
  var desk = Desk(usual, "K1 lane 3, K2 paint")
  expect desk.entry_line() == "ENTER LANE 3: 2 (K2)"
  desk.scan("K1 line")
  expect desk.entry_line() == "ENTER LANE 3: 2 (K2)"
  desk
}

// When a lane is kept

test "the entry mark stays with the kept lane" {
  var desk = desk_keeping_lane_3()
  text = desk.text()
  expect text.contains("Lane 3 │ · · · · · · │ 0/6 ← enter") and text.count("← enter") == 1
}

test "a kept lane stays in view" {
  var desk = Desk(Setup { lanes: 20 }, "K1 lane 15, K2 paint")
  expect desk.entry_line() == "ENTER LANE 15: 2 (K2)"
  desk.scan("K1 line")
  expect desk.release_line() == "The lanes are empty"
  expect desk.entry_line() == "ENTER LANE 15: 2 (K2)"
  expect desk.text().contains("Lane 15 │ · · · · · · │ 0/6 ← enter")
}

test "a lane is kept while a better one empties" {
  var desk = Desk(Setup { lanes: 2, depth: 2 }, "K1 lane 1, K2 lane 1, K3 paint")
  expect desk.entry_line() == "ENTER LANE 2: 3 (K3)"
  desk.scan("K1 line")
  expect desk.release_line() == "RELEASE LANE 1: 2 (K2)"
  expect desk.entry_line() == "ENTER LANE 2: 3 (K3)"
  desk.scan("K2 line")
  expect desk.entry_line() == "ENTER LANE 2: 3 (K3)"
}

test "a scan that's ignored leaves a body its kept lane" {
  var desk = desk_keeping_lane_3()
  (scan, offset) = each(("K2 paint", 1s), ("K2 lane 5", 0s), ("K2 repair", 0s - 1s))
  desk.now += offset
  desk.scan(scan)
  expect desk.app.ignored_lines.size == 1 and desk.entry_line() == "ENTER LANE 3: 2 (K2)"
}

test "a kept lane outlasts a WAIT" {
  var desk = Desk(Setup { lanes: 2, depth: 2 }, "K1 lane 2, K4 paint")
  expect desk.entry_line() == "ENTER LANE 2: 4 (K4)"
  (scans, reason) = each(
    ("K2 lane 2, K3 lane 1, K5 lane 1", "every lane is full"),
    ("K2 lane 2, K5 lane 1", "lane 1 would lose slot 4"),
  )

  desk.scan(scans)
  expect desk.entry_line() == "WAIT with 4 (K4): {reason}"
  desk.scan("K1 line, K2 line, K3 lane 1, K5 out")
  expect desk.entry_line() == "ENTER LANE 2: 4 (K4)"
}

test "a lane that only WAIT has named isn't kept" {
  var desk = Desk(Setup { lanes: 2, depth: 2 }, "K1 lane 1, K2 lane 1, K5 lane 2, K3 paint")
  expect desk.entry_line() == "WAIT with 3 (K3): lane 2 would lose slot 3"
  desk.scan("K1 line, K5 out")
  expect desk.entry_line() == "ENTER LANE 1: 3 (K3)"
}

// When it's forgotten

test "a scan into another lane is believed, and the next body gets its own choice" {
  var desk = desk_keeping_lane_3()
  desk.scan("K3 paint")
  expect desk.entry_line() == "ENTER LANE 3: 2 (K2)"
  desk.scan("K2 lane 4")
  expect desk.text().contains("Lane 4 │ 2 ·") and desk.entry_line() == "ENTER LANE 4: 3 (K3)"
}

test "a body that comes back from repair gets a fresh choice" {
  var desk = desk_keeping_lane_3()
  if each(false, true) {
    desk.scan("K2 repair, K2 paint")
  } else {
    desk.scan("K2 repair")
    expect desk.entry_line() == "Nothing is arriving"
    desk.scan("K2 paint")
  }

  expect desk.entry_line() == "ENTER LANE 1: 2 (K2)"
}

// When it gives way

test "a kept lane that fills up gives way to another, which is kept in turn" {
  var desk = Desk(Setup { depth: 2 }, "K1 lane 3, K4 paint")
  expect desk.entry_line() == "ENTER LANE 3: 4 (K4)"
  desk.scan("K2 lane 3")
  expect desk.entry_line() == "ENTER LANE 1: 4 (K4)"
  desk.scan("K1 line")
  expect desk.entry_line() == "ENTER LANE 1: 4 (K4)"
}

test "a kept lane gives way rather than lose a slot while the line can run" {
  var desk = Desk(usual, "K1 lane 3, K2 paint")
  expect desk.entry_line() == "ENTER LANE 3: 2 (K2)"
  desk.scan("K3 lane 3")
  expect desk.entry_line() == "ENTER LANE 1: 2 (K2)"
}

test "while the line is held, a kept lane gives way to one that loses nothing, which is kept" {
  var desk = Desk(usual, "K1 repair, K2 lane 1, K3 paint")
  expect desk.release_line() == "HOLD for 1 (K1), in repair"
  expect desk.entry_line() == "ENTER LANE 1: 3 (K3)"
  desk.scan("K5 lane 1")
  expect desk.entry_line() == "ENTER LANE 2: 3 (K3)"
  desk.scan("K5 out")
  expect desk.entry_line() == "ENTER LANE 2: 3 (K3)"
}

test "while the line is held, a kept lane only stays at a loss if every lane would lose a slot" {
  var desk =
    Desk(Setup { lanes: 3, depth: each(2, 3) }, "K1 repair, K3 lane 1, K4 lane 2, K2 paint")
  expect desk.entry_line() == "ENTER LANE 1: 2 (K2), which loses slot 2"
  if desk.app.plant.depth == 3 { desk.scan("K5 lane 1") }
  expect desk.entry_line() == "ENTER LANE 1: 2 (K2), which loses slot 2"
  desk.scan("K4 out")
  expect desk.release_line() == "HOLD for 1 (K1), in repair"
  expect desk.entry_line() == "ENTER LANE 2: 2 (K2)"
}

test "a canceled body is kept out, whatever lane it had" {
  var desk = desk_keeping_lane_3()
  desk.decide("K2 cancel")
  expect desk.entry_line() == "KEEP OUT 2 (K2): canceled" and not desk.text().contains("← enter")
}
