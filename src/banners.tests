// kept_lanes.tests has the tests of how ENTER stays with a lane that it has named.
import ./desk { Desk, Setup, small, usual }

const last_clear_lane = "K1 lane 1, K5 lane 1, K2 lane 2, K3 repair, K4 repair, K6 paint"

// The release advice

test "the banner says what to do next, and the lane is marked" {
  var desk = Desk(small, "K1 repair, K2 lane 2")
  expect desk.text().contains("HOLD for 1 (K1), in repair") and not desk.text().contains("◀")
  desk.scan("K3 lane 1")
  expect desk.text().contains("RELEASE LANE 2: 2 (K2), which skips 1 lost slot")
  expect desk.text().contains("◀ Lane 2")
  desk.scan("K2 line, K1 paint, K1 lane 2")
  expect desk.text().contains("RELEASE LANE 2: 1 (K1), which was skipped")
}

test "a canceled body is marked, and the banner says to take it out" {
  var desk = Desk(small, "K1 lane 1, K2 lane 2")
  desk.decide("K2 cancel")
  text = desk.text()
  expect text.contains("TAKE OUT OF LANE 2: 2 (K2) is canceled") and text.contains("◀ Lane 2 │ 2x")
}

test "the banner says that a car was skipped, whether by the line or by a planner" {
  (is_passed, is_acknowledged) = (each(false, true), each(false, true))
  var desk = Desk(small, "K1 lane 1")
  if is_passed { desk.scan("K2 line") }
  if is_acknowledged { desk.decide("K1 skip") }
  expect desk.text().contains("1 (K1), which was skipped") == (is_passed or is_acknowledged)
}

test "the banner still counts the lost slots that a skipped car will pass" {
  var desk = Desk(small, "K2 lane 1, K1 lane 1")
  desk.decide("K2 skip")
  expect desk.text().contains("2 (K2), which was skipped and skips 1 lost slot")
}

// The entry advice

test "the entry advice follows the first arriving body" {
  var desk = Desk(usual)
  expect desk.entry_line() == "Nothing is arriving"
  desk.scan("K1 paint, K2 paint")
  expect desk.entry_line() == "ENTER LANE 1: 1 (K1)"
  desk.scan("K1 lane 3")
  expect desk.entry_line() == "ENTER LANE 3: 2 (K2)"
  expect desk.text().contains("◀ Lane 3 │ 1 · · · · · │ 1/6 ← enter")
  desk.scan("K2 lane 3")
  expect desk.entry_line() == "Nothing is arriving" and not desk.text().contains("← enter")
}

test "the entry advice stays on a body whose lane scan was missed" {
  var desk = Desk(usual, "K1 paint, K2 paint, K3 paint, K2 lane 1")
  expect desk.entry_line() == "ENTER LANE 2: 1 (K1)"
  desk.scan("K1 line")
  expect desk.entry_line() == "ENTER LANE 1: 3 (K3)"
}

test "a body enters behind the car that comes closest before it" {
  var desk = Desk(usual, "K1 lane 2, K3 lane 3, K6 lane 4, K2 repair, K4 paint")
  expect desk.entry_line() == "ENTER LANE 3: 4 (K4)"
  desk.scan("K4 lane 3, K2 paint")
  expect desk.entry_line() == "ENTER LANE 2: 2 (K2)"
}

test "among lanes with a later car, a skipped body enters the shorter" {
  var desk =
    Desk(Setup { lanes: 2, depth: 3 }, "K2 line, K3 lane 1, K4 lane 1, K5 lane 2, K1 paint")
  expect desk.entry_line() == "ENTER LANE 2: 1 (K1)"
}

test "a canceled body in a lane doesn't count as a later car" {
  var desk = Desk(Setup { lanes: 3, depth: 3 }, "K5 repair")
  desk.decide("K5 cancel")
  desk.scan("K1 lane 2, K5 lane 2, K2 paint")
  expect desk.entry_line() == "ENTER LANE 2: 2 (K2)"
}

test "a body waits for a release that may free a better place" {
  var desk = Desk(Setup { lanes: 2, depth: 2, travel: 0s }, last_clear_lane)
  expect desk.release_line() == "RELEASE LANE 1: 1 (K1)"
  expect desk.entry_line() == "WAIT with 6 (K6): lane 2 would lose slot 3 and 1 more"
  desk.scan("K1 line")
  expect desk.entry_line() == "ENTER LANE 1: 6 (K6)"
}

test "a body doesn't wait for the sake of a skipped slot" {
  var desk = Desk(Setup { lanes: 2, depth: 2, travel: 0s }, last_clear_lane)
  desk.decide("K4 skip")
  expect desk.entry_line() == "WAIT with 6 (K6): lane 2 would lose slot 3"
  desk.decide("K3 skip")
  expect desk.entry_line() == "ENTER LANE 2: 6 (K6)"
}

test "a wait ends when time has lost its slot, with no new scan or key" {
  scans = "K1 line, K2 lane 1, K5 lane 1, K3 lane 2, K4 repair, K6 paint"
  var desk = Desk(Setup { lanes: 2, depth: 2 }, scans)
  expect desk.entry_line() == "WAIT with 6 (K6): lane 2 would lose slot 4"
  desk.now += 1s
  expect desk.entry_line() == "ENTER LANE 2: 6 (K6)"
}

test "while the line is held, a body enters the lane that spares the held slot" {
  (decision, line) = each(("K1 skip", "ENTER LANE 2: 2 (K2)"), ("K2 skip", "ENTER LANE 1: 2 (K2)"))
  var desk = Desk(Setup { lanes: 2, depth: 2 }, "K1 repair, K3 lane 1, K2 paint")
  expect desk.release_line() == "HOLD for 1 (K1), in repair"
  expect desk.entry_line() == "ENTER LANE 1: 2 (K2), which loses slot 2"
  desk.decide(decision)
  expect desk.entry_line() == line
}

test "a wait or a loss stands out from a plain ENTER, even with no colors" {
  (scans, word, stands_out) = each(
    ("K1 paint", "ENTER", false),
    ("K1 repair, K3 lane 1, K2 paint", "which loses", true),
    (last_clear_lane, "would lose", true),
    ("K1 lane 1, K2 lane 1, K3 lane 2, K4 lane 2, K5 paint", "is full", true),
  )

  var desk = Desk(Setup { lanes: 2, depth: 2 }, scans)
  runs = desk.frame().runs()[2]
  expect runs.any(run => run.text.contains(word) and run.style.bold == stands_out)
  expect runs.any(run => run.style.reverse) == stands_out
}

test "the lane is marked for an ENTER at a loss, but not for a WAIT" {
  (scans, is_marked) = each(("K1 repair, K3 lane 1, K2 paint", true), (last_clear_lane, false))
  var desk = Desk(Setup { lanes: 2, depth: 2 }, scans)
  expect desk.text().contains("← enter") == is_marked
}
