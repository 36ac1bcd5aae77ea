// diagram.tests checks the list of misplaced cars, along with the painted order.
import ./desk { Desk, left, log_line, right, small, usual }

test "a bad scan is set aside, and the rest are read" {
  desk = Desk(small, "K1 line, K1 paint, K99 paint, K2 lane 3, K2 lane 2")
  expect desk.app.ignored_lines.map(each => each.line.number) == [2, 3, 4]
  expect desk.app.floor.lanes == [[], [1]]
}

test "the lines that were ignored are listed, with the reason" {
  var desk = Desk(small, "K1 paint, K99 paint")
  expect desk.text().contains("Ignored lines: 1")
  expect desk.press("{right}{right}").contains("scans.log line 2: that car isn't in the plan")
  expect not desk.press(left).contains("scans.log line 2")
}

test "an ignored line of either log is listed once, with its new number if it's moved" {
  var desk = Desk(usual, "K2 line, K99 paint")
  desk.decide("K1 scrap")
  text = desk.press("{right}{right}")
  expect text.contains("scans.log line 2: that car isn't in the plan")
  expect text.contains("decisions.log line 1: it isn't skip or cancel")

  desk.rewrite_log(desk.scans.reversed())
  expect desk.shows_all(["Ignored lines: 2", "scans.log line 1", "decisions.log line 1"])
  expect not desk.text().contains("rewritten")

  desk.decisions.insert(0, log_line(desk.now, "K1 skip"))
  desk.read_logs()
  expect desk.shows_all(["Ignored lines: 2", "scans.log line 1", "decisions.log line 2"])
}
