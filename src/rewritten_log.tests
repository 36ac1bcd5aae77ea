// What the screen shows when scans.log is cut, edited or sent again while the monitor runs.
import ./desk { Desk, log_line, small, usual }

fn expect_k1_before_k2(edit desk: Desk) {
  expect desk.release_line() == "RELEASE LANE 1: 1 (K1)"
  expect desk.shows_all(["Lane 1 │ 1 2 ·", "Gaps: 0", "A log was rewritten"])
}

test "nothing is forgotten when the scans are cut short" {
  var desk = Desk(small, "K2 line")
  desk.rewrite_log([])
  expect desk.text().contains("A log was rewritten") and desk.app.floor.skipped() == [0]
}

test "a scan that's corrected in the log keeps its place in the lane" {
  var desk = Desk(small, "K2 lnae 1, K1 lane 1")
  desk.rewrite_log(desk.scans.map(line => line.replace("lnae", "lane")))
  expect desk.app.floor.lanes[0] == [1, 0]
  expect desk.text().contains("RELEASE LANE 1: 2 (K2)")
}

test "a missed scan counts in its place while a line is missing, and after that's back" {
  var desk = Desk(usual)
  desk.scan("K3 lane 2", age: 40s)
  desk.scan("K2 lane 1", age: 10s)
  desk.rewrite_log([desk.scans[1]])
  desk.rewrite_log([log_line(desk.now - 20s, "K1 lane 1"), desk.scans[0]])
  lanes: List<Text> = ["Lane 1 │ 1 2 ·", "Lane 2 │ 3 ·", "RELEASE LANE 1: 1 (K1)"]
  expect desk.shows_all(lanes + ["A log was rewritten"])

  desk.scan("K3 lane 2", age: 40s)
  expect desk.shows_all(lanes + ["Ignored lines: 0"]) and not desk.text().contains("rewritten")
}

test "a scan that's sent again after the log was emptied doesn't reverse a lane" {
  k1_age = each(30s, 20s)
  var desk = Desk(usual)
  desk.scan("K1 lane 1", k1_age)
  desk.scan("K2 lane 1", age: 20s)
  desk.rewrite_log([])
  desk.scan("K3 lane 2")
  desk.scan("K1 lane 1", k1_age)
  expect_k1_before_k2(edit desk)
}

test "two scans with one time that are sent again while a line is missing don't reverse a lane" {
  batch = "K1 paint, K1 lane 1"
  var desk = Desk(usual, "K3 lane 2, {batch}, K2 lane 1")
  desk.rewrite_log(desk.scans[1..])
  desk.scan(batch)
  expect_k1_before_k2(edit desk)
  expect desk.app.ignored_lines.map(each => "{each.line.number}: {each.reason}")
    == ["4: it was sent again while a line was missing", "5: it repeats that car's last scan"]
}

test "sorting the log and dropping a repeat doesn't reverse a lane" {
  var desk = Desk(usual)
  desk.scan("K1 paint", age: 60s)
  desk.scan("K2 paint", age: 50s)
  desk.scan("K1 lane 1", age: 40s)
  desk.scan("K2 lane 1, K2 lane 1", age: 30s)
  desk.scan("K3 paint", age: 45s)
  var sorted = desk.scans.sorted()
  sorted.dedup()
  desk.rewrite_log(sorted)
  expect_k1_before_k2(edit desk)
}

test "moving a line while another is missing doesn't reverse a lane" {
  var desk = Desk(usual, "K1 lane 1, K2 lane 1, K3 lane 2")
  (k1, k3) = (desk.scans[0], desk.scans[2])
  desk.rewrite_log([k1, k3])
  desk.rewrite_log([k3, k1])
  expect_k1_before_k2(edit desk)
}

test "a line that's moved counts where it stands once none is missing" {
  var desk = Desk(usual, "K2 lane 1, K1 lane 1, K3 lane 2")
  (k2, k1, k3) = (desk.scans[0], desk.scans[1], desk.scans[2])
  if each(false, true) { desk.rewrite_log([k1, k2]) }
  desk.rewrite_log([k1, k2, k3])
  text = desk.text()
  expect text.contains("Lane 1 │ 1 2 ·") and not text.contains("rewritten")
}
