import ./helpers { SomeCar, few_cars, numbered_plan, start }

test "a line is read once it has ended, and only once" {
  var follower = Follower.new()
  expect follower.new_lines("a\r\n\nb") == [Line { number: 1, text: "a" }]
  expect follower.new_lines("a\r\n\nb").is_empty()
  expect follower.new_lines("a\r\n\nbc\na\n").map(line => "{line.number} {line.text}")
    == ["3 bc", "4 a"]
  expect not follower.was_rewritten()
}

test "a byte-order mark is dropped from any line" {
  var follower = Follower.new()
  expect follower.new_lines("\u{feff}a\n\u{feff}b\n").map(line => line.text) == ["a", "b"]
}

test "a file that's rewritten gives only the lines that are new" {
  var follower = Follower.new()
  _ = follower.new_lines("a\nb\n")
  expect follower.new_lines("").is_empty() and follower.was_rewritten()
  expect follower.new_lines("b\nc\n") == [Line { number: 2, text: "c" }]
}

test "it doesn't matter how a file is split into writes" (writes: List<(List<u8>, Bool)>) {
  var follower = Follower.new(), contents = List<u8>(), lines = List<Line>()
  for (bytes, ends_line) in writes {
    contents.extend(bytes)
    if ends_line { contents.push('\n') }
    lines.append(follower.new_lines(contents))
  }

  var fresh = Follower.new()
  expect lines == fresh.new_lines(contents)
}

test "a scan has a time, a car and a checkpoint" {
  scan = parse_scan(numbered_plan(3), " 1970-01-01T01:00:05+01:00\tK2  lane 3")
  expect scan == Scan { time: Moment.from_seconds(5), slot: 1, checkpoint: :lane(2) }
}

test "a bad scan says what's wrong with it" {
  plan = numbered_plan(3)
  expect parse_scan(plan, "2027-01-07T06:00:00Z K1") fails BadLine.incomplete
  expect parse_scan(plan, "06:00 K1 paint") fails BadLine.bad_time
  expect parse_scan(plan, "2027-01-07T06:00:00Z K4 paint") fails BadLine.unknown_car

  what = each("wash", "paint 1", "lane", "lane 0", "lane -1", "lane 99999999999999999999")
  expect parse_scan(plan, "2027-01-07T06:00:00Z K1 {what}") fails BadLine.bad_checkpoint
}

test "a ruling reads back, whatever was in the log" (
  log: List<u8>,
  slot: SomeCar,
  decision: Decision,
) {
  plan = numbered_plan(few_cars)
  var follower = Follower.new()
  lines = follower.new_lines(with_ruling(log, plan, Ruling { slot, decision }, start))
  expect parse_ruling(plan, lines[lines.size - 1].text) == Ruling { slot, decision }
}

expect parse_ruling(numbered_plan(1), "2027-01-07T06:00:00Z K1 line") fails BadLine.bad_decision
