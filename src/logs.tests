import ./helpers { SomeCar, few_cars, numbered_plan, start }

// For a file that has only grown.
fn Follower.new_lines(edit self, contents: [u8]) -> List<Line> {
  news = @read(contents)
  expect not news.starts_over
  news.lines
}

test "a line is read once it has ended, and only once" {
  var follower = Follower.new()
  expect follower.new_lines("a\r\n\nb") == [Line { number: 1, text: "a" }]
  expect follower.new_lines("a\r\n\nb").is_empty()
  expect follower.new_lines("a\r\n\nbc\na\n").map(line => "{line.number} {line.text}")
    == ["3 bc", "4 a"]
  expect not follower.has_lost_lines()
}

test "a byte-order mark is dropped from any line" {
  var follower = Follower.new()
  expect follower.new_lines("\u{feff}a\n\u{feff}b\n").map(line => line.text) == ["a", "b"]
}

test "a file that's rewritten starts over, with the lines that it lost" {
  var follower = Follower.new()
  _ = follower.read("a\nb\n")
  expect follower.read("").lines.map(line => line.text) == ["a", "b"] and follower.has_lost_lines()

  news = follower.read("b\nc\n")
  expect news.starts_over and follower.has_lost_lines()
  expect news.lines.map(line => "{line.number} {line.text}") == ["1 a", "1 b", "2 c"]
  expect follower.new_lines("b\nc\nd\n") == [Line { number: 3, text: "d" }]
}

test "a correction comes after the line that it replaces, and a line that's moved isn't lost" {
  (contents, order, has_lost_lines) = each(
    ("a\nB\nc\n", "abBc", true),
    ("d\n", "abcd", true),
    ("c\na\nb\n", "cab", false),
    ("a\r\nb\r\nc\r\n", "abc", false),
  )

  var follower = Follower.new()
  _ = follower.read("a\nb\nc\n")
  expect follower.read(contents).lines.map(line => line.text).join("") == order
  expect follower.has_lost_lines() == has_lost_lines
}

test "any rewrite keeps the file's order, and neither drops nor repeats a line" (
  versions: List<List<u8>>,
) {
  var follower = Follower.new(), known = List<Text>()
  for version in versions {
    lines = version.map(line => "{line % 6}")
    news = follower.read(lines.map(line => "{line}\n").join(""))
    before = copy known
    if news.starts_over { known.clear() }
    for line in news.lines { known.push(line.text) }
    for text in Set.of(before + lines + known) {
      expect known.count(line => line == text)
        == max(before.count(line => line == text), lines.count(line => line == text))
    }

    var matched = 0
    for text in known {
      if matched < lines.size and lines[matched] == text { matched += 1 }
    }

    expect matched == lines.size and follower.has_lost_lines() == (known.size > lines.size)
  }
}

test "it doesn't matter how a file is split into writes" (writes: List<(List<u8>, Bool)>) {
  var follower = Follower.new(), contents = List<u8>(), lines = List<Line>()
  for (bytes, ends_line) in writes {
    contents.extend(bytes)
    if ends_line { contents.push('\n') }
    lines.append(follower.new_lines(contents))
  }

  var fresh = Follower.new()
  expect lines == fresh.new_lines(contents)
}

test "a scan has a time, a car and a checkpoint" {
  scan = parse_scan(numbered_plan(3), " 1970-01-01T01:00:05+01:00\tK2  lane 3")
  expect scan == Scan { time: Moment.from_seconds(5), slot: 1, checkpoint: :lane(2) }
}

test "a bad scan says what's wrong with it" {
  plan = numbered_plan(3)
  expect parse_scan(plan, "2027-01-07T06:00:00Z K1") fails BadLine.incomplete
  expect parse_scan(plan, "06:00 K1 paint") fails BadLine.bad_time
  expect parse_scan(plan, "2027-01-07T06:00:00Z K4 paint") fails BadLine.unknown_car

  what = each("wash", "paint 1", "lane", "lane 0", "lane -1", "lane 99999999999999999999")
  expect parse_scan(plan, "2027-01-07T06:00:00Z K1 {what}") fails BadLine.bad_checkpoint
}

test "a ruling reads back, whatever was in the log" (
  log: List<u8>,
  slot: SomeCar,
  decision: Decision,
) {
  plan = numbered_plan(few_cars)
  var follower = Follower.new()
  lines = follower.new_lines(with_ruling(log, plan, Ruling { slot, decision }, start))
  expect parse_ruling(plan, lines[lines.size - 1].text) == Ruling { slot, decision }
}

expect parse_ruling(numbered_plan(1), "2027-01-07T06:00:00Z K1 line") fails BadLine.bad_decision
