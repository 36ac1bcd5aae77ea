import ./follower { Follower }
import ./helpers { SomeCar, few_cars, numbered_plan, start }

test "a scan has a time, a car and a checkpoint" {
  scan = parse_scan(numbered_plan(3), " 1970-01-01T01:00:05+01:00\tK2  lane 3")
  expect scan == Scan { time: Moment.from_seconds(5), slot: 1, checkpoint: :lane(2) }
}

test "a bad scan says what's wrong with it" {
  plan = numbered_plan(3)
  expect parse_scan(plan, "2027-01-07T06:00:00Z K1") fails BadLine.incomplete
  expect parse_scan(plan, "06:00 K1 paint") fails BadLine.bad_time
  expect parse_scan(plan, "2027-01-07T06:00:00Z K4 paint") fails BadLine.unknown_car

  what = each("wash", "paint 1", "lane", "lane 0", "lane -1", "lane 99999999999999999999")
  expect parse_scan(plan, "2027-01-07T06:00:00Z K1 {what}") fails BadLine.bad_checkpoint
}

test "a ruling reads back, whatever was in the log" (
  log: List<u8>,
  slot: SomeCar,
  decision: Decision,
) {
  plan = numbered_plan(few_cars)
  var follower = Follower.new()
  news = follower.read(with_ruling(log, plan, Ruling { slot, decision }, start))
  expect not news.starts_over
  expect parse_ruling(plan, news.lines[news.lines.size - 1].text) == Ruling { slot, decision }
}

expect parse_ruling(numbered_plan(1), "2027-01-07T06:00:00Z K1 line") fails BadLine.bad_decision
