import ./helpers { Step, few_cars, few_lanes, floor_after, start }

test "a body goes from paint through a lane to the line" {
  floor = floor_after([:paint(0), :paint(1), :paint(2), :enter(0, 1), :enter(1, 1), :build(0)])
  expect floor.conveyor == [2] and floor.lanes == [[], [1], []] and floor.painted == [0, 1, 2]
  expect floor.line_at == 1 and floor.takt_start(start) == start and floor.skipped().is_empty()
}

test "a repaired body goes to the end of the painted order" {
  floor = floor_after([:paint(0), :paint(1), :repair(0), :paint(2), :paint(0)])
  expect floor.painted == [1, 2, 0] and floor.conveyor == [1, 2, 0]
}

test "a body that's read twice is only there once" {
  floor = floor_after([:paint(0), :paint(0), :enter(0, 0), :enter(0, 0)])
  expect floor.painted == [0] and floor.conveyor.is_empty() and floor.lanes[0] == [0]
}

test "a skipped car stays listed until it's built or canceled" {
  var floor =
    floor_after([:build(2), :decide(0, :skip), :paint(0), :enter(0, 0), :out(1), :build(3)])
  expect floor.skipped() == [0, 1]
  floor.scan(0, :line, start)
  expect floor.skipped() == [1] and floor.line_at == 4
  floor.decide(1, :cancel)
  expect floor.skipped().is_empty()
}

test "a planner can skip a slot before the line gets there" {
  floor = floor_after([:decide(3, :skip)])
  expect floor.skipped() == [3] and floor.is_open(2) and not floor.is_open(3)
}

test "a built car can't be scanned again, and a lane has to exist" {
  var floor = floor_after([:build(0)])
  expect floor.scan(0, :paint, start) fails Refusal.already_built
  expect floor.scan(1, :lane(few_lanes), start) fails Refusal.no_such_lane
}

fn scanned_car(step: Step) -> Slot? {
  match step {
    :paint(car) | :repair(car) | :out(car) | :enter(car, _) | :build(car) => car
    :decide(_, _) => none
  }
}

// The last scan that counted of each car that's never built, in the order that they happened.
fn last_scans(steps: [Step]) -> List<Step> {
  var scans = List<Step>()
  for step in steps {
    car = scanned_car(step) else continue
    if scans.has(step) or steps.any(other => other is :build(built) and built == car) { continue }
    scans.retain(scan => scanned_car(scan) != car)
    scans.push(step)
  }

  scans
}

test "each queue holds the bodies that were last scanned into it, in order" (steps: List<Step>) {
  floor = floor_after(steps)
  scans = last_scans(steps)
  expect floor.conveyor == scans.filter(scan => scan is :paint(_)).filter_map(scanned_car)
  for lane, bodies in floor.lanes {
    entries = scans.filter(scan => scan is :enter(_, entered) and entered == lane)
    expect bodies == entries.filter_map(scanned_car)
  }

  expect Set.of(floor.painted).size == floor.painted.size
}

test "it makes no difference if the decisions are read first" (steps: List<Step>) {
  expect floor_after(steps.sorted_by(step => step is not :decide(_, _))) == floor_after(steps)
}
