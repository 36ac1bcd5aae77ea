import ./helpers { Step, few_cars, few_lanes, floor_after, start }

const small = Plant { lanes: few_lanes, depth: 2, takt: 60s, travel: 90s }

fn losses(steps: [Step], elapsed: Duration = 0s) -> List<(Slot, Loss?)> {
  find(floor_after(steps), small, start + elapsed).map(gap => (gap.slot, gap.loss))
}

test "a body is missing once it's overtaken, in repair or taken out" {
  expect losses([:enter(0, 0), :paint(1), :paint(2)]).is_empty()
  expect losses([:enter(2, 0), :paint(1)]) == [(0, none), (1, none)]
  expect losses([:repair(3), :out(5)]) == [(3, none), (5, none)]
}

test "a body behind a later car is stuck, unless that car is canceled" {
  expect losses([:enter(1, 0), :enter(0, 0)]) == [(0, :stuck_behind(1))]
  expect losses([:enter(1, 0), :enter(0, 0), :decide(1, :cancel)]).is_empty()
}

test "a gap is lost when every lane has a later car, though none is full" {
  expect losses([:enter(1, 0), :enter(2, 1)]) == [(0, none)]
  expect losses([:enter(1, 0), :enter(2, 1), :enter(3, 2)]) == [(0, :no_clear_lane)]
}

test "a gap is lost when the cars that arrive first will need every lane" {
  steps: List<Step> = [:enter(1, 0), :paint(2), :paint(3), :paint(4)]
  expect losses(steps) == [(0, none)]
  expect losses(steps + [:paint(5)]) == [(0, :no_room)]
  expect losses(steps + [:paint(0), :paint(5)]) == [(0, none)]
}

fn first_margin(steps: [Step]) -> Margin? { find(floor_after(steps), small, start)[0].margin }

test "a gap's margin runs out just before the lanes lose it" {
  expect first_margin([:enter(1, 0), :enter(2, 1)]) == Margin { clear_lanes: 1, spare_places: 2 }
  expect first_margin([:enter(1, 0), :paint(2), :paint(3), :paint(4)])
    == Margin { clear_lanes: 2, spare_places: 0 }
  expect first_margin([:enter(1, 0), :enter(0, 0)]) is none
}

test "a gap is lost when there's less time left than the body needs" {
  steps: List<Step> = [:build(0), :enter(1, 0), :repair(2)]
  expect losses(steps, 30s) == [(2, none)]
  expect losses(steps, 31s) == [(2, :too_late)]

  // This body has been on its way for the whole time.
  expect losses(steps + [:enter(3, 0), :paint(2)], 59s) == [(2, none)]
  expect losses([:build(0), :enter(2, 0), :paint(1)], 59s) == [(1, :too_late)]
}

fn seconds_left(steps: [Step], elapsed: Duration) -> List<Int> {
  find(floor_after(steps), small, start + elapsed).map(gap => gap.time_left.seconds())
}

test "each open slot ahead adds one takt, and a stop only uses that up if it's for the gap" {
  steps: List<Step> = [:build(0), :enter(5, 0), :decide(2, :skip), :decide(3, :cancel)]
  expect seconds_left(steps, 10s) == [50, 110]
  expect seconds_left(steps, 1h) == [-3540, -3480]

  // An earlier car is ready, or the wait will end when a body arrives.
  expect seconds_left(steps + [:enter(1, 1)], 1h) == [60]
  expect seconds_left(steps + [:enter(3, 1), :enter(1, 1)], 1h) == [60]
  expect seconds_left(steps + [:paint(each(1, 4))], 1h) == [-3540, 60]

  // Neither a canceled car nor a stuck one lets the line go on.
  expect seconds_left(steps + [:paint(3), :enter(1, 0)], 1h) == [-3540, -3480]
}

test "no time passes before the line starts, or before a scan's own time" {
  expect seconds_left([:enter(2, 0)], 1h) == [0, 60]
  expect losses([:enter(2, 0)], 1h) == [(0, none), (1, none)]
  expect seconds_left([:build(0), :enter(2, 0)], -8760h) == [60]
}

test "a skipped car that's back in a lane gives the slots after it another takt" {
  usual = Plant { lanes: 4, depth: 6, takt: 60s, travel: 3m }
  var floor = Floor.new(5, usual.lanes)
  floor.scan(3, :paint, start - 40s)
  floor.scan(1, :line, start - 10s)
  floor.scan(0, :lane(0), start)
  floor.scan(2, :lane(1), start)
  floor.scan(4, :lane(1), start)
  margin = Margin { clear_lanes: 3, spare_places: 17 }
  expect find(floor, usual, start) == [Gap { slot: 3, time_left: 170s, margin, loss: none }]

  floor.scan(0, :line, start + 50s)
  expect find(floor, usual, start + 50s) == [Gap { slot: 3, time_left: 120s, margin, loss: none }]
}

test "a skipped car in a lane only adds a takt for the slots that it can go ahead of" {
  expect seconds_left([:build(1), :enter(3, 0), :enter(0, 0), :repair(4)], 0s) == [60, 240]
  expect seconds_left([:build(0), :decide(2, :skip), :enter(2, 0), :repair(3)], 0s) == [60, 180]

  behind_canceled: List<Step> = [:build(1), :enter(3, 0), :enter(0, 0), :decide(3, :cancel)]
  expect seconds_left(behind_canceled + [:repair(2)], 0s) == [120]
}

test "a skipped car on the conveyor only adds a takt if the line needn't wait for it" {
  expect seconds_left([:build(1), :paint(0), :repair(2), :repair(3)], 0s) == [60, 180]
}

test "a skipped car that can't be released doesn't keep a gap waiting for ever" {
  steps: List<Step> = [:build(1), :enter(3, 0), each(Step.enter(0, 0), Step.paint(0))]
  expect lost(find(floor_after(steps), Plant { ..small, travel: 0s }, start + 61s)).has(2)
}

// The bodies that are waiting, for a search that shares nothing with the prediction.
data Yard { lanes: List<List<Slot>>, conveyor: List<Slot> }

// Tries every way of filling and releasing the lanes in which no later car goes before `target`.
fn can_be_repaired(floor: Floor, depth: Int, target: Slot) -> Bool {
  var first = Yard { lanes: floor.lanes, conveyor: floor.conveyor }
  if not (floor.cars[target].place is :lane(_) | :conveyor(_)) { first.conveyor.push(target) }

  var yards: List<Yard> = [first], seen = Set<Yard>()
  while yards.pop() is some(yard) {
    if seen.has(yard) { continue }
    seen.add(yard)
    for lane, bodies in yard.lanes {
      if bodies.first() is some(front) {
        if front == target { return true }
        if front < target or floor.cars[front].is_canceled {
          var released = copy yard
          _ = released.lanes[lane].remove(0)
          yards.push(released)
        }
      }

      if bodies.size < depth and not yard.conveyor.is_empty() {
        var filled = copy yard
        filled.lanes[lane].push(filled.conveyor.remove(0))
        yards.push(filled)
      }
    }
  }

  false
}

type Depth = Int where 1 <= it <= 3

// Puts every car somewhere, in a shuffled order, so that the lanes are often crowded.
fn crowding(choices: [(u8, u8); few_cars]) -> List<Step> {
  var steps = List<Step>()
  for car in List.filled_by(few_cars, at => at).sorted_by(at => choices[at].0) {
    match choices[car].1 % 8 {
      0 => steps.push(:repair(car))
      1..=4 => steps.push(:paint(car))
      else => steps.push(:enter(car, choices[car].1 % few_lanes))
    }
  }

  steps
}

test "a slot is lost exactly when a full search can't repair it" (
  choices: [(u8, u8); few_cars],
  more: List<Step>,
  depth: Depth,
) {
  floor = floor_after(crowding(choices) + more.first_items(3))
  gaps = find(floor, Plant { ..small, depth, travel: 0s }, start)
  for slot in 0..few_cars {
    is_lost = gaps.any(gap => gap.slot == slot and gap.loss is not none)
    expect is_lost == (floor.is_open(slot) and not can_be_repaired(floor, depth, slot))
  }
}
