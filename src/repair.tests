// Checks the gaps and the advice against a plant that's played out, with the clock running. None
// of it is shared with the prediction.
import random
import ./advice { Advice }
import ./floor { Floor }
import ./gaps
import ./helpers { few_cars, few_lanes, start }
import ./plan { Slot }
import ./plant { Plant }

const takt = 60s

// Times are in steps of a third of a takt, so that they often tie.
const tick = 20s

// Each generated seed stands for this many shifts, since few shifts turn on any one rule.
const shifts_per_seed = 20

// A plant as it is at `start`.
data Shift { floor: Floor, plant: Plant }

// The line has started and passed a few cars, and the other bodies are anywhere.
fn random_shift(edit rng: random.Rng) -> Shift {
  plant = Plant { lanes: few_lanes, depth: 1 + rng.below(3), takt, travel: tick * rng.below(19) }
  var floor = Floor.new(few_cars, few_lanes)
  built = rng.below(4)
  floor.scan(built, :line, start - tick * rng.below(5))

  var cars = List.filled_by(few_cars, at => at).filter(car => car != built)
  rng.shuffle(edit cars)
  var painted = start - tick * rng.below(16)
  for car in cars {
    painted = min(painted + tick * rng.below(4), start)
    match rng.below(9) {
      0 => {}
      1 => floor.scan(car, :repair, start)
      2 => floor.scan(car, :out, start)
      3..=5 => floor.scan(car, :paint, painted)
      else => floor.scan(car, :lane(rng.below(few_lanes)), start)
    }

    if rng.below(8) == 0 { floor.decide(car, :skip) }
    if rng.below(8) == 0 { floor.decide(car, :cancel) }
  }

  Shift { floor, plant }
}

fn random_shifts(seed: u64) -> List<Shift> {
  var rng = random.new(seed), shifts = List<Shift>()
  for _ in 0..shifts_per_seed { shifts.push(random_shift(edit rng)) }
  shifts
}

fn Shift.first_takt(self) -> Moment {
  (@floor.takt_start(start) else panic("it has started")) + takt
}

// A car that's overdue is built at once.
fn takt_after(due: Moment) -> Moment { max(due, start) + takt }

// The soonest that a body can be at the line, if any repair ends at once.
fn Shift.arrival(self, car: Slot) -> Moment {
  match @floor.cars[car].place {
    :conveyor(painted) => max(painted + @plant.travel, start)
    :lane(_) | :built => Moment.epoch()
    :unpainted | :repair | :out => start + @plant.travel
  }
}

// The slots before `target` go by empty if there are cars to release, but none up to it is coming.
fn Shift.is_held_for(self, target: Slot) -> Bool {
  lanes = @floor.lanes.map(bodies => bodies.filter(car => not @floor.cars[car].is_canceled))
  lanes.any(bodies => not bodies.is_empty())
    and lanes.all(bodies => bodies.is_empty() or bodies[0] > target)
    and @floor.conveyor.all(car => car > target or @floor.cars[car].is_canceled)
}

// `due` is when the line needs its next car.
data Yard { lanes: List<List<Slot>>, conveyor: List<Slot>, due: Moment }

// Tries every way of filling and releasing the lanes in which the line never waits, and no later
// car goes before `target`. The `supposed` slots get their takts, wherever their bodies are.
fn Shift.can_repair(self, target: Slot, supposed: [Slot]) -> Bool {
  var first = Yard { lanes: @floor.lanes, conveyor: @floor.conveyor, due: @first_takt() }
  if not (@floor.cars[target].place is :lane(_) | :conveyor(_)) { first.conveyor.push(target) }
  for _ in supposed {
    first.due = if @is_held_for(target) { first.due + takt } else { takt_after(first.due) }
  }

  var yards: List<Yard> = [first], seen = Set<Yard>()
  while yards.pop() is some(yard) {
    if seen.has(yard) { continue }
    seen.add(yard)
    for lane, bodies in yard.lanes {
      if bodies.size < @plant.depth and not yard.conveyor.is_empty() {
        var filled = copy yard
        filled.lanes[lane].push(filled.conveyor.remove(0))
        yards.push(filled)
      }

      front = bodies.first() else continue
      var released = copy yard
      _ = released.lanes[lane].remove(0)
      if not @floor.cars[front].is_canceled and not supposed.has(front) {
        if front > target or @arrival(front) > yard.due { continue }
        if front == target { return true }
        released.due = takt_after(yard.due)
      }

      yards.push(released)
    }
  }

  false
}

fn Shift.open_slots(self) -> List<Slot> {
  List.filled_by(few_cars, at => Size(at)).filter(slot => @floor.is_open(slot))
}

fn Shift.lost_at(self, now: Moment) -> Set<Slot> { gaps.lost(gaps.find(@floor, @plant, now)) }

test "no way of working the lanes repairs a lost gap" (seed: u64) {
  for shift in random_shifts(seed) {
    for slot in shift.lost_at(start) { expect not shift.can_repair(slot, []) }
  }
}

// A body that's slow, but still in planned order, leaves no gap.
fn Shift.is_missing(self, slot: Slot) -> Bool {
  queue: List<Slot> = match @floor.cars[slot].place {
    :repair | :out => return true
    :lane(lane) => @floor.lanes[lane]
    else => @floor.lanes.flat_map(bodies => bodies) + @floor.conveyor
  }

  ahead = queue[..queue.find(slot) else queue.size]
  ahead.any(body => body > slot and not @floor.cars[body].is_canceled)
}

test "a gap is lost exactly when it can't be repaired with the earlier slots on time" (seed: u64) {
  for shift in random_shifts(seed) {
    open = shift.open_slots()
    var expected = List<(Slot, Bool)>()
    for at, slot in open {
      if shift.is_missing(slot) { expected.push((slot, shift.can_repair(slot, open[..at]))) }
    }

    found = gaps.find(shift.floor, shift.plant, start)
    expect found.map(gap => (gap.slot, gap.loss is none)) == expected
  }
}

// Puts each body that has come to the end of the conveyor in the emptiest lane.
fn Shift.fill_lanes(edit self, now: Moment) {
  while @floor.conveyor.first() is some(car) and @arrival(car) <= now {
    lane = @floor.lanes.find_min_by(bodies => bodies.size) else panic("there are lanes")
    if @floor.lanes[lane].size >= @plant.depth { return }
    @floor.scan(car, :lane(lane), now)
  }
}

// Fills the lanes and takes out canceled cars, until there's other advice.
fn Shift.settle(edit self, now: Moment) -> Advice {
  loop {
    @fill_lanes(now)
    next = advice.recommend(@floor, @lost_at(now))
    :take_out(_, car) = next else return next
    @floor.scan(car, :out, now)
  }
}

// Returns whether a car was built.
fn Shift.follow_advice(edit self, now: Moment) -> Bool {
  :release(_, car) = @settle(now) else return false
  @floor.scan(car, :line, now)
  true
}

test "a lost gap stays lost while the advice is followed on each takt" (seed: u64) {
  var shifts = random_shifts(seed)
  for edit shift in shifts {
    // If the line has stopped already, it can't count on a body until that's in a lane.
    _ = shift.settle(start)
    var now = max(shift.first_takt(), start), lost = shift.lost_at(start)
    while shift.follow_advice(now) {
      still_lost = shift.lost_at(now)
      expect lost.all(slot => still_lost.has(slot) or not shift.floor.is_open(slot))
      lost = still_lost
      now += takt
    }
  }
}

// One of the first six cars is built, and the rest are in the lanes. The seventh is in repair.
test "a countdown ends when the advice first holds the line for that slot" (
  choices: [(u8, Bool); 6],
  built: u8,
) {
  missing = 6
  var shift = Shift {
    floor: Floor.new(few_cars, few_lanes),
    plant: Plant { lanes: few_lanes, depth: few_cars, takt, travel: 0s },
  }

  for car, (choice, is_skipped) in choices {
    if car == built % 6 { continue }
    shift.floor.scan(car, :lane(choice % 2), start)
    if choice % 5 == 4 { shift.floor.decide(car, :cancel) }
    if is_skipped { shift.floor.decide(car, :skip) }
  }

  shift.floor.scan(built % 6, :line, start - tick)
  shift.floor.scan(missing, :repair, start)
  shift.floor.scan(missing + 1, :lane(0), start)
  [gap] = gaps.find(shift.floor, shift.plant, start) else panic("there's one gap")

  var now = shift.first_takt()
  while shift.follow_advice(now) { now += takt }
  expect shift.settle(now) == :hold(missing)
  expect now == start + gap.time_left
}
