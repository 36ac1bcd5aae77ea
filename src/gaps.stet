// Finds the slots whose bodies are missing, and predicts which of them the lanes can't repair.
//
// A gap is repaired if its body reaches the line on time, and ahead of every later car. Each gap is
// judged by itself, supposing that bodies are sent to the lanes that suit it best.
part gap_lemmas

import ./floor { Floor, Place }
import ./gap_rules as rules
import ./plan { Slot }
import ./plant { Plant }

pub type Loss =
  | stuck_behind(Slot)  // It's in a lane, behind this later car.
  | no_clear_lane       // Every lane has a later car, so it would be stuck in any of them.
  | no_room             // The later cars that arrive before it will need every lane.
  | too_late            // It can't get to the line before its slot does.

// What the lanes have left for a missing body. It needs one lane with no later car in it, and the
// later cars that arrive first have to fit in the others, which leaves `spare_places`.
pub data Margin { clear_lanes: Int, spare_places: Int }

// `time_left` is negative if the line is already waiting for this slot. A body that's in a lane has
// no margin.
pub data Gap { slot: Slot, time_left: Duration, margin: Margin?, loss: Loss? }

pub spec fn is_right(floor: Floor, plant: Plant, now: Moment, gap: Gap) -> Bool {
  rules.has_gap(floor, gap.slot)
    and gap.time_left.micros() == rules.due_in(floor, plant, now, gap.slot)
    and is_right_margin(floor, plant, gap.slot, gap.margin)
    and is_right_loss(floor, plant, now, gap.slot, gap.loss)
}

spec fn is_right_margin(floor: Floor, plant: Plant, slot: Slot, margin: Margin?) -> Bool {
  slot < floor.cars.size and match margin {
    some(left) => floor.cars[slot].place is not :lane(_)
      and left.clear_lanes == rules.clear_lanes(floor, slot)
      and left.spare_places == rules.spare_places(floor, plant.depth, slot)
    none => floor.cars[slot].place is :lane(_)
  }
}

spec fn is_right_loss(floor: Floor, plant: Plant, now: Moment, slot: Slot, loss: Loss?) -> Bool {
  slot < floor.cars.size and match loss {
    some(:stuck_behind(later)) => floor.cars[slot].place is :lane(lane)
      and rules.in_front(floor.lanes[lane], slot).has(later)
      and rules.waits_for(floor, later, slot)
    some(:no_clear_lane) => rules.has_no_clear_lane(floor, slot)
    some(:no_room) => rules.has_no_room(floor, plant.depth, slot)
    some(:too_late) => rules.is_too_late(floor, plant, now, slot)
    none => not rules.is_lost(floor, plant, now, slot)
  }
}

pub spec fn are_in_order(gaps: [Gap]) -> Bool {
  every j in 0..gaps.size {
    every i in 0..j { gaps[i].slot < gaps[j].slot }
  }
}

// Returns the gaps in planned order.
pub fn find(floor: Floor, plant: Plant, now: Moment) -> List<Gap> {
  claim every slot in 0..floor.cars.size {
    if rules.has_gap(floor, slot) {
      any gap in result { gap.slot == slot }
    }
  }

  claim every gap in result { is_right(floor, plant, now, gap) }
  claim are_in_order(result)

  arriving_first = later_cars_arriving_first(floor)
  latest_in_lanes = floor.lanes.flat_map(bodies => bodies.filter(body => floor.is_owed(body))).max()
  returning = Returning.new(floor)
  earliest = earliest_on_offer(floor)
  next = next_due(floor, plant, now)

  var gaps = List<Gap>(), open_ahead: Size = 0
  for slot in floor.line_at..floor.cars.size {
    invariant open_ahead == rules.open_before(floor, slot)
    invariant every gap in gaps { gap.slot < slot and is_right(floor, plant, now, gap) }
    invariant are_in_order(gaps)
    invariant every earlier in 0..slot {
      if rules.has_gap(floor, earlier) {
        any gap in gaps { gap.slot == earlier }
      }
    }

    if not floor.is_open(slot) { continue }

    is_overtaken = arriving_first[slot] > 0 or (latest_in_lanes is some(latest) and latest > slot)
    if is_missing(floor, slot, is_overtaken) {
      builds = builds_before(floor, plant, now, next, slot, open_ahead, returning)
      stops_line = earliest is some(car) and slot < car
      time_left = gap_countdown(plant, next, builds, stops_line)
      margin = lane_margin(floor, plant, slot, arriving_first[slot])
      loss = predict_loss(floor, plant, now, slot, margin, time_left)
      gaps.push(Gap { slot, time_left, margin, loss })
    }

    open_ahead += 1
  }

  gaps
}

fn is_missing(floor: Floor, slot: Slot, is_overtaken: Bool) -> Bool {
  proved require slot < floor.cars.size and floor.is_open(slot)
  proved require is_overtaken == rules.is_overtaken(floor, slot)
  claim result == rules.has_gap(floor, slot)

  match floor.cars[slot].place {
    :lane(lane) => blocker(floor, floor.lanes[lane], slot) is not none
    :repair | :out => true
    :unpainted | :conveyor(_) => is_overtaken
    :built => false
  }
}

fn predict_loss(
  floor: Floor,
  plant: Plant,
  now: Moment,
  slot: Slot,
  margin: Margin?,
  time_left: Duration,
) -> Loss? {
  proved require rules.has_gap(floor, slot)
  proved require is_right_margin(floor, plant, slot, margin)
  proved require time_left.micros() == rules.due_in(floor, plant, now, slot)
  claim is_right_loss(floor, plant, now, slot, result)

  place = floor.cars[slot].place
  if place is :lane(lane) {
    return :stuck_behind(try blocker(floor, floor.lanes[lane], slot))
  }

  if margin is some(left) {
    if left.clear_lanes == 0 { return :no_clear_lane }
    if left.spare_places < 0 { return :no_room }
  }

  has_started = floor.line_at > 0
  if has_started and time_to_arrive(place, plant, now) > time_left { :too_late } else { none }
}

pub fn lost(gaps: [Gap]) -> Set<Slot> {
  claim every slot: Slot {
    result.has(slot) == any gap in gaps { gap.slot == slot and gap.loss is not none }
  }

  Set.of(gaps.filter(gap => gap.loss is not none).map(gap => gap.slot))
}

// The skipped cars that are on their way back, found once so that each gap needn't look for them.
data Returning {
  lanes: List<List<Slot>>,  // each lane, as far back as its last skipped car
  conveyor: List<Slot>,
  conveyor_as_planned: List<Slot>,
}

spec fn Returning.describes(self, floor: Floor) -> Bool {
  @conveyor == floor.conveyor.filter(body => rules.is_skipped(floor, body))
    and @conveyor_as_planned == @conveyor.sorted()
    and every slot: Slot {
      @lanes.sum(bodies => rules.skipped_in_reach(floor, bodies, slot))
        == floor.lanes.sum(bodies => rules.skipped_in_reach(floor, bodies, slot))
    }
}

fn Returning.new(floor: Floor) -> Returning {
  claim result.describes(floor)

  var lanes = List<List<Slot>>()
  for lane, bodies in floor.lanes {
    invariant every slot: Slot {
      lanes.sum(each => rules.skipped_in_reach(floor, each, slot))
        == floor.lanes[..lane].sum(each => rules.skipped_in_reach(floor, each, slot))
    }

    end = if bodies.find_last_where(body => floor.is_skipped(body)) is some(at) {
      at + 1
    } else {
      0
    }

    prove every slot: Slot {
      rules.skipped_in_reach(floor, bodies[..end], slot)
        == rules.skipped_in_reach(floor, bodies, slot)
    } by {
      rear_adds_nothing(floor, bodies, end, slot)
    }

    lanes.push(bodies[..end])
  }

  conveyor = floor.conveyor.filter(body => floor.is_skipped(body))
  Returning { lanes, conveyor_as_planned: conveyor.sorted(), conveyor }
}

// How many cars the line can build before `slot`. A skipped car takes a takt like any other, so it
// counts if it can go first without stopping the line.
fn builds_before(
  floor: Floor,
  plant: Plant,
  now: Moment,
  next: Duration,
  slot: Slot,
  open_ahead: Size,
  returning: Returning,
) -> Size {
  proved require slot < floor.cars.size and floor.is_open(slot) and returning.describes(floor)
  proved require next.micros() == rules.takt_in(floor, plant, now, 0)
  spec ready = open_ahead + floor.lanes.sum(bodies => rules.skipped_in_reach(floor, bodies, slot))
  claim result == rules.with_returning(floor, plant, now, slot, ready, returning.conveyor)

  var builds: Size = open_ahead
  for lane, bodies in returning.lanes {
    invariant builds
      == open_ahead + returning.lanes[..lane].sum(each => rules.skipped_in_reach(floor, each, slot))

    builds += skipped_at_front(floor, bodies, slot)
  }

  // All but the nearest gaps leave time for any body to arrive.
  if countdown(plant, next, builds) >= plant.travel {
    proof all_return_in_time(floor, plant, now, slot, builds, returning.conveyor)
    earlier = returning.conveyor_as_planned.partition_point(body => body <= slot)
    proof count_above(returning.conveyor_as_planned, slot, earlier)
    prove is_permutation(returning.conveyor_as_planned, returning.conveyor)

    return builds + earlier
  }

  for done, body in returning.conveyor {
    invariant builds
      == rules.with_returning(floor, plant, now, slot, ready, returning.conveyor[..done])

    if body > slot { continue }
    wait = time_to_arrive(floor.cars[body].place, plant, now)
    if wait <= countdown(plant, next, builds) { builds += 1 }
  }

  builds
}

// How many skipped cars can leave this lane before `slot` is built.
fn skipped_at_front(floor: Floor, bodies: [Slot], slot: Slot) -> Size {
  proved require slot < floor.cars.size and floor.is_open(slot)
  claim result == rules.skipped_in_reach(floor, bodies, slot)

  var count: Size = 0
  for at, body in bodies {
    invariant every i in 0..at {
      bodies[i] != slot and not rules.waits_for(floor, bodies[i], slot)
    }

    if body >= slot and floor.is_owed(body) { break }
    if floor.is_skipped(body) { count += 1 }
  }

  count
}

// The time until the line needs its next car.
pub fn next_due(floor: Floor, plant: Plant, now: Moment) -> Duration {
  claim result.micros() == rules.takt_in(floor, plant, now, 0)

  // However wrong a scanner's clock is, the next car is due within a takt.
  claim result <= plant.takt

  // The line has a whole takt after each build that has happened, whenever that was reported.
  claim every car in floor.cars {
    if car.place is :built and car.scanned is some(built) and built <= now {
      result.micros() >= plant.takt.micros() - (now - built).micros()
    }
  }

  if floor.takt_start(now) is some(time) { plant.takt - age(time, now) } else { 0s }
}

// The time until the line needs a body, if it has this many cars to build first. Only the `next`
// one can be overdue. The others wait for it, so a break doesn't use up their time.
fn countdown(plant: Plant, next: Duration, builds: Size) -> Duration {
  claim builds == 0 or result >= plant.takt

  if builds == 0 { next } else { max(next, 0s) + plant.takt * builds }
}

// A gap that the line has stopped for can't wait for the line in turn, so its time runs on.
fn gap_countdown(plant: Plant, next: Duration, builds: Size, stops_line: Bool) -> Duration {
  if stops_line { next + plant.takt * builds } else { countdown(plant, next, builds) }
}

// The earliest car that's first in a lane or on the conveyor, or none if no lane has a car to
// build.
fn earliest_on_offer(floor: Floor) -> Slot? {
  claim every slot: Slot {
    (result is some(car) and slot < car) == rules.stops_line(floor, slot)
  }

  fronts = floor.lanes.filter_map(bodies => bodies.first_where(body => floor.is_owed(body)))
  if fronts.is_empty() { return none }
  (fronts + floor.conveyor.filter(body => floor.is_owed(body))).min()
}

fn time_to_arrive(place: Place, plant: Plant, now: Moment) -> Duration {
  if place is :conveyor(painted) { max(plant.travel - age(painted, now), 0s) } else { plant.travel }
}

// A scanner's clock may be ahead of ours, but what it saw has happened.
fn age(scanned: Moment, now: Moment) -> Duration { max(now - scanned, 0s) }

// Whether `body` has to wait for `slot`. A canceled body doesn't, since it's taken out.
fn is_later(floor: Floor, body: Slot, slot: Slot) -> Bool { body > slot and floor.is_owed(body) }

// The first later car that's in front of `slot` in its lane.
fn blocker(floor: Floor, bodies: [Slot], slot: Slot) -> Slot? {
  proved require every body in bodies { body < floor.cars.size }
  claim (result is not none) == rules.has_later(floor, rules.in_front(bodies, slot), slot)
  claim if result is some(later) {
    rules.in_front(bodies, slot).has(later) and rules.waits_for(floor, later, slot)
  }

  first = try bodies.first_where(body => body == slot or is_later(floor, body, slot))
  if first == slot { none } else { first }
}

// For each slot whose body hasn't reached the lanes, how many later cars are on the conveyor ahead
// of it. A body that isn't painted yet will come after all of them.
fn later_cars_arriving_first(floor: Floor) -> List<Size> {
  claim result.size == floor.cars.size
  claim every slot in floor.line_at..floor.cars.size {
    result[slot] == rules.later_in_front(floor, floor.conveyor, slot)
  }

  var counts = List.filled(floor.cars.size, Size(0))
  var ahead = List<Slot>()  // in planned order
  for done, slot in floor.conveyor {
    invariant is_rising(ahead)
    invariant every other: Slot {
      ahead.count(body => body > other)
        == floor.conveyor[..done].count(body => rules.waits_for(floor, body, other))
    }

    invariant every body in ahead { floor.conveyor[..done].has(body) }
    invariant every i in 0..done {
      counts[floor.conveyor[i]] == rules.later_in_front(floor, floor.conveyor, floor.conveyor[i])
    }

    at = ahead.partition_point(body => body < slot)
    proof count_above(ahead, slot, at)
    counts[slot] = ahead.size - at
    if floor.is_owed(slot) { ahead.insert(at, slot) }
  }

  for slot in floor.line_at..floor.cars.size {
    if floor.cars[slot].place is not :conveyor(_) {
      at = ahead.partition_point(body => body < slot)
      proof count_above(ahead, slot, at)
      counts[slot] = ahead.size - at
    }
  }

  counts
}

pub spec fn is_rising(slots: [Slot]) -> Bool {
  every j in 0..slots.size {
    every i in 0..j { slots[i] < slots[j] }
  }
}

// Nothing can leave a lane once a later car is at its front.
fn lane_margin(floor: Floor, plant: Plant, slot: Slot, arriving_first: Size) -> Margin? {
  proved require slot < floor.cars.size
  proved require arriving_first == rules.later_in_front(floor, floor.conveyor, slot)
  claim is_right_margin(floor, plant, slot, result)

  if floor.cars[slot].place is :lane(_) { return none }

  var clear_lanes = 0, room = 0
  for lane, bodies in floor.lanes {
    invariant clear_lanes
      == floor.lanes[..lane].count(each => not rules.has_later(floor, each, slot))
    invariant room + clear_lanes * plant.depth
      == floor.lanes[..lane].sum(each => rules.room(floor, plant.depth, each, slot))

    if bodies.find_where(body => is_later(floor, body, slot)) is some(at) {
      room += max(plant.depth - (bodies.size - at), 0)
    } else {
      clear_lanes += 1
    }
  }

  Margin { clear_lanes, spare_places: room + (clear_lanes - 1) * plant.depth - arriving_first }
}
