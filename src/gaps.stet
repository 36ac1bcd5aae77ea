// Finds the slots whose bodies are missing, and predicts which of them the lanes can't repair.
//
// A gap is repaired if its body reaches the line on time, and ahead of every later car. Each gap is
// judged by itself, supposing that bodies are sent to the lanes that suit it best.
import ./floor { Floor, Place }
import ./plan { Slot }
import ./plant { Plant }

pub type Loss =
  | stuck_behind(Slot)  // It's in a lane, behind this later car.
  | no_clear_lane       // Every lane has a later car, so it would be stuck in any of them.
  | no_room             // The later cars that arrive before it will need every lane.
  | too_late            // It can't get to the line before its slot does.

// `time_left` is negative if the line is already waiting for this slot.
pub data Gap { slot: Slot, time_left: Duration, loss: Loss? }

// Returns the gaps in planned order.
pub fn find(floor: Floor, plant: Plant, now: Moment) -> List<Gap> {
  arriving_first = later_cars_arriving_first(floor)
  latest_in_lanes = floor.lanes.flat_map(bodies => bodies.filter(body => floor.is_owed(body))).max()

  var gaps = List<Gap>(), slots_ahead: Size = 0
  for slot in floor.line_at..floor.cars.size {
    if not floor.is_open(slot) { continue }
    time_left = countdown(floor, plant, slots_ahead, now)
    slots_ahead += 1

    place = floor.cars[slot].place
    if place is :lane(lane) {
      if blocker(floor, floor.lanes[lane], slot) is some(later) {
        gaps.push(Gap { slot, time_left, loss: :stuck_behind(later) })
      }

      continue
    }

    is_overtaken = arriving_first[slot] > 0 or (latest_in_lanes is some(latest) and latest > slot)
    if not is_overtaken and place is not :repair | :out { continue }

    var loss = lane_loss(floor, plant, slot, arriving_first[slot])
    has_started = floor.last_build is not none
    if loss is none and has_started and time_to_arrive(place, plant, now) > time_left {
      loss = :too_late
    }

    gaps.push(Gap { slot, time_left, loss })
  }

  gaps
}

pub fn lost(gaps: [Gap]) -> Set<Slot> {
  Set.of(gaps.filter(gap => gap.loss is not none).map(gap => gap.slot))
}

// The time until the line needs a body, if it has this many slots to build first. Only the next
// slot can be overdue. The others wait for it, so a break doesn't use up their time.
pub fn countdown(floor: Floor, plant: Plant, slots_ahead: Size, now: Moment) -> Duration {
  next = if floor.last_build is some(time) { plant.takt - age(time, now) } else { 0s }
  if slots_ahead == 0 { next } else { max(next, 0s) + plant.takt * slots_ahead }
}

fn time_to_arrive(place: Place, plant: Plant, now: Moment) -> Duration {
  if place is :conveyor(painted) { max(plant.travel - age(painted, now), 0s) } else { plant.travel }
}

// A scanner's clock may be ahead of ours, but what it saw has happened.
fn age(scanned: Moment, now: Moment) -> Duration { max(now - scanned, 0s) }

// Whether `body` has to wait for `slot`. A canceled body doesn't, since it's taken out.
fn is_later(floor: Floor, body: Slot, slot: Slot) -> Bool { body > slot and floor.is_owed(body) }

// The first later car that's in front of `slot` in its lane.
fn blocker(floor: Floor, bodies: [Slot], slot: Slot) -> Slot? {
  first = try bodies.first_where(body => body == slot or is_later(floor, body, slot))
  if first == slot { none } else { first }
}

// For each slot whose body hasn't reached the lanes, how many later cars are on the conveyor ahead
// of it. A body that isn't painted yet will come after all of them.
fn later_cars_arriving_first(floor: Floor) -> List<Size> {
  var counts = List.filled(floor.cars.size, Size(0))
  var ahead = List<Slot>()  // in planned order
  for slot in floor.conveyor {
    at = ahead.partition_point(body => body < slot)
    counts[slot] = ahead.size - at
    if floor.is_owed(slot) { ahead.insert(at, slot) }
  }

  for slot in floor.line_at..floor.cars.size {
    if floor.cars[slot].place is not :conveyor(_) {
      counts[slot] = ahead.size - ahead.partition_point(body => body < slot)
    }
  }

  counts
}

// A missing body needs one lane with no later car in it. The later cars that arrive first have to
// fit in the others, from which nothing can leave once a later car is at the front.
fn lane_loss(floor: Floor, plant: Plant, slot: Slot, arriving_first: Size) -> Loss? {
  var clear_lanes = 0, room = 0
  for bodies in floor.lanes {
    if bodies.find_where(body => is_later(floor, body, slot)) is some(at) {
      room += max(plant.depth - (bodies.size - at), 0)
    } else {
      clear_lanes += 1
    }
  }

  if clear_lanes == 0 { return :no_clear_lane }
  if arriving_first > room + (clear_lanes - 1) * plant.depth { :no_room } else { none }
}
