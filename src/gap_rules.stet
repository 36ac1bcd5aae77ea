// What a gap is and when it's lost, one slot at a time. None of this runs: `gaps.find` is proved to
// give the same answers, so it mustn't call that module's code.
import ./floor { Floor }
import ./plan { Slot }
import ./plant { Plant }

// Whether `body` is still to be built, and planned after `slot`.
pub spec fn waits_for(floor: Floor, body: Slot, slot: Slot) -> Bool {
  slot < body < floor.cars.size and floor.is_owed(body)
}

pub spec fn has_later(floor: Floor, bodies: [Slot], slot: Slot) -> Bool {
  any body in bodies { waits_for(floor, body, slot) }
}

// A body that isn't in the queue yet will be behind all of it.
pub spec fn in_front(bodies: [Slot], slot: Slot) -> [Slot] {
  bodies[..bodies.find_where(body => body == slot) else bodies.size]
}

pub spec fn later_in_front(floor: Floor, bodies: [Slot], slot: Slot) -> Int {
  in_front(bodies, slot).count(body => waits_for(floor, body, slot))
}

pub spec fn is_overtaken(floor: Floor, slot: Slot) -> Bool {
  later_in_front(floor, floor.conveyor, slot) > 0
    or any bodies in floor.lanes { has_later(floor, bodies, slot) }
}

pub spec fn has_gap(floor: Floor, slot: Slot) -> Bool {
  slot < floor.cars.size and floor.is_open(slot) and match floor.cars[slot].place {
    :lane(lane) => has_later(floor, in_front(floor.lanes[lane], slot), slot)
    :repair | :out => true
    else => is_overtaken(floor, slot)
  }
}

// How many more later cars a lane can take while the line waits for `slot`. Its first later car
// can't leave, and nor can any body behind that.
pub spec fn room(floor: Floor, depth: Int, bodies: [Slot], slot: Slot) -> Int {
  leaving = bodies.find_where(body => waits_for(floor, body, slot)) else bodies.size
  max(depth - (bodies.size - leaving), 0)
}

pub spec fn has_no_clear_lane(floor: Floor, slot: Slot) -> Bool {
  every bodies in floor.lanes { has_later(floor, bodies, slot) }
}

// Whether the later cars that arrive first leave less than one whole lane.
pub spec fn has_no_room(floor: Floor, depth: Int, slot: Slot) -> Bool {
  floor.lanes.sum(bodies => room(floor, depth, bodies, slot))
    < later_in_front(floor, floor.conveyor, slot) + depth
}

pub spec fn clear_lanes(floor: Floor, slot: Slot) -> Int {
  floor.lanes.count(bodies => not has_later(floor, bodies, slot))
}

// The room that's left beyond one whole lane, once the later cars that arrive first have theirs.
pub spec fn spare_places(floor: Floor, depth: Int, slot: Slot) -> Int {
  floor.lanes.sum(bodies => room(floor, depth, bodies, slot))
    - later_in_front(floor, floor.conveyor, slot)
    - depth
}

pub spec fn is_cut_off(floor: Floor, depth: Int, slot: Slot) -> Bool {
  has_gap(floor, slot)
    and (floor.cars[slot].place is :lane(_)
      or has_no_clear_lane(floor, slot)
      or has_no_room(floor, depth, slot))
}

// Times are in microseconds from here on. This is the longest Duration, some 36,000 years.
const longest_time = 1 << 60

spec fn since(time: Moment, now: Moment) -> Int {
  if time < now { (now - time).micros() } else { 0 }
}

// The least time that a body which isn't in a lane needs to reach the line.
pub spec fn arrives_in(floor: Floor, plant: Plant, now: Moment, slot: Slot) -> Int {
  if slot < floor.cars.size and floor.cars[slot].place is :conveyor(painted) {
    max(plant.travel.micros() - since(painted, now), 0)
  } else {
    plant.travel.micros()
  }
}

// The time until the takt that follows this many builds.
pub spec fn takt_in(floor: Floor, plant: Plant, now: Moment, builds: Int) -> Int {
  takt = plant.takt.micros()
  next = if floor.takt_start(now) is some(last) { takt - since(last, now) } else { 0 }
  stands_still = next < 0 and builds > 0
  min(takt * builds + if stands_still { 0 } else { next }, longest_time)
}

pub spec fn is_skipped(floor: Floor, body: Slot) -> Bool {
  body < floor.cars.size and floor.is_skipped(body)
}

pub spec fn open_before(floor: Floor, slot: Int) -> Int {
  range_list(floor.line_at, slot)
    .count(earlier => 0 <= earlier < floor.cars.size and floor.is_open(earlier))
}

// The skipped cars in a lane that have neither `slot` nor a later car in front of them.
pub spec fn skipped_in_reach(floor: Floor, bodies: [Slot], slot: Slot) -> Int {
  end = bodies.find_where(body => body == slot or waits_for(floor, body, slot)) else bodies.size
  bodies[..end].count(body => is_skipped(floor, body))
}

// Adds to `builds` each earlier car of `returning` that arrives by the takt that it would fill.
pub spec fn with_returning(
  floor: Floor,
  plant: Plant,
  now: Moment,
  slot: Slot,
  builds: Int,
  returning: [Slot],
) -> Int {
  body = returning.last() else return builds
  before = with_returning(floor, plant, now, slot, builds, returning[..returning.size - 1])
  is_in_time = arrives_in(floor, plant, now, body) <= takt_in(floor, plant, now, before)
  if body <= slot and is_in_time { before + 1 } else { before }
}

pub spec fn is_owed(floor: Floor, body: Slot) -> Bool {
  body < floor.cars.size and floor.is_owed(body)
}

// Whether the lanes can only offer later cars than `slot`, and only later ones are on their way.
pub spec fn stops_line(floor: Floor, slot: Slot) -> Bool {
  fronts = floor.lanes.filter_map(bodies => bodies.first_where(body => is_owed(floor, body)))
  fronts.size > 0
    and (every body in fronts { body > slot })
    and every body in floor.conveyor { body > slot or not is_owed(floor, body) }
}

spec fn overdue_by(floor: Floor, plant: Plant, now: Moment) -> Int {
  max(-takt_in(floor, plant, now, 0), 0)
}

pub spec fn due_in(floor: Floor, plant: Plant, now: Moment, slot: Slot) -> Int {
  ready =
    open_before(floor, slot) + floor.lanes.sum(bodies => skipped_in_reach(floor, bodies, slot))
  returning = floor.conveyor.filter(body => is_skipped(floor, body))
  builds = with_returning(floor, plant, now, slot, ready, returning)
  waited = if builds > 0 and stops_line(floor, slot) { overdue_by(floor, plant, now) } else { 0 }
  takt_in(floor, plant, now, builds) - waited
}

pub spec fn is_too_late(floor: Floor, plant: Plant, now: Moment, slot: Slot) -> Bool {
  floor.line_at > 0 and arrives_in(floor, plant, now, slot) > due_in(floor, plant, now, slot)
}

pub spec fn is_lost(floor: Floor, plant: Plant, now: Moment, slot: Slot) -> Bool {
  is_cut_off(floor, plant.depth, slot)
    or (has_gap(floor, slot) and is_too_late(floor, plant, now, slot))
}
