// How well a lane fits an arriving body, and which slots it would lose. None of this runs:
// `entry.recommend` is proved to go by it, so it mustn't call that module's code.
import ./advice { Advice }
import ./entry { EntryAdvice, KeptLanes }
import ./floor { Floor, Lane }
import ./gap_rules {
  clear_lanes, has_gap, has_later, in_front, is_cut_off, is_lost, is_owed, later_in_front, room,
  spare_places, waits_for,
}
import ./gaps
import ./plan { Slot }
import ./plant { Plant }

pub spec fn is_next(floor: Floor, body: Slot) -> Bool {
  floor.conveyor.size > 0 and floor.conveyor[0] == body and body < floor.cars.size
}

pub spec fn has_room(floor: Floor, plant: Plant, lane: Lane) -> Bool {
  lane < floor.lanes.size and floor.lanes[lane].size < plant.depth
}

pub spec fn can_enter(floor: Floor, plant: Plant, body: Slot, lane: Lane) -> Bool {
  is_next(floor, body) and not floor.cars[body].is_canceled and has_room(floor, plant, lane)
}

// Higher is better. It's the slot of the lane's latest car, or less than any slot if there's no
// car, and less again if there's a later one.
pub spec fn fit(floor: Floor, bodies: [Slot], body: Slot) -> Int {
  if has_later(floor, bodies, body) { return -2 }
  latest = bodies.filter(car => is_owed(floor, car)).max() else return -1
  latest
}

pub spec fn fits_better(floor: Floor, body: Slot, lane: Lane, other: Lane) -> Bool {
  if lane >= floor.lanes.size or other >= floor.lanes.size { return false }
  (ours, theirs) = (floor.lanes[lane], floor.lanes[other])
  if fit(floor, ours, body) != fit(floor, theirs, body) {
    fit(floor, ours, body) > fit(floor, theirs, body)
  } else if ours.size != theirs.size {
    ours.size < theirs.size
  } else {
    lane < other
  }
}

// `scanning_loses_just_those` shows that this is what a scan into the lane would do.
pub spec fn would_lose(
  floor: Floor,
  plant: Plant,
  now: Moment,
  body: Slot,
  lane: Lane,
  slot: Slot,
) -> Bool {
  lane < floor.lanes.size
    and has_gap(floor, slot)
    and not is_lost(floor, plant, now, slot)
    and if has_later(floor, floor.lanes[lane], slot) {
      slot == body or (slot > body and spare_places(floor, plant.depth, slot) == 0)
    } else {
      slot < body and clear_lanes(floor, slot) == 1
    }
}

pub spec fn loses_a_slot(floor: Floor, plant: Plant, now: Moment, body: Slot, lane: Lane) -> Bool {
  any slot in 0..floor.cars.size { would_lose(floor, plant, now, body, lane, slot) }
}

pub spec fn are_losses(
  floor: Floor,
  plant: Plant,
  now: Moment,
  body: Slot,
  lane: Lane,
  losses: [Slot],
) -> Bool {
  gaps.is_rising(losses) and every slot: Slot {
    losses.has(slot) == would_lose(floor, plant, now, body, lane, slot)
  }
}

// Whether the arriving body has a kept lane that ENTER may still name. Its fit plays no part.
pub spec fn can_stay(
  floor: Floor,
  plant: Plant,
  now: Moment,
  release: Advice,
  kept_lanes: KeptLanes,
) -> Bool {
  body = floor.conveyor.first() else return false
  lane = kept_lanes.get(body) else return false
  can_enter(floor, plant, body, lane)
    and if loses_a_slot(floor, plant, now, body, lane) {
      release is :hold(held)
        and not would_lose(floor, plant, now, body, lane, held)
        and every other in 0..floor.lanes.size {
          if has_room(floor, plant, other) { loses_a_slot(floor, plant, now, body, other) }
        }
    }
}

pub spec fn is_right(
  floor: Floor,
  plant: Plant,
  now: Moment,
  release: Advice,
  kept_lanes: KeptLanes,
  entry: EntryAdvice,
) -> Bool {
  if can_stay(floor, plant, now, release, kept_lanes) {
    entry is :enter(lane, body, losses)
      and is_next(floor, body)
      and kept_lanes.get(body) == lane
      and are_losses(floor, plant, now, body, lane, losses)
  } else {
    is_right_afresh(floor, plant, now, release, entry)
  }
}

// A lane is only passed over for one that fits worse if it would lose a slot. If they all would,
// that has to be the slot that the line is held for.
pub spec fn is_right_afresh(
  floor: Floor,
  plant: Plant,
  now: Moment,
  release: Advice,
  entry: EntryAdvice,
) -> Bool {
  match entry {
    :nothing_arriving => floor.conveyor.size == 0
    :keep_out(body) => is_next(floor, body) and floor.cars[body].is_canceled
    :lanes_full(body) => is_next(floor, body)
      and not floor.cars[body].is_canceled
      and every lane in 0..floor.lanes.size { not has_room(floor, plant, lane) }
    :enter(lane, body, losses) | :wait(lane, body, losses) => can_enter(floor, plant, body, lane)
      and are_losses(floor, plant, now, body, lane, losses)
      and (entry is :wait(_, _, _)) == (losses.size > 0 and release is not :hold(_))
      and (if release is :hold(held) { not losses.has(held) })
      and every other in 0..floor.lanes.size {
        if other != lane and has_room(floor, plant, other) {
          if losses.size == 0 {
            fits_better(floor, body, lane, other) or loses_a_slot(floor, plant, now, body, other)
          } else {
            loses_a_slot(floor, plant, now, body, other)
              and (fits_better(floor, body, lane, other)
                or (release is :hold(held) and would_lose(floor, plant, now, body, other, held)))
          }
        }
      }
  }
}

// A lane would lose a slot just when that isn't lost now, and the lanes cut it off after the scan.
pub fn scanning_loses_just_those(
  floor: Floor,
  plant: Plant,
  now: Moment,
  body: Slot,
  lane: Lane,
  slot: Slot,
  scanned: Moment,
) -> ProofOnly<Bool> {
  proved require can_enter(floor, plant, body, lane)
  claim if succeeds { result }
  claim if floor.cars[body].scanned is some(painted) and painted <= scanned { succeeds }

  var after = copy floor
  after.scan(body, :lane(lane), scanned)
  proof entering_loses_just_those(floor, after, plant, now, body, lane, slot)
  proof_only(
    would_lose(floor, plant, now, body, lane, slot)
      == (not is_lost(floor, plant, now, slot) and is_cut_off(after, plant.depth, slot)),
  )
}

// The line is held for a gap that isn't lost, and nothing can leave the lanes until it's filled.
pub spec fn is_held_for(floor: Floor, plant: Plant, now: Moment, slot: Slot) -> Bool {
  has_gap(floor, slot)
    and not is_lost(floor, plant, now, slot)
    and every bodies in floor.lanes { bodies.size == 0 or waits_for(floor, bodies[0], slot) }
}

// So a body never has to wait while the line is held.
pub proof fn a_hold_leaves_a_lane(floor: Floor, plant: Plant, now: Moment, body: Slot, held: Slot) {
  require is_held_for(floor, plant, now, held)
  require is_next(floor, body) and not floor.cars[body].is_canceled
  claim any lane in 0..floor.lanes.size {
    has_room(floor, plant, lane) and not would_lose(floor, plant, now, body, lane, held)
  }

  prove every bodies in floor.lanes { has_later(floor, bodies, held) == (bodies.size > 0) }

  if every bodies in floor.lanes { bodies.size == 0 or bodies.size >= plant.depth } {
    only_clear_lanes_have_room(floor, plant.depth, floor.lanes, held)
  }
}

proof fn only_clear_lanes_have_room(floor: Floor, depth: Size, lanes: [List<Slot>], slot: Slot) {
  require every bodies in lanes {
    bodies.size == 0 or (bodies.size >= depth and waits_for(floor, bodies[0], slot))
  }

  claim lanes.sum(bodies => room(floor, depth, bodies, slot))
    == depth * lanes.count(bodies => not has_later(floor, bodies, slot))

  if lanes.size > 0 {
    only_clear_lanes_have_room(floor, depth, lanes[..lanes.size - 1], slot)
  }
}

pub proof fn empty_lanes_lose_nothing(
  floor: Floor,
  plant: Plant,
  now: Moment,
  body: Slot,
  lane: Lane,
  slot: Slot,
) {
  require can_enter(floor, plant, body, lane), every bodies in floor.lanes { bodies.size == 0 }
  claim not would_lose(floor, plant, now, body, lane, slot)
}

spec fn has_entered(floor: Floor, after: Floor, body: Slot, lane: Lane) -> Bool {
  is_next(floor, body)
    and lane < floor.lanes.size
    and after.lanes == floor.lanes.with_item_at(lane, floor.lanes[lane] + [body])
    and after.conveyor == floor.conveyor[1..]
    and after.line_at == floor.line_at
    and after.cars.size == floor.cars.size
    and every slot, car in floor.cars {
      after.cars[slot].is_canceled == car.is_canceled
        and after.cars[slot].is_acknowledged == car.is_acknowledged
        and after.cars[slot].place == if slot == body { :lane(lane) } else { car.place }
    }
}

proof fn entering_loses_just_those(
  floor: Floor,
  after: Floor,
  plant: Plant,
  now: Moment,
  body: Slot,
  lane: Lane,
  slot: Slot,
) {
  require can_enter(floor, plant, body, lane) and has_entered(floor, after, body, lane)
  claim would_lose(floor, plant, now, body, lane, slot)
    == (not is_lost(floor, plant, now, slot) and is_cut_off(after, plant.depth, slot))

  prove every car: Slot { waits_for(after, car, slot) == waits_for(floor, car, slot) }

  if slot < floor.cars.size and floor.is_open(slot) {
    if slot == body {
      prove not floor.lanes[lane].has(body)
      prove in_front(after.lanes[lane], body) == floor.lanes[lane]
      prove has_gap(after, slot) == has_later(floor, floor.lanes[lane], slot)
    } else if floor.cars[slot].place is :lane(own) {
      prove in_front(after.lanes[own], slot) == in_front(floor.lanes[own], slot)
      prove has_gap(after, slot) == has_gap(floor, slot)
    } else {
      entering_shortens_conveyor(floor, after, plant, body, lane, slot)
      entering_uses_clear_lane(floor, after, plant, body, lane, slot)
      entering_uses_spare_place(floor, after, plant, body, lane, slot)
      prove has_gap(after, slot) == has_gap(floor, slot)
      prove gap_rules.has_no_clear_lane(after, slot) == (clear_lanes(after, slot) == 0)
      prove gap_rules.has_no_clear_lane(floor, slot) == (clear_lanes(floor, slot) == 0)
    }
  }
}

proof fn entering_shortens_conveyor(
  floor: Floor,
  after: Floor,
  plant: Plant,
  body: Slot,
  lane: Lane,
  slot: Slot,
) {
  require can_enter(floor, plant, body, lane) and has_entered(floor, after, body, lane)
  require slot != body
  claim later_in_front(after, after.conveyor, slot)
    == later_in_front(floor, floor.conveyor, slot) - Int(slot < body)

  prove in_front(floor.conveyor, slot) == [body] + in_front(after.conveyor, slot)
  prove later_in_front(after, after.conveyor, slot) == later_in_front(floor, after.conveyor, slot)
}

proof fn entering_uses_clear_lane(
  floor: Floor,
  after: Floor,
  plant: Plant,
  body: Slot,
  lane: Lane,
  slot: Slot,
) {
  require can_enter(floor, plant, body, lane) and has_entered(floor, after, body, lane)
  claim clear_lanes(after, slot)
    == clear_lanes(floor, slot) - Int(slot < body and not has_later(floor, floor.lanes[lane], slot))

  prove every car: Slot { waits_for(after, car, slot) == waits_for(floor, car, slot) }

  prove every bodies in after.lanes {
    has_later(after, bodies, slot) == has_later(floor, bodies, slot)
  }

  prove clear_lanes(after, slot) == after.lanes.count(bodies => not has_later(floor, bodies, slot))
  prove has_later(floor, after.lanes[lane], slot)
    == (slot < body or has_later(floor, floor.lanes[lane], slot))
}

proof fn entering_uses_spare_place(
  floor: Floor,
  after: Floor,
  plant: Plant,
  body: Slot,
  lane: Lane,
  slot: Slot,
) {
  require can_enter(floor, plant, body, lane) and has_entered(floor, after, body, lane)
  require slot != body
  claim spare_places(after, plant.depth, slot)
    == spare_places(floor, plant.depth, slot)
      - Int(slot > body and has_later(floor, floor.lanes[lane], slot))

  entering_shortens_conveyor(floor, after, plant, body, lane, slot)

  prove every bodies in after.lanes {
    room(after, plant.depth, bodies, slot) == room(floor, plant.depth, bodies, slot)
  }

  prove room(floor, plant.depth, after.lanes[lane], slot)
    == room(floor, plant.depth, floor.lanes[lane], slot)
      - Int(slot < body or has_later(floor, floor.lanes[lane], slot))
}
