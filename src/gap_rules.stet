// What a gap is and when it's lost, one slot at a time. None of this runs: `gaps.find` is proved to
// give the same answers, so it mustn't call that module's code.
import ./floor { Floor }
import ./plan { Slot }

// Whether `body` is still to be built, and planned after `slot`.
pub spec fn waits_for(floor: Floor, body: Slot, slot: Slot) -> Bool {
  slot < body < floor.cars.size and floor.is_owed(body)
}

pub spec fn has_later(floor: Floor, bodies: [Slot], slot: Slot) -> Bool {
  any body in bodies { waits_for(floor, body, slot) }
}

// A body that isn't in the queue yet will be behind all of it.
pub spec fn in_front(bodies: [Slot], slot: Slot) -> [Slot] {
  bodies[..bodies.find_where(body => body == slot) else bodies.size]
}

pub spec fn later_in_front(floor: Floor, bodies: [Slot], slot: Slot) -> Int {
  in_front(bodies, slot).count(body => waits_for(floor, body, slot))
}

pub spec fn is_overtaken(floor: Floor, slot: Slot) -> Bool {
  later_in_front(floor, floor.conveyor, slot) > 0
    or any bodies in floor.lanes { has_later(floor, bodies, slot) }
}

pub spec fn has_gap(floor: Floor, slot: Slot) -> Bool {
  slot < floor.cars.size and floor.is_open(slot) and match floor.cars[slot].place {
    :lane(lane) => has_later(floor, in_front(floor.lanes[lane], slot), slot)
    :repair | :out => true
    else => is_overtaken(floor, slot)
  }
}

// How many more later cars a lane can take while the line waits for `slot`. Its first later car
// can't leave, and nor can any body behind that.
pub spec fn room(floor: Floor, depth: Int, bodies: [Slot], slot: Slot) -> Int {
  leaving = bodies.find_where(body => waits_for(floor, body, slot)) else bodies.size
  max(depth - (bodies.size - leaving), 0)
}

pub spec fn has_no_clear_lane(floor: Floor, slot: Slot) -> Bool {
  every bodies in floor.lanes { has_later(floor, bodies, slot) }
}

// Whether the later cars that arrive first leave less than one whole lane.
pub spec fn has_no_room(floor: Floor, depth: Int, slot: Slot) -> Bool {
  floor.lanes.sum(bodies => room(floor, depth, bodies, slot))
    < later_in_front(floor, floor.conveyor, slot) + depth
}

pub spec fn is_cut_off(floor: Floor, depth: Int, slot: Slot) -> Bool {
  has_gap(floor, slot)
    and (floor.cars[slot].place is :lane(_)
      or has_no_clear_lane(floor, slot)
      or has_no_room(floor, depth, slot))
}
