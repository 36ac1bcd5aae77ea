// Recommends the next lane to release.
import ./floor { Floor, Lane }
import ./plan { Slot }

pub type Advice =
  | release(Lane, Slot)   // Send this car to the line.
  | take_out(Lane, Slot)  // This car is canceled, and in the way.
  | hold(Slot)            // Any release would skip this slot, which can still be repaired.
  | lanes_empty

pub spec fn is_front(floor: Floor, lane: Int, slot: Int) -> Bool {
  0 <= lane < floor.lanes.size and floor.lanes[lane].size > 0 and floor.lanes[lane][0] == slot
}

// `lost` holds the slots that the lanes can't repair.
pub fn recommend(floor: Floor, lost: Set<Slot>) -> Advice {
  // Only a front car is ever named, and a canceled one isn't sent to the line.
  claim if result is :release(lane, slot) {
    is_front(floor, lane, slot) and not floor.cars[slot].is_canceled
  }

  claim if result is :take_out(lane, slot) {
    is_front(floor, lane, slot) and floor.cars[slot].is_canceled
  }

  // A canceled car at the front is dealt with before any other.
  claim if result is not :take_out(_, _) {
    every bodies in floor.lanes { bodies.is_empty() or not floor.cars[bodies[0]].is_canceled }
  }

  // A release skips no slot that could be saved, and passes no other front car.
  claim if result is :release(_, slot) {
    every earlier in 0..slot { not floor.is_open(earlier) or lost.has(earlier) }
      and every bodies in floor.lanes { bodies.is_empty() or slot <= bodies[0] }
  }

  // The line isn't held without a reason.
  claim if result is :hold(slot) {
    floor.is_open(slot)
      and not lost.has(slot)
      and every bodies in floor.lanes { bodies.is_empty() or slot < bodies[0] }
  }

  claim (result is :lanes_empty) == every bodies in floor.lanes { bodies.is_empty() }

  var earliest: (Lane, Slot)? = none
  for lane, bodies in floor.lanes {
    front = bodies.first() else continue
    if floor.cars[front].is_canceled { return :take_out(lane, front) }
    if earliest is some((_, best)) and best < front { continue }
    earliest = (lane, front)
  }

  (lane, front) = earliest else return :lanes_empty
  for slot in floor.line_at..front {
    if floor.is_open(slot) and not lost.has(slot) { return :hold(slot) }
  }

  :release(lane, front)
}
