// Proves that the rules for the lanes give up on no gap too soon. None of this runs.
import ./floor { Floor, Lane }
import ./gap_rules { has_later, in_front, is_cut_off, later_in_front, room, waits_for }
import ./plan { Slot }

// The bodies that are waiting, front first.
pub spec data Yard { lanes: List<List<Slot>>, conveyor: List<Slot> }

pub type Move = fill(Lane) | release(Lane)

// A move does nothing if it's impossible, or if it would build a later car ahead of `slot`.
spec fn after_move(floor: Floor, depth: Int, slot: Slot, yard: Yard, move: Move) -> Yard {
  match move {
    :fill(lane) => {
      if lane >= yard.lanes.size or yard.lanes[lane].size >= depth or yard.conveyor.size == 0 {
        return yard
      }

      Yard {
        lanes: yard.lanes.with_item_at(lane, yard.lanes[lane] + [yard.conveyor[0]]),
        conveyor: yard.conveyor[1..],
      }
    }
    :release(lane) => {
      if lane >= yard.lanes.size or yard.lanes[lane].size == 0 { return yard }
      if waits_for(floor, yard.lanes[lane][0], slot) { return yard }
      Yard { ..yard, lanes: yard.lanes.with_item_at(lane, yard.lanes[lane][1..]) }
    }
  }
}

pub spec fn after_moves(floor: Floor, depth: Int, slot: Slot, yard: Yard, moves: [Move]) -> Yard {
  last = moves.last() else return yard
  before = after_moves(floor, depth, slot, yard, moves[..moves.size - 1])
  after_move(floor, depth, slot, before, last)
}

// Whichever bodies are painted next, and however the lanes are filled and released, a body that's
// cut off never gets to the front of one before a later car is built.
pub proof fn cut_off_is_beyond_repair(
  floor: Floor,
  depth: Int,
  slot: Slot,
  painted_next: [Slot],
  moves: [Move],
) {
  require is_cut_off(floor, depth, slot)
  require if floor.cars[slot].place is :lane(_) { not painted_next.has(slot) }

  spec first = Yard { lanes: floor.lanes, conveyor: floor.conveyor + painted_next }
  claim every bodies in after_moves(floor, depth, slot, first, moves).lanes {
    bodies.size == 0 or bodies[0] != slot
  }

  moves_keep_it_trapped(floor, depth, slot, first, moves)
}

// That would mean nothing if no move ever did anything.
pub proof fn moves_can_repair_a_gap(floor: Floor) {
  spec first = Yard { lanes: [[0]], conveyor: [1] }
  claim after_moves(floor, 1, 1, first, [:release(0), :fill(0)]).lanes == [[1]]
}

spec fn is_blocked(floor: Floor, bodies: [Slot], slot: Slot) -> Bool {
  if bodies.has(slot) { has_later(floor, in_front(bodies, slot), slot) }
}

spec fn total_room(floor: Floor, depth: Int, slot: Slot, yard: Yard) -> Int {
  yard.lanes.sum(bodies => room(floor, depth, bodies, slot))
}

// The body is behind a later car, or will be in whichever lane it enters.
spec fn is_trapped(floor: Floor, depth: Int, slot: Slot, yard: Yard) -> Bool {
  (every bodies in yard.lanes { is_blocked(floor, bodies, slot) })
    and (not yard.conveyor.has(slot)
      or (every bodies in yard.lanes { has_later(floor, bodies, slot) })
      or total_room(floor, depth, slot, yard) < later_in_front(floor, yard.conveyor, slot) + depth)
}

proof fn moves_keep_it_trapped(floor: Floor, depth: Int, slot: Slot, yard: Yard, moves: [Move]) {
  require is_trapped(floor, depth, slot, yard)
  claim is_trapped(floor, depth, slot, after_moves(floor, depth, slot, yard, moves))

  if moves.last() is some(last) {
    earlier = moves[..moves.size - 1]
    moves_keep_it_trapped(floor, depth, slot, yard, earlier)
    before = after_moves(floor, depth, slot, yard, earlier)
    match last {
      :fill(lane) => filling_keeps_it_trapped(floor, depth, slot, before, lane)
      :release(lane) => releasing_keeps_it_trapped(floor, depth, slot, before, lane)
    }
  }
}

proof fn filling_keeps_it_trapped(floor: Floor, depth: Int, slot: Slot, yard: Yard, lane: Lane) {
  require is_trapped(floor, depth, slot, yard)

  spec after = after_move(floor, depth, slot, yard, :fill(lane))
  claim is_trapped(floor, depth, slot, after)

  if lane < yard.lanes.size and yard.lanes[lane].size < depth and yard.conveyor.size > 0 {
    bodies = yard.lanes[lane]
    body = yard.conveyor[0]

    // Each later car that leaves the conveyor uses up one place, and no other body makes room.
    prove room(floor, depth, bodies + [body], slot)
      <= room(floor, depth, bodies, slot) - Int(waits_for(floor, body, slot))

    if body != slot {
      prove in_front(yard.conveyor, slot) == [body] + in_front(after.conveyor, slot)
    }
  }
}

// A body that can leave was in front of every later car, so its place was already counted as room.
proof fn releasing_keeps_it_trapped(floor: Floor, depth: Int, slot: Slot, yard: Yard, lane: Lane) {
  require is_trapped(floor, depth, slot, yard)

  spec after = after_move(floor, depth, slot, yard, :release(lane))
  claim is_trapped(floor, depth, slot, after)

  if lane < yard.lanes.size
      and yard.lanes[lane].size > 0
      and not waits_for(floor, yard.lanes[lane][0], slot) {
    bodies = yard.lanes[lane]
    prove room(floor, depth, bodies[1..], slot) == room(floor, depth, bodies, slot)
  }
}
