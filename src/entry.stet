// Recommends the lane that the next arriving body should enter.
part entry_lemmas

import ./advice { Advice }
import ./entry_rules as rules
import ./gap_rules
import ./floor { Floor, Lane }
import ./gaps { Gap }
import ./plan { Slot }
import ./plant { Plant }

// `losses` are the slots that the lane would lose, in planned order.
pub type EntryAdvice =
  | nothing_arriving
  | keep_out(Slot)  // This body is canceled.
  | lanes_full(Slot)
  | enter(Lane, Slot, losses: List<Slot>)  // There are only losses while the line is held.
  | wait(Lane, Slot, losses: List<Slot>)   // A release may free a better place than this lane.

// The lane that ENTER last named for each body that's still on its way.
pub type KeptLanes = Map<Slot, Lane>

spec fn are_all_gaps(floor: Floor, plant: Plant, now: Moment, open_gaps: [Gap]) -> Bool {
  gaps.are_in_order(open_gaps)
    and (every gap in open_gaps { gaps.is_right(floor, plant, now, gap) })
    and every slot in 0..floor.cars.size {
      if gap_rules.has_gap(floor, slot) {
        any gap in open_gaps { gap.slot == slot }
      }
    }
}

// A lane with room, and the car in it that's latest in the plan.
data Candidate { lane: Lane, body_count: Size, latest: Slot? }

spec fn Candidate.describes(self, floor: Floor, plant: Plant) -> Bool {
  rules.has_room(floor, plant, @lane)
    and @body_count == floor.lanes[@lane].size
    and @latest == floor.lanes[@lane].filter(body => gap_rules.is_owed(floor, body)).max()
}

pub fn recommend(
  floor: Floor,
  plant: Plant,
  now: ProofOnly<Moment>,
  open_gaps: [Gap],
  release: Advice,
  kept_lanes: KeptLanes,
) -> EntryAdvice {
  proved require are_all_gaps(floor, plant, now, open_gaps)
  proved require if release is :hold(held) { rules.is_held_for(floor, plant, now, held) }
  claim rules.is_right(floor, plant, now, release, kept_lanes, result)

  stay(floor, plant, now, open_gaps, release, kept_lanes)
    else choose_afresh(floor, plant, now, open_gaps, release)
}

// A kept lane stays for as long as ENTER may name it, however well the others fit.
fn stay(
  floor: Floor,
  plant: Plant,
  now: ProofOnly<Moment>,
  open_gaps: [Gap],
  release: Advice,
  kept_lanes: KeptLanes,
) -> EntryAdvice? {
  proved require are_all_gaps(floor, plant, now, open_gaps)
  claim (result is not none) == rules.can_stay(floor, plant, now, release, kept_lanes)
  claim if result is some(entry) {
    rules.is_right(floor, plant, now, release, kept_lanes, entry)
  }

  body = try floor.conveyor.first()
  lane = try kept_lanes.get(body)
  if floor.cars[body].is_canceled { return none }

  with_room = candidates(floor, plant)
  kept = try with_room.first_where(candidate => candidate.lane == lane)
  prove every candidate in with_room {
    every gap in open_gaps {
      candidate.loses(body, gap)
        == rules.would_lose(floor, plant, now, body, candidate.lane, gap.slot)
    }
  } by {
    margin_tells_loss(floor, plant, now, body, candidate, gap)
  }

  losses = kept.losses(body, open_gaps)
  prove rules.are_losses(floor, plant, now, body, lane, losses)
  prove losses.is_empty() != rules.loses_a_slot(floor, plant, now, body, lane)
  if losses.is_empty() { return :enter(lane, body, []) }

  :hold(held) = release else return none
  if losses.has(held) { return none }
  if first_to_spare(with_room, body, open_gaps) is some(harmless) {
    prove rules.has_room(floor, plant, harmless.lane)
    prove not rules.loses_a_slot(floor, plant, now, body, harmless.lane)
    return none
  }

  :enter(lane, body, losses)
}

fn choose_afresh(
  floor: Floor,
  plant: Plant,
  now: ProofOnly<Moment>,
  open_gaps: [Gap],
  release: Advice,
) -> EntryAdvice {
  proved require are_all_gaps(floor, plant, now, open_gaps)
  proved require if release is :hold(held) { rules.is_held_for(floor, plant, now, held) }
  claim rules.is_right_afresh(floor, plant, now, release, result)

  body = floor.conveyor.first() else return :nothing_arriving
  if floor.cars[body].is_canceled { return :keep_out(body) }

  by_fit = candidates(floor, plant).sorted_by(candidate => candidate.rank(body))
  prove every candidate in by_fit { candidate.describes(floor, plant) }
  prove every lane in 0..floor.lanes.size {
    if rules.has_room(floor, plant, lane) {
      any candidate in by_fit { candidate.lane == lane }
    }
  }

  prove every j in 0..by_fit.size {
    every i in 0..j {
      by_fit[i].lane == by_fit[j].lane
        or rules.fits_better(floor, body, by_fit[i].lane, by_fit[j].lane)
    }
  } by {
    rank_follows_fit(floor, plant, body, by_fit[i], by_fit[j])
  }

  prove every candidate in by_fit {
    every gap in open_gaps {
      candidate.loses(body, gap)
        == rules.would_lose(floor, plant, now, body, candidate.lane, gap.slot)
    }
  } by {
    margin_tells_loss(floor, plant, now, body, candidate, gap)
  }

  best = by_fit.first() else return :lanes_full(body)
  if first_to_spare(by_fit, body, open_gaps) is some(harmless) {
    return :enter(harmless.lane, body, [])
  }

  prove every candidate in by_fit { rules.loses_a_slot(floor, plant, now, body, candidate.lane) }
  :hold(held) = release else return :wait(best.lane, body, best.losses(body, open_gaps))

  held_gaps = open_gaps.filter(gap => gap.slot == held)
  prove every candidate in by_fit {
    held_gaps.any(gap => candidate.loses(body, gap))
      == rules.would_lose(floor, plant, now, body, candidate.lane, held)
  }

  sparing = first_to_spare(by_fit, body, held_gaps)

  // So the panic below can't happen.
  prove sparing is not none by { rules.a_hold_leaves_a_lane(floor, plant, now, body, held) }
  chosen = sparing else panic("a hold leaves a lane")
  :enter(chosen.lane, body, chosen.losses(body, open_gaps))
}

fn first_to_spare(lanes: [Candidate], body: Slot, spared: [Gap]) -> Candidate? {
  lanes.first_where(candidate => not spared.any(gap => candidate.loses(body, gap)))
}

fn candidates(floor: Floor, plant: Plant) -> List<Candidate> {
  claim every candidate in result { candidate.describes(floor, plant) }
  claim every lane in 0..floor.lanes.size {
    if rules.has_room(floor, plant, lane) {
      any candidate in result { candidate.lane == lane }
    }
  }

  var found = List<Candidate>()
  for lane, bodies in floor.lanes {
    if bodies.size >= plant.depth { continue }
    latest = bodies.filter(body => floor.is_owed(body)).max()
    found.push(Candidate { lane, body_count: bodies.size, latest })
  }

  found
}

// The lowest rank fits best.
fn Candidate.rank(self, body: Slot) -> (Int, Int, Size, Lane) {
  match @latest {
    some(car) if car < body => (0, body - car, @body_count, @lane)
    none => (1, 0, @body_count, @lane)
    some(_) => (2, 0, @body_count, @lane)
  }
}

fn Candidate.losses(self, body: Slot, open_gaps: [Gap]) -> List<Slot> {
  proved require gaps.are_in_order(open_gaps)
  claim gaps.is_rising(result)
  claim every slot: Slot {
    result.has(slot) == any gap in open_gaps { gap.slot == slot and @loses(body, gap) }
  }

  open_gaps.filter(gap => @loses(body, gap)).map(gap => gap.slot)
}

// Finding the gaps again for each lane would be too slow, so this goes by the gap's margin. A slot
// with no gap can't be lost, since `body` is already ahead of all that's still to enter.
fn Candidate.loses(self, body: Slot, gap: Gap) -> Bool {
  if gap.loss is not none { return false }
  margin = gap.margin else return false
  is_clear = not (@latest is some(car) and car > gap.slot)
  if gap.slot < body {
    // The margin already allows a place for a later car, but not in the last clear lane.
    is_clear and margin.clear_lanes == 1
  } else if gap.slot == body {
    not is_clear
  } else {
    // An earlier car only uses up a place if it can't leave.
    not is_clear and margin.spare_places == 0
  }
}
