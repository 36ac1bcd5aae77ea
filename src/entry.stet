// Recommends the lane that the next arriving body should enter.
part entry_lemmas

import ./advice { Advice }
import ./entry_rules as rules
import ./gap_rules
import ./floor { Floor, Lane }
import ./gaps { Gap }
import ./plan { Slot }
import ./plant { Plant }

// `losses` are the slots that the lane would lose, in planned order.
pub type EntryAdvice =
  | nothing_arriving
  | keep_out(Slot)  // This body is canceled.
  | lanes_full(Slot)
  | enter(Lane, Slot, losses: List<Slot>)  // There are only losses while the line is held.
  | wait(Lane, Slot, losses: List<Slot>)   // A release may free a better place than this lane.

// The lane that ENTER last named for each body that's still on its way.
pub type KeptLanes = Map<Slot, Lane>

spec fn are_all_gaps(floor: Floor, plant: Plant, now: Moment, open_gaps: [Gap]) -> Bool {
  gaps.are_in_order(open_gaps)
    and (every gap in open_gaps { gaps.is_right(floor, plant, now, gap) })
    and every slot in 0..floor.cars.size {
      if gap_rules.has_gap(floor, slot) {
        any gap in open_gaps { gap.slot == slot }
      }
    }
}

// A lane with room, and the car in it that's latest in the plan.
data Candidate { lane: Lane, body_count: Size, latest: Slot? }

spec fn Candidate.describes(self, floor: Floor, plant: Plant) -> Bool {
  rules.has_room(floor, plant, @lane)
    and @body_count == floor.lanes[@lane].size
    and @latest == floor.lanes[@lane].filter(body => gap_rules.is_owed(floor, body)).max()
}

spec fn are_all_candidates(floor: Floor, plant: Plant, found: [Candidate]) -> Bool {
  (every candidate in found { candidate.describes(floor, plant) })
    and every lane in 0..floor.lanes.size {
      if rules.has_room(floor, plant, lane) {
        any candidate in found { candidate.lane == lane }
      }
    }
}

spec fn are_by_fit(floor: Floor, body: Slot, found: [Candidate]) -> Bool {
  every j in 0..found.size {
    every i in 0..j {
      found[i].lane == found[j].lane or rules.fits_better(floor, body, found[i].lane, found[j].lane)
    }
  }
}

pub fn recommend(
  floor: Floor,
  plant: Plant,
  now: ProofOnly<Moment>,
  open_gaps: [Gap],
  release: Advice,
  kept_lanes: KeptLanes,
) -> EntryAdvice {
  proved require are_all_gaps(floor, plant, now, open_gaps)
  proved require if release is :hold(held) { rules.is_held_for(floor, plant, now, held) }
  claim rules.is_right(floor, plant, now, release, kept_lanes, result)

  body = floor.conveyor.first() else return :nothing_arriving
  if floor.cars[body].is_canceled { return :keep_out(body) }

  by_fit = candidates_by_fit(floor, plant, body)
  best = by_fit.first() else return :lanes_full(body)
  kept = kept_lanes.get(body)

  proof margins_tell_losses(floor, plant, now, body, by_fit, open_gaps)
  if lane_to_spare(open_gaps, body, by_fit, kept) is some(harmless) {
    return :enter(harmless.lane, body, [])
  }

  // Every lane would lose a slot. During a hold, no release is coming to free a better place.
  :hold(held) = release else return :wait(best.lane, body, best.losses(body, open_gaps))
  sparing = lane_to_spare(open_gaps.filter(gap => gap.slot == held), body, by_fit, kept)
  proof sparing_held_is_right(floor, plant, now, open_gaps, kept_lanes, body, by_fit, held, sparing)
  chosen = sparing else panic("a hold leaves a lane")
  :enter(chosen.lane, body, chosen.losses(body, open_gaps))
}

// A lane that loses none of `spared`. The kept lane comes first, however well the others fit.
fn lane_to_spare(spared: [Gap], body: Slot, by_fit: [Candidate], kept: Lane?) -> Candidate? {
  by_fit.first_where(candidate => candidate.lane == kept and candidate.spares(body, spared))
    else by_fit.first_where(candidate => candidate.spares(body, spared))
}

fn candidates_by_fit(floor: Floor, plant: Plant, body: Slot) -> List<Candidate> {
  proved require rules.is_next(floor, body)
  claim are_all_candidates(floor, plant, result) and are_by_fit(floor, body, result)

  by_fit = candidates(floor, plant).sorted_by(candidate => candidate.rank(body))
  prove every j in 0..by_fit.size {
    every i in 0..j {
      by_fit[i].lane == by_fit[j].lane
        or rules.fits_better(floor, body, by_fit[i].lane, by_fit[j].lane)
    }
  } by {
    rank_follows_fit(floor, plant, body, by_fit[i], by_fit[j])
  }

  by_fit
}

fn candidates(floor: Floor, plant: Plant) -> List<Candidate> {
  claim are_all_candidates(floor, plant, result)

  var found = List<Candidate>()
  for lane, bodies in floor.lanes {
    if bodies.size >= plant.depth { continue }
    latest = bodies.filter(body => floor.is_owed(body)).max()
    found.push(Candidate { lane, body_count: bodies.size, latest })
  }

  found
}

// The lowest rank fits best.
fn Candidate.rank(self, body: Slot) -> (Int, Int, Size, Lane) {
  match @latest {
    some(car) if car < body => (0, body - car, @body_count, @lane)
    none => (1, 0, @body_count, @lane)
    some(_) => (2, 0, @body_count, @lane)
  }
}

fn Candidate.spares(self, body: Slot, spared: [Gap]) -> Bool {
  not spared.any(gap => @loses(body, gap))
}

fn Candidate.losses(self, body: Slot, open_gaps: [Gap]) -> List<Slot> {
  proved require gaps.are_in_order(open_gaps)
  claim gaps.is_rising(result)
  claim every slot: Slot {
    result.has(slot) == any gap in open_gaps { gap.slot == slot and @loses(body, gap) }
  }

  open_gaps.filter(gap => @loses(body, gap)).map(gap => gap.slot)
}

// Finding the gaps again for each lane would be too slow, so this goes by the gap's margin. A slot
// with no gap can't be lost, since `body` is already ahead of all that's still to enter.
fn Candidate.loses(self, body: Slot, gap: Gap) -> Bool {
  if gap.loss is not none { return false }
  margin = gap.margin else return false
  is_clear = not (@latest is some(car) and car > gap.slot)
  if gap.slot < body {
    // The margin already allows a place for a later car, but not in the last clear lane.
    is_clear and margin.clear_lanes == 1
  } else if gap.slot == body {
    not is_clear
  } else {
    // An earlier car only uses up a place if it can't leave.
    not is_clear and margin.spare_places == 0
  }
}
