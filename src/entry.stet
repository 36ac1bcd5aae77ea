// Recommends the lane that the next arriving body should enter.
import ./advice { Advice }
import ./floor { Floor, Lane }
import ./gaps { Gap }
import ./plan { Slot }
import ./plant { Plant }

// `losses` are the slots that the lane would lose, in planned order.
pub type EntryAdvice =
  | nothing_arriving
  | keep_out(Slot)  // This body is canceled.
  | lanes_full(Slot)
  | enter(Lane, Slot, losses: List<Slot>)  // There are only losses while the line is held.
  | wait(Lane, Slot, losses: List<Slot>)   // A release may free a better place than this lane.

// A lane with room, and the car in it that's latest in the plan.
data Candidate { lane: Lane, body_count: Size, latest: Slot? }

pub fn recommend(floor: Floor, plant: Plant, open_gaps: [Gap], release: Advice) -> EntryAdvice {
  body = floor.conveyor.first() else return :nothing_arriving
  if floor.cars[body].is_canceled { return :keep_out(body) }

  by_fit = candidates(floor, plant).sorted_by(candidate => candidate.rank(body))
  best = by_fit.first() else return :lanes_full(body)
  if first_to_spare(by_fit, body, open_gaps) is some(harmless) {
    return :enter(harmless.lane, body, [])
  }

  :hold(held) = release else return :wait(best.lane, body, best.losses(body, open_gaps))
  chosen = first_to_spare(by_fit, body, open_gaps.filter(gap => gap.slot == held))
    else panic("a gap that isn't lost has room for the bodies that arrive first")
  :enter(chosen.lane, body, chosen.losses(body, open_gaps))
}

fn first_to_spare(by_fit: [Candidate], body: Slot, spared: [Gap]) -> Candidate? {
  by_fit.first_where(candidate => not spared.any(gap => candidate.loses(body, gap)))
}

fn candidates(floor: Floor, plant: Plant) -> List<Candidate> {
  var found = List<Candidate>()
  for lane, bodies in floor.lanes {
    if bodies.size >= plant.depth { continue }
    latest = bodies.filter(body => floor.is_owed(body)).max()
    found.push(Candidate { lane, body_count: bodies.size, latest })
  }

  found
}

// The lowest rank fits best.
fn Candidate.rank(self, body: Slot) -> (Int, Int, Size, Lane) {
  match @latest {
    some(car) if car < body => (0, body - car, @body_count, @lane)
    none => (1, 0, @body_count, @lane)
    some(_) => (2, 0, @body_count, @lane)
  }
}

fn Candidate.losses(self, body: Slot, open_gaps: [Gap]) -> List<Slot> {
  open_gaps.filter(gap => @loses(body, gap)).map(gap => gap.slot)
}

// Finding the gaps again for each lane would be too slow, so this goes by the gap's margin. A slot
// with no gap can't be lost, since `body` is already ahead of all that's still to enter.
fn Candidate.loses(self, body: Slot, gap: Gap) -> Bool {
  if gap.loss is not none { return false }
  margin = gap.margin else return false
  is_clear = not (@latest is some(car) and car > gap.slot)
  if gap.slot < body {
    // The margin already allows a place for a later car, but not in the last clear lane.
    is_clear and margin.clear_lanes == 1
  } else if gap.slot == body {
    not is_clear
  } else {
    // An earlier car only uses up a place if it can't leave.
    not is_clear and margin.spare_places == 0
  }
}
