// The lemmas that entry.stet uses.
part of entry

proof fn rank_follows_fit(
  floor: Floor,
  plant: Plant,
  body: Slot,
  first: Candidate,
  second: Candidate,
) {
  require rules.is_next(floor, body)
    and first.describes(floor, plant)
    and second.describes(floor, plant)
  require first.rank(body) <= second.rank(body)
  claim first.lane == second.lane or rules.fits_better(floor, body, first.lane, second.lane)
}

proof fn margin_tells_loss(
  floor: Floor,
  plant: Plant,
  now: Moment,
  body: Slot,
  candidate: Candidate,
  gap: Gap,
) {
  require candidate.describes(floor, plant) and gaps.is_right(floor, plant, now, gap)
  claim candidate.loses(body, gap)
    == rules.would_lose(floor, plant, now, body, candidate.lane, gap.slot)
}

proof fn margins_tell_losses(
  floor: Floor,
  plant: Plant,
  now: Moment,
  body: Slot,
  lanes: [Candidate],
  open_gaps: [Gap],
) {
  require are_all_candidates(floor, plant, lanes) and are_all_gaps(floor, plant, now, open_gaps)
  claim every candidate in lanes {
    every gap in open_gaps {
      candidate.loses(body, gap)
        == rules.would_lose(floor, plant, now, body, candidate.lane, gap.slot)
    }
  } by {
    margin_tells_loss(floor, plant, now, body, candidate, gap)
  }

  claim every candidate in lanes {
    (any gap in open_gaps { candidate.loses(body, gap) })
      == rules.loses_a_slot(floor, plant, now, body, candidate.lane)
  }
}

// If every lane would lose a slot, one still spares the slot that's held for, and the rules name
// the same one as `lane_to_spare`.
proof fn sparing_held_is_right(
  floor: Floor,
  plant: Plant,
  now: Moment,
  open_gaps: [Gap],
  kept_lanes: KeptLanes,
  body: Slot,
  by_fit: [Candidate],
  held: Slot,
  sparing: Candidate?,
) {
  require are_all_gaps(floor, plant, now, open_gaps) and rules.is_held_for(floor, plant, now, held)
  require rules.is_next(floor, body) and not floor.cars[body].is_canceled
  require are_all_candidates(floor, plant, by_fit) and are_by_fit(floor, body, by_fit)
  require every each in by_fit { rules.loses_a_slot(floor, plant, now, body, each.lane) }

  spec held_gaps = open_gaps.filter(gap => gap.slot == held)

  require sparing == lane_to_spare(held_gaps, body, by_fit, kept_lanes.get(body))

  claim sparing is some(chosen)
    and rules.is_right(
      floor,
      plant,
      now,
      :hold(held),
      kept_lanes,
      :enter(chosen.lane, body, chosen.losses(body, open_gaps)),
    )

  margins_tell_losses(floor, plant, now, body, by_fit, open_gaps)
  rules.a_hold_leaves_a_lane(floor, plant, now, body, held)
  prove every each in by_fit {
    each.spares(body, held_gaps) != rules.would_lose(floor, plant, now, body, each.lane, held)
  }

  if sparing is some(chosen) {
    prove rules.can_stay(floor, plant, now, :hold(held), kept_lanes)
      == (chosen.lane == kept_lanes.get(body))
    prove rules.are_losses(floor, plant, now, body, chosen.lane, chosen.losses(body, open_gaps))
  }
}
