// The lemmas that entry.stet uses.
part of entry

proof fn rank_follows_fit(
  floor: Floor,
  plant: Plant,
  body: Slot,
  first: Candidate,
  second: Candidate,
) {
  require rules.is_next(floor, body)
    and first.describes(floor, plant)
    and second.describes(floor, plant)
  require first.rank(body) <= second.rank(body)
  claim first.lane == second.lane or rules.fits_better(floor, body, first.lane, second.lane)
}

proof fn margin_tells_loss(
  floor: Floor,
  plant: Plant,
  now: Moment,
  body: Slot,
  candidate: Candidate,
  gap: Gap,
) {
  require candidate.describes(floor, plant) and gaps.is_right(floor, plant, now, gap)
  claim candidate.loses(body, gap)
    == rules.would_lose(floor, plant, now, body, candidate.lane, gap.slot)
}
