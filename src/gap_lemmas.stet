// The lemmas that gaps.stet uses.
part of gaps

proof fn rear_adds_nothing(floor: Floor, bodies: [Slot], end: Int, slot: Slot) {
  require 0 <= end <= bodies.size,
    every at in end..bodies.size { not rules.is_skipped(floor, bodies[at]) }
  claim rules.skipped_in_reach(floor, bodies[..end], slot)
    == rules.skipped_in_reach(floor, bodies, slot)
}

proof fn all_return_in_time(
  floor: Floor,
  plant: Plant,
  now: Moment,
  slot: Slot,
  builds: Size,
  bodies: [Slot],
) {
  require rules.takt_in(floor, plant, now, builds) >= plant.travel.micros()
  claim rules.with_returning(floor, plant, now, slot, builds, bodies)
    == builds + bodies.size - bodies.count(body => body > slot)

  if bodies.size > 0 {
    all_return_in_time(floor, plant, now, slot, builds, bodies[..bodies.size - 1])
  }
}

proof fn count_above(slots: [Slot], slot: Slot, at: Int) {
  require 0 <= at <= slots.size, every i, body in slots { (body > slot) == (i >= at) }
  claim slots.count(body => body > slot) == slots.size - at

  if slots.size > 0 {
    count_above(slots[..slots.size - 1], slot, min(at, slots.size - 1))
  }
}
