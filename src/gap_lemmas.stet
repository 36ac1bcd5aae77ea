// The lemmas that gaps.stet uses.
part of gaps

proof fn rear_adds_nothing(floor: Floor, bodies: [Slot], end: Int, slot: Slot) {
  require 0 <= end <= bodies.size,
    every at in end..bodies.size { not rules.is_skipped(floor, bodies[at]) }
  claim rules.skipped_in_reach(floor, bodies[..end], slot)
    == rules.skipped_in_reach(floor, bodies, slot)
}

proof fn all_return_in_time(
  floor: Floor,
  plant: Plant,
  now: Moment,
  slot: Slot,
  builds: Size,
  bodies: [Slot],
) {
  require rules.takt_in(floor, plant, now, builds) >= plant.travel.micros()
  claim rules.with_returning(floor, plant, now, slot, builds, bodies)
    == builds + bodies.size - bodies.count(body => body > slot)

  if bodies.size > 0 {
    all_return_in_time(floor, plant, now, slot, builds, bodies[..bodies.size - 1])
  }
}

proof fn count_above(slots: [Slot], slot: Slot, at: Int) {
  require 0 <= at <= slots.size, every i, body in slots { (body > slot) == (i >= at) }
  claim slots.count(body => body > slot) == slots.size - at

  if slots.size > 0 {
    count_above(slots[..slots.size - 1], slot, min(at, slots.size - 1))
  }
}

// A gap that stops the line has one takt for each slot up to it, from the last build.
pub proof fn a_stop_uses_up_time(
  floor: Floor,
  plant: Plant,
  now: Moment,
  slot: Slot,
  last: Moment,
) {
  require rules.has_gap(floor, slot) and rules.stops_line(floor, slot)
  require floor.takt_start(now) == last
  claim (now - last).micros() + rules.due_in(floor, plant, now, slot)
    <= plant.takt.micros() * (slot - floor.line_at + 1)

  builds = rules.open_before(floor, slot)
  returning = floor.conveyor.filter(body => rules.is_skipped(floor, body))
  prove every bodies in floor.lanes { rules.skipped_in_reach(floor, bodies, slot) == 0 }
  none_return(floor, plant, now, slot, builds, returning)
}

proof fn none_return(
  floor: Floor,
  plant: Plant,
  now: Moment,
  slot: Slot,
  builds: Int,
  bodies: [Slot],
) {
  require every body in bodies { body > slot }
  claim rules.with_returning(floor, plant, now, slot, builds, bodies) == builds

  if bodies.size > 0 {
    none_return(floor, plant, now, slot, builds, bodies[..bodies.size - 1])
  }
}
