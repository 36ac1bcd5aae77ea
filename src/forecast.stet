// What the monitor makes of one floor, at one time.
import ./advice { Advice }
import ./entry { EntryAdvice, KeptLanes }
import ./entry_rules { loses_a_slot, would_lose }
import ./floor { Floor }
import ./gap_rules { has_gap, is_lost, stops_line }
import ./gaps { Gap }
import ./notices
import ./plan { Slot }
import ./plant { Plant }

// A row of the watch list. It has no gap if the slot has been skipped.
pub data Watched { slot: Slot, gap: Gap? = none }

pub data Forecast {
  watch_list: List<Watched>,
  advice: Advice,
  entry: EntryAdvice,
  notice_items: List<notices.Item>,
}

pub fn Forecast.new(
  floor: Floor,
  plant: Plant,
  now: Moment,
  kept_lanes: KeptLanes = Map(),
) -> Forecast {
  claim if result.advice is :release(lane, slot) | :take_out(lane, slot) {
    advice.is_front(floor, lane, slot) and floor.cars[slot].place == :lane(lane)
  }

  claim if result.advice is :release(_, slot) | :take_out(_, slot) {
    floor.cars[slot].is_canceled == (result.advice is :take_out(_, _))
  }

  claim (result.advice is :lanes_empty) == every bodies in floor.lanes { bodies.is_empty() }

  // A release only passes slots that are lost, and the line is never held for one of those.
  claim if result.advice is :release(_, slot) {
    every earlier in 0..slot {
      not floor.is_open(earlier) or is_lost(floor, plant, now, earlier)
    }
  }

  claim if result.advice is :hold(slot) {
    has_gap(floor, slot) and not is_lost(floor, plant, now, slot)
  }

  // Unless that body or an earlier one is on its way, a hold ends once there's no time left to
  // travel to its slot, even allowing a takt for every slot up to it.
  claim if result.advice is :hold(slot) and floor.takt_start(now) is some(last) {
    (any body in floor.conveyor { body <= slot and floor.is_owed(body) })
      or (now - last).micros() + plant.travel.micros()
        <= plant.takt.micros() * (slot - floor.line_at + 1)
  } by {
    if result.advice is :hold(slot)
        and floor.takt_start(now) is some(last)
        and stops_line(floor, slot) {
      gaps.a_stop_uses_up_time(floor, plant, now, slot, last)
    }
  }

  claim entry_rules.is_right(floor, plant, now, result.advice, kept_lanes, result.entry)

  // No body is sent to a full lane, and a canceled one isn't sent to any.
  claim if result.entry is :enter(lane, body, _) | :wait(lane, body, _) {
    floor.lanes[lane].size < plant.depth and not floor.cars[body].is_canceled
  }

  // ENTER only loses a slot that it owns up to, while the line is held for another.
  claim if result.entry is :enter(lane, body, losses) {
    every slot in 0..floor.cars.size {
      if would_lose(floor, plant, now, body, lane, slot) {
        losses.has(slot) and result.advice is :hold(held) and held != slot
      }
    }
  }

  // And it loses none while any lane with room would lose none.
  claim if result.entry is :enter(lane, body, _) {
    every other in 0..floor.lanes.size {
      if floor.lanes[other].size < plant.depth and loses_a_slot(floor, plant, now, body, lane) {
        loses_a_slot(floor, plant, now, body, other)
      }
    }
  }

  // The operator is never sent from a kept lane that has room and would lose nothing.
  claim if floor.conveyor.first() is some(next) and kept_lanes.get(next) is some(kept) {
    (result.entry is :enter(lane, body, _) and lane == kept and body == next)
      or not entry_rules.can_enter(floor, plant, next, kept)
      or loses_a_slot(floor, plant, now, next, kept)
  }

  // A body only waits if another can leave the lanes, so never during a hold. An App has lanes.
  claim if result.entry is :lanes_full(_) | :wait(_, _, _) {
    result.advice is :release(_, _) | :take_out(_, _) or floor.lanes.size == 0
  } by {
    if result.entry is :lanes_full(body) and result.advice is :hold(held) {
      entry_rules.a_hold_leaves_a_lane(floor, plant, now, body, held)
    }

    if result.entry is :wait(lane, body, losses) and result.advice is :lanes_empty {
      entry_rules.empty_lanes_lose_nothing(floor, plant, now, body, lane, losses[0])
    }
  }

  // The watch list has every skipped car and every gap, once each, and nothing else.
  claim every slot in 0..floor.cars.size {
    if floor.is_skipped(slot) { result.watch_list.has(Watched { slot }) }
  }

  claim every slot in 0..floor.cars.size {
    if has_gap(floor, slot) {
      any row in result.watch_list { row.slot == slot }
    }
  }

  claim lists_each_once(result.watch_list)
  claim every row in result.watch_list {
    if row.gap is some(gap) {
      gap.slot == row.slot and gaps.is_right(floor, plant, now, gap)
    } else {
      floor.is_skipped(row.slot)
    }
  }

  claim every row in result.watch_list {
    floor.cars[row.slot].place is not :built and not floor.cars[row.slot].is_canceled
  }

  claim result.notice_items == notices.items(floor)

  open_gaps = gaps.find(floor, plant, now)
  lost = gaps.lost(open_gaps)
  prove every slot in 0..floor.cars.size { lost.has(slot) == is_lost(floor, plant, now, slot) }
  release = advice.recommend(floor, lost)
  Forecast {
    watch_list: watch_list(floor, open_gaps),
    advice: release,
    entry: entry.recommend(floor, plant, proof_only(now), open_gaps, release, kept_lanes),
    notice_items: notices.items(floor),
  }
}

// Kept lanes only bear on the entry advice, and only the arriving body's own does.
pub proof fn kept_lanes_change_nothing_else(
  floor: Floor,
  plant: Plant,
  now: Moment,
  ours: KeptLanes,
  theirs: KeptLanes,
) {
  claim if Forecast.new(floor, plant, now, ours) returns one {
    if Forecast.new(floor, plant, now, theirs) returns other {
      one == Forecast { ..other, entry: one.entry }
        and (one.entry == other.entry
          or (floor.conveyor.first() is some(next) and ours.get(next) != theirs.get(next)))
    }
  }
}

spec fn lists_each_once(rows: [Watched]) -> Bool {
  every j in 0..rows.size {
    every i in 0..j { rows[i].slot != rows[j].slot }
  }
}

// What needs a planner comes first, so that old skips don't push it off the screen.
fn watch_list(floor: Floor, open_gaps: [Gap]) -> List<Watched> {
  proved require gaps.are_in_order(open_gaps)
  proved require every gap in open_gaps { gap.slot < floor.cars.size and floor.is_open(gap.slot) }

  claim every slot in 0..floor.cars.size {
    if floor.is_skipped(slot) { result.has(Watched { slot }) }
  }

  claim every gap in open_gaps { result.has(Watched { slot: gap.slot, gap }) }

  // It lists nothing else.
  claim every row in result {
    if row.gap is some(gap) {
      gap.slot == row.slot and open_gaps.has(gap)
    } else {
      row.slot < floor.cars.size and floor.is_skipped(row.slot)
    }
  }

  claim lists_each_once(result)

  skipped = floor.skipped().map(slot => Watched { slot })
  skipped.filter(row => not floor.cars[row.slot].is_acknowledged)
    + open_gaps.map(gap => Watched { slot: gap.slot, gap })
    + skipped.filter(row => floor.cars[row.slot].is_acknowledged)
}
