// The notices that tell the parts stations which parts to take out of the fixed order.
import ./floor { Floor }
import ./plan { Car, Plan, Slot, slot_number }

pub type Station = seats | dashboards

pub table Action | heading: Str {
  set_aside      | "SET ASIDE: these cars are skipped, and will be built later"
  send_back      | "RETURN TO STORES: these cars are canceled"
}

pub data Item { slot: Slot, action: Action, is_confirmed: Bool }

// A skip that no planner has acknowledged is included, since its parts are on the rail all the
// same.
pub fn items(floor: Floor) -> List<Item> {
  claim every slot, car in floor.cars {
    if floor.is_skipped(slot) {
      result.has(Item { slot, action: :set_aside, is_confirmed: car.is_acknowledged })
    }
  }

  claim every slot, car in floor.cars {
    if car.is_canceled and car.place is not :built {
      result.has(Item { slot, action: :send_back, is_confirmed: true })
    }
  }

  // No part is pulled for a car that's built or keeps its slot, or returned while it's still
  // needed.
  claim every item in result {
    item.slot < floor.cars.size
      and floor.cars[item.slot].place is not :built
      and not floor.is_open(item.slot)
      and (item.action is :send_back) == floor.cars[item.slot].is_canceled
  }

  // Each car is named once, in the order of the parts on the rail.
  claim every j in 0..result.size {
    every i in 0..j { result[i].slot < result[j].slot }
  }

  var found = List<Item>()
  for slot, car in floor.cars {
    if floor.is_skipped(slot) {
      found.push(Item { slot, action: :set_aside, is_confirmed: car.is_acknowledged })
    } else if car.is_canceled and car.place is not :built {
      found.push(Item { slot, action: :send_back, is_confirmed: true })
    }
  }

  found
}

fn part_for(station: Station, car: Car) -> Str {
  match station {
    :seats => car.seats
    :dashboards => car.dashboard
  }
}

spec fn line_for(station: Station, plan: Plan, item: Item) -> [u8] {
  car = plan.cars.get(item.slot) else return []
  part = if station is :seats { car.seats.bytes } else { car.dashboard.bytes }
  ending = if item.is_confirmed { "\n".bytes } else { " (not yet acknowledged)\n".bytes }
  "  slot ".bytes
    + signed_decimal(item.slot + 1)
    + ", car ".bytes
    + car.id.bytes
    + ": ".bytes
    + part
    + ending
}

spec fn section_for(station: Station, plan: Plan, listed: [Item], action: Action) -> [u8] {
  own = listed.filter(item => item.action == action)
  lines = if own.size == 0 {
    "  none\n".bytes
  } else {
    own.flat_map(item => line_for(station, plan, item))
  }

  "\n".bytes + action.heading.bytes + "\n".bytes + lines
}

// A line for each item, under its own heading and with this station's part.
pub spec fn lists_for(station: Station, plan: Plan, listed: [Item]) -> [u8] {
  section_for(station, plan, listed, :set_aside) + section_for(station, plan, listed, :send_back)
}

pub fn text(station: Station, plan: Plan, listed: [Item], as_of: Str) -> Text {
  claim result.bytes.ends_with(lists_for(station, plan, listed))

  title = "Notice for the {station.name} station\nAs of {as_of}. It replaces any earlier notice.\n"
  title + sections(station, plan, listed)
}

// Whether the notice that a station has, if any, says all that a new one would.
pub fn is_current(saved: [u8], station: Station, plan: Plan, listed: [Item]) -> Bool {
  spec has_lists = saved.ends_with(lists_for(station, plan, listed))
  claim result == (has_lists or (saved.is_empty() and listed.is_empty()))

  if saved.is_empty() {
    listed.is_empty()
  } else {
    saved.ends_with(sections(station, plan, listed))
  }
}

fn sections(station: Station, plan: Plan, listed: [Item]) -> Text {
  claim result.bytes == lists_for(station, plan, listed)

  section(station, plan, listed, :set_aside) + section(station, plan, listed, :send_back)
}

fn section(station: Station, plan: Plan, listed: [Item], action: Action) -> Text {
  claim result.bytes == section_for(station, plan, listed, action)

  own = listed.filter(item => item.action == action)
  var lines = ""
  for at, item in own {
    invariant lines.bytes == own[..at].flat_map(done => line_for(station, plan, done))

    car = plan.cars[item.slot]
    remark = if item.is_confirmed { "" } else { " (not yet acknowledged)" }
    lines.add("  slot {slot_number(item.slot)}, car {car.id}: {part_for(station, car)}{remark}\n")
  }

  if own.is_empty() { lines = "  none\n" }
  "\n{action.heading}\n{lines}"
}
