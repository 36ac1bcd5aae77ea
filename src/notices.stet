// The notices that tell the parts stations which parts to take out of the fixed order.
import ./floor { Floor }
import ./plan { Car, Plan, Slot, slot_number }

pub type Station = seats | dashboards

pub table Action | heading: Str {
  set_aside      | "SET ASIDE: these cars are skipped, and will be built later"
  send_back      | "RETURN TO STORES: these cars are canceled"
}

pub data Entry { slot: Slot, action: Action, is_confirmed: Bool }

// A skip that no planner has acknowledged is included, since its parts are on the rail all the
// same.
pub fn entries(floor: Floor) -> List<Entry> {
  var found = List<Entry>()
  for slot, car in floor.cars {
    if floor.is_skipped(slot) {
      found.push(Entry { slot, action: :set_aside, is_confirmed: car.is_acknowledged })
    } else if car.is_canceled and car.place is not :built {
      found.push(Entry { slot, action: :send_back, is_confirmed: true })
    }
  }

  found
}

fn part_for(station: Station, car: Car) -> Str {
  match station {
    :seats => car.seats
    :dashboards => car.dashboard
  }
}

pub fn text(station: Station, plan: Plan, listed: [Entry], as_of: Str) -> Text {
  title = "Notice for the {station.name} station\nAs of {as_of}. It replaces any earlier notice.\n"
  title + sections(station, plan, listed)
}

// Whether the notice that a station has, if any, says all that a new one would.
pub fn is_current(saved: [u8], station: Station, plan: Plan, listed: [Entry]) -> Bool {
  if saved.is_empty() {
    listed.is_empty()
  } else {
    saved.ends_with(sections(station, plan, listed))
  }
}

fn sections(station: Station, plan: Plan, listed: [Entry]) -> Text {
  var notice = ""
  for action in Action.all {
    notice.add("\n{action.heading}\n")
    section = listed.filter(entry => entry.action == action)
    if section.is_empty() { notice.add("  none\n") }
    for entry in section {
      car = plan.cars[entry.slot]
      remark = if entry.is_confirmed { "" } else { " (not yet acknowledged)" }
      notice.add(
        "  slot {slot_number(entry.slot)}, car {car.id}: {part_for(station, car)}{remark}\n"
      )
    }
  }

  notice
}
