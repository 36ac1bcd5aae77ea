// The planned order of the cars, which is also the order of their seats and dashboards.
import csv

// A position in the plan, from 0. People count them from 1, as `slot_number` does.
pub type Slot = Size

pub data Car { id: Text, seats: Text, dashboard: Text }
Car is csv.Csv { id as "car" }

pub type Plan { pub readonly cars: List<Car>, slots: Map<Text, Slot> }
  // A log names a car by its id, which leads to that car and no other.
  claim every slot, car in @cars { @slots.get(car.id) == slot }
  claim every id, slot in @slots { slot < @cars.size and @cars[slot].id == id }

pub type PlanError = no_cars | bad_id(Slot) | bad_part(Slot) | repeated(first: Slot, again: Slot)

pub PlanError is Shown {
  fn text(self) -> LogLine {
    match self {
      :no_cars => "it has no cars"
      :bad_id(slot) => "the car in slot {slot_number(slot)} needs an id of one word"
      :bad_part(slot) =>
        "the car in slot {slot_number(slot)} needs seats and a dashboard, in plain text"
      :repeated(first, again) =>
        "slots {slot_number(first)} and {slot_number(again)} have the same car"
    }
  }
}

pub fn slot_number(slot: Slot) -> Int { slot + 1 }

pub fn Plan.parse(text: Str) -> Plan {
  cars = csv.decode<Car>(text, ',', csv.RecordOptions { trim_cells: true })
  if cars.is_empty() { fail PlanError.no_cars }

  var slots = Map<Text, Slot>()
  for slot, car in cars {
    if not is_plain_text(car.id) or car.id.has(' ') { fail PlanError.bad_id(slot) }
    if not is_plain_text(car.seats) or not is_plain_text(car.dashboard) {
      fail PlanError.bad_part(slot)
    }

    if slots.get(car.id) is some(first) { fail PlanError.repeated(first, slot) }
    slots[car.id] = slot
  }

  Plan { cars, slots }
}

pub fn Plan.slot_of(self, id: Str) -> Slot? {
  claim if result is some(slot) { slot < @cars.size and @cars[slot].id == id }
  claim every slot, car in @cars {
    if car.id == id { result == slot }
  }

  @slots.get(id)
}

// A line break in a cell could pass for another item in a notice.
fn is_plain_text(cell: Str) -> Bool {
  not cell.is_empty()
    and cell.chars.all(char => char != '\n' and char != '\t' and not char.is_unsafe_to_print())
}
