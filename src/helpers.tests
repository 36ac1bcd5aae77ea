// Plans and floors for tests. Cars and lanes are counted from 0 here, as they are in the code.
import ./floor { Checkpoint, Decision, Floor }
import ./plan { Plan, Slot }

pub const start = Moment.from_seconds(1_800_000_000)

// There are few cars and lanes, so that generated steps often meet.
pub const few_cars = 8
pub const few_lanes = 3
pub type SomeCar = Int where 0 <= it < few_cars
pub type SomeLane = Int where 0 <= it < few_lanes

pub type Step =
  | paint(SomeCar)
  | repair(SomeCar)
  | out(SomeCar)
  | enter(SomeCar, SomeLane)
  | build(SomeCar)
  | decide(SomeCar, Decision)

pub fn take_step(edit floor: Floor, step: Step) {
  match step {
    :paint(car) => scan_or_ignore(edit floor, car, :paint)
    :repair(car) => scan_or_ignore(edit floor, car, :repair)
    :out(car) => scan_or_ignore(edit floor, car, :out)
    :enter(car, lane) => scan_or_ignore(edit floor, car, :lane(lane))
    :build(car) => scan_or_ignore(edit floor, car, :line)
    :decide(car, decision) => floor.decide(car, decision)
  }
}

fn scan_or_ignore(edit floor: Floor, car: Slot, checkpoint: Checkpoint) {
  floor.scan(car, checkpoint, start) catch :already_built | :repeated {}
}

pub fn floor_after(steps: [Step]) -> Floor {
  var floor = Floor.new(few_cars, few_lanes)
  for step in steps { take_step(edit floor, step) }
  floor
}

// The car in the first slot is K1, and its parts are S1 and D1.
pub fn numbered_plan_text(car_count: Size) -> Text {
  var text = "car,seats,dashboard\n"
  for number in 1..=car_count { text.add("K{number},S{number},D{number}\n") }
  text
}

pub fn numbered_plan(car_count: Size) -> Plan {
  Plan.parse(numbered_plan_text(car_count)) catch _ { panic("the plan is valid") }
}
