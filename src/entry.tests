// Compares the entry advice with a slow model, which scans the body into each lane in turn. It
// shares none of the advice's code.
import random
import ./forecast { Forecast }
import ./helpers { start }

// Each generated seed stands for this many plants, since few plants turn on any one rule.
const plants_per_seed = 100
const car_count = 10

data Shift { floor: Floor, plant: Plant, kept_lanes: KeptLanes = Map() }

fn random_shift(edit rng: random.Rng) -> Shift {
  (lanes, depth) = (1 + rng.below(4), 1 + rng.below(3))
  plant = Plant { lanes, depth, takt: 60s, travel: 60s * rng.below(4) }
  var floor = Floor.new(car_count, lanes), cars = List.filled_by(car_count, at => at)
  rng.shuffle(edit cars)
  for car in cars {
    match rng.below(9) {
      0 => if car < 4 { floor.scan(car, :line, start) }
      1 => floor.scan(car, :out, start)
      2 | 3 => floor.scan(car, :repair, start)
      4 | 5 => floor.scan(car, :paint, start - 60s * rng.below(3))
      else => floor.scan(car, :lane(rng.below(lanes)), start)
    }

    if rng.below(8) == 0 { floor.decide(car, :skip) }
    if rng.below(10) == 0 { floor.decide(car, :cancel) }
  }

  Shift { floor, plant }
}

fn Shift.forecast(self) -> Forecast { Forecast.new(@floor, @plant, start, @kept_lanes) }

fn Shift.would_lose(self, body: Slot, lane: Lane) -> List<Slot> {
  var after = copy @floor
  after.scan(body, :lane(lane), start) catch _ { panic("an arriving body can enter any lane") }
  lost_now = gaps.lost(gaps.find(@floor, @plant, start))
  gaps.find(after, @plant, start)
    .filter(gap => gap.loss is some(:stuck_behind(_) | :no_clear_lane | :no_room))
    .map(gap => gap.slot)
    .filter(slot => not lost_now.has(slot))
}

fn Shift.cars_in(self, lane: Lane) -> List<Slot> {
  @floor.lanes[lane].filter(body => not @floor.cars[body].is_canceled)
}

fn Shift.lanes_by_fit(self, body: Slot) -> List<Lane> {
  lanes = List
    .filled_by(@plant.lanes, at => Size(at))
    .filter(lane => @floor.lanes[lane].size < @plant.depth)
    .sorted_by(lane => @floor.lanes[lane].size)

  var by_fit = List<Lane>()
  for car in reverse 0..body { by_fit += lanes.filter(lane => @cars_in(lane).max() == car) }
  by_fit
    + lanes.filter(lane => @cars_in(lane).is_empty())
    + lanes.filter(lane => @cars_in(lane).any(car => car > body))
}

// Returns the number of the rule that applies, and its advice.
fn Shift.slow_advice(self) -> (Int, EntryAdvice) {
  body = @floor.conveyor.first() else return (1, :nothing_arriving)
  if @floor.cars[body].is_canceled { return (2, :keep_out(body)) }

  choices = @lanes_by_fit(body).map(lane => (lane, @would_lose(body, lane)))
  if choices.is_empty() { return (3, :lanes_full(body)) }
  for (lane, losses) in choices {
    if losses.is_empty() { return (4, :enter(lane, body, [])) }
  }

  for (lane, losses) in choices {
    match @forecast().advice {
      :release(_, _) | :take_out(_, _) => return (5, :wait(lane, body, losses))
      :hold(held) => if not losses.has(held) { return (6, :enter(lane, body, losses)) }
      :lanes_empty => {}
    }
  }

  panic("no rule applies")
}

test "the advice is what trying every lane gives" (seed: u64) {
  var rng = random.new(seed)
  for _ in 0..plants_per_seed {
    shift = random_shift(edit rng)
    expect shift.forecast().entry == shift.slow_advice().1
  }
}

test "the random plants reach every rule" {
  var rng = random.new(1), rules = Set<Int>()
  for _ in 0..2000 { rules.add(random_shift(edit rng).slow_advice().0) }
  expect rules.size == 6
}

// Returns none if the arriving body has no kept lane, or if the rules for ENTER forbid that lane.
fn Shift.slow_stay(self) -> EntryAdvice? {
  body = try @floor.conveyor.first()
  lane = try @kept_lanes.get(body)
  if @floor.cars[body].is_canceled or @floor.lanes[lane].size >= @plant.depth { return none }

  losses = @would_lose(body, lane)
  for slot in losses {
    :hold(held) = @forecast().advice else return none
    if slot == held { return none }
    if @lanes_by_fit(body).any(other => @would_lose(body, other).is_empty()) { return none }
  }

  :enter(lane, body, losses)
}

fn Shift.keep_random_lanes(edit self, edit rng: random.Rng) {
  for body in @floor.conveyor {
    if rng.below(4) > 0 { @kept_lanes[body] = rng.below(@plant.lanes) }
  }
}

test "a body stays with its own kept lane wherever that's allowed, and nothing else changes" (
  seed: u64,
) {
  var rng = random.new(seed)
  for _ in 0..plants_per_seed {
    var shift = random_shift(edit rng)
    afresh = shift.forecast()
    shift.keep_random_lanes(edit rng)
    expect shift.forecast() == Forecast { ..afresh, entry: shift.slow_stay() else afresh.entry }
  }
}

test "the random kept lanes overrule the fit, both with a loss and without" {
  var rng = random.new(1), has_losses = Set<Bool>()
  for _ in 0..2000 {
    var shift = random_shift(edit rng)
    shift.keep_random_lanes(edit rng)
    if shift.slow_stay() is some(stay) and stay != shift.slow_advice().1 {
      has_losses.add(stay is :enter(_, _, [_, ..]))
    }
  }

  expect has_losses.size == 2
}

// A WAIT under a HOLD would stop the plant for good. The clock stands still, and travel takes no
// time.
test "following both lines of advice builds every car, and overfills no lane" (seed: u64) {
  var rng = random.new(seed), cars = List.filled_by(30, at => at)
  plant = Plant { lanes: 1 + rng.below(5), depth: 1 + rng.below(5), takt: 60s, travel: 0s }
  var floor = Floor.new(cars.size, plant.lanes)
  rng.shuffle(edit cars)
  for car in cars {
    floor.scan(car, :paint, start)
    if rng.below(10) == 0 { floor.decide(car, :cancel) }
  }

  loop {
    next = Forecast.new(floor, plant, start)
    match (next.entry, next.advice) {
      (:enter(lane, body, _), _) => {
        expect floor.lanes[lane].size < plant.depth and not floor.cars[body].is_canceled
        floor.scan(body, :lane(lane), start)
      }
      (:keep_out(body), _) => floor.scan(body, :out, start)
      (_, :release(_, car)) => floor.scan(car, :line, start)
      else => break
    }
  }

  expect floor.cars.all(car => (car.place is :built) != car.is_canceled)
}
