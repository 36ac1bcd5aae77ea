import ./gaps
import ./helpers { Step, few_cars, few_lanes, floor_after, start }
import ./plant { Plant }

const small = Plant { lanes: few_lanes, depth: 2, takt: 60s, travel: 0s }

fn advice_for(floor: Floor) -> Advice {
  recommend(floor, gaps.lost(gaps.find(floor, small, start)))
}

fn advice_after(steps: [Step]) -> Advice { advice_for(floor_after(steps)) }

expect advice_after([:paint(0)]) == :lanes_empty
expect advice_after([:enter(1, 0), :enter(0, 2)]) == :release(2, 0)

test "the next car isn't recommended from behind another" {
  expect advice_after([:enter(3, 0), :enter(0, 0), :enter(1, 1)]) == :release(1, 1)
}

test "the line is held for a gap until it's lost or skipped" {
  steps: List<Step> = [:enter(1, 0), :enter(2, 1)]
  expect advice_after(steps) == :hold(0)
  expect advice_after(steps + [:enter(3, 2)]) == :release(0, 1)
  expect advice_after(steps + [:decide(0, :skip)]) == :release(0, 1)
}

test "a skipped car goes first once the line has passed it, but not before" {
  expect advice_after([:build(1), :enter(2, 0), :enter(0, 1)]) == :release(1, 0)
  expect advice_after([:decide(4, :skip), :enter(4, 0)]) == :hold(0)
}

test "a canceled car is taken out" {
  expect advice_after([:enter(0, 0), :enter(5, 1), :decide(5, :cancel)]) == :take_out(1, 5)
}

// The clock stands still here, so a hold that only time would end leaves cars unbuilt.
test "following the advice builds every car, in any painted order" (
  keys: [u8; few_cars],
  lane_choices: [u8; few_cars],
) {
  var floor = Floor.new(few_cars, few_lanes)
  for car in List.filled_by(few_cars, at => at).sorted_by(at => keys[at]) {
    floor.scan(car, :paint, start)
  }

  loop {
    if advice_for(floor) is :release(_, slot) {
      floor.scan(slot, :line, start)
      continue
    }

    car = floor.conveyor.first() else break
    free = List.filled_by(few_lanes, at => at).filter(lane => floor.lanes[lane].size < small.depth)
    floor.scan(car, :lane(free[lane_choices[car] % free.size]), start)
  }

  expect floor.cars.all(car => car.place is :built)
}
