import ./helpers { Step, few_cars, floor_after, numbered_plan }

fn notice_after(station: Station, steps: [Step]) -> Text {
  text(station, numbered_plan(few_cars), items(floor_after(steps)), "noon")
}

test "a notice lists skipped and canceled cars in planned order" {
  steps: List<Step> = [:build(3), :build(0), :decide(2, :skip), :decide(6, :cancel)]
  expect notice_after(:seats, steps) == """
    Notice for the seats station
    As of noon. It replaces any earlier notice.

    SET ASIDE: these cars are skipped, and will be built later
      slot 2, car K2: S2 (not yet acknowledged)
      slot 3, car K3: S3

    RETURN TO STORES: these cars are canceled
      slot 7, car K7: S7

    """
}

expect notice_after(:dashboards, []).count("  none\n") == 2

test "each station is told of its own part, under the right heading" (steps: List<Step>) {
  (station, letter) = each((Station.seats, "S"), (Station.dashboards, "D"))
  (set_aside, sent_back) = notice_after(station, steps).cut_text("RETURN TO STORES")
  for car in 0..few_cars {
    is_built = steps.has(:build(car))
    is_canceled = steps.has(:decide(car, :cancel))
    is_passed = steps.any(step => step is :build(other) and other > car)
    is_skipped = is_passed or steps.has(:decide(car, :skip))

    line = "slot {car + 1}, car K{car + 1}: {letter}{car + 1}"
    expect set_aside.contains(line) == (is_skipped and not is_built and not is_canceled)
    expect sent_back?.contains(line) == (is_canceled and not is_built)
  }
}

test "a notice is current until its list changes" {
  (plan, listed) = (numbered_plan(few_cars), items(floor_after([:build(1)])))
  saved = text(:seats, plan, listed, "noon")
  expect is_current(saved, :seats, plan, listed) and not is_current(saved, :seats, plan, [])
  expect is_current("", :seats, plan, []) and not is_current("", :seats, plan, listed)
}
