// Finds the fewest cars that explain a painted order: all but a longest run that's in planned
// order.
import ./plan { Slot }

pub type Timing = late | early

pub data Misplaced { slot: Slot, timing: Timing }

// Whether the cars at these positions of `painted` came one after another, in planned order.
spec fn is_in_order(painted: [Slot], positions: [Size]) -> Bool {
  every at in positions { at < painted.size } and every i in 1..positions.size {
    positions[i - 1] < positions[i] and painted[positions[i - 1]] < painted[positions[i]]
  }
}

// Whether each car from `from` on outranks every car that could follow it in a run.
spec fn are_ranks(painted: [Slot], ranks: [Size], from: Int) -> Bool {
  ranks.size == painted.size and every i in from..painted.size {
    every j in i + 1..painted.size {
      if painted[i] < painted[j] { ranks[i] > ranks[j] }
    }
  }
}

// Returns the positions of a longest run of cars in planned order. Where there's a choice, it takes
// those that were painted first, because a repair makes a car late and not its neighbor early.
fn longest_run(painted: [Slot]) -> List<Size> {
  claim is_in_order(painted, result)
  claim every other: [Size] {
    if is_in_order(painted, other) { other.size <= result.size }
  }

  // This is patience sorting, from the back. `heads[k]` is the position of the latest-planned car
  // that has k more after it in a run, and `next` links each car to the one after it.
  var heads = List<Size>()
  var next = List.filled(painted.size, Size(0)), ranks = List.filled(painted.size, Size(0))
  for at in reverse 0..painted.size {
    // This is why no run can be longer than the number of ranks.
    invariant are_ranks(painted, ranks, at)
    invariant every k in 0..heads.size { at <= heads[k] < painted.size and ranks[heads[k]] == k }
    invariant every k in 0..heads.size {
      every l in k..heads.size { painted[heads[k]] >= painted[heads[l]] }
    }

    invariant every i in at..painted.size {
      ranks[i] < heads.size and painted[heads[ranks[i]]] >= painted[i]
    }

    invariant every i in at..painted.size {
      if ranks[i] > 0 {
        i < next[i] < painted.size
          and painted[i] < painted[next[i]]
          and ranks[next[i]] == ranks[i] - 1
      }
    }

    rank = heads.partition_point(head => painted[head] > painted[at])
    ranks[at] = rank
    if rank > 0 { next[at] = heads[rank - 1] }
    if rank == heads.size { heads.push(at) } else { heads[rank] = at }
  }

  prove every other: [Size] {
    if is_in_order(painted, other) { other.size <= heads.size }
  } by {
    run_is_bounded(painted, ranks, heads.size, other)
  }

  var at = heads.last() else return []
  var run: List<Size> = [at]
  while ranks[at] > 0 {
    invariant is_in_order(painted, run) and run.size > 0 and run[run.size - 1] == at
    invariant run.size + ranks[at] == heads.size

    at = next[at]
    run.push(at)
  }

  run
}

// Ranks fall along a run, so no run has more cars than there are ranks.
proof fn run_is_bounded(painted: [Slot], ranks: [Size], rank_count: Size, run: [Size]) {
  require are_ranks(painted, ranks, 0), every rank in ranks { rank < rank_count }

  claim if is_in_order(painted, run) and run.size > 0 {
    run.size + ranks[run[run.size - 1]] <= rank_count
  }

  claim if is_in_order(painted, run) { run.size <= rank_count }

  if run.size > 0 {
    run_is_bounded(painted, ranks, rank_count, run[..run.size - 1])
  }
}

// Returns the misplaced cars, in the order that they were painted.
pub fn misplaced(painted: [Slot]) -> List<Misplaced> {
  // No other choice of cars to leave in place would blame fewer.
  claim every kept: [Size] {
    if is_in_order(painted, kept) { result.size <= painted.size - kept.size }
  }

  claim rest_are_in_order(painted, painted.size, result)
  claim every car in result { painted.has(car.slot) }

  run = longest_run(painted)
  var cars = List<Misplaced>(), kept_count: Size = 0
  for at, slot in painted {
    invariant kept_count <= run.size and cars.size + kept_count == at
    invariant kept_count == run.size or at <= run[kept_count]
    invariant every i in 0..at {
      is_blamed(cars, painted[i]) or (kept_count > 0 and painted[i] <= painted[run[kept_count - 1]])
    }

    if run.get(kept_count) == at {
      kept_count += 1
    } else {
      is_late = kept_count > 0 and painted[run[kept_count - 1]] > slot
      cars.push(Misplaced { slot, timing: if is_late { :late } else { :early } })
    }
  }

  cars
}

// If all the cars but the one at `odd` are in planned order, no more than one is blamed.
pub proof fn one_late_car_counts_as_one(painted: [Slot], odd: Size) {
  require odd < painted.size
  require every j in 0..painted.size {
    every i in 0..j { i == odd or j == odd or painted[i] < painted[j] }
  }

  claim misplaced(painted).size <= 1

  others = range_list(0, painted.size - 1).map(at => if at < odd { at } else { at + 1 })
  prove is_in_order(painted, others)
}

spec fn is_blamed(cars: [Misplaced], slot: Slot) -> Bool {
  any car in cars { car.slot == slot }
}

// Whether the cars before `end` that aren't blamed are in planned order.
spec fn rest_are_in_order(painted: [Slot], end: Int, blamed: [Misplaced]) -> Bool {
  end <= painted.size and every j in 0..end {
    every i in 0..j {
      painted[i] < painted[j] or is_blamed(blamed, painted[i]) or is_blamed(blamed, painted[j])
    }
  }
}
