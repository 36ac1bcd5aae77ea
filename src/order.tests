fn late(slot: Slot) -> Misplaced { Misplaced { slot, timing: :late } }
fn early(slot: Slot) -> Misplaced { Misplaced { slot, timing: :early } }

expect misplaced([]).is_empty()
expect misplaced([0, 3, 4, 9]).is_empty()
expect misplaced([0, 7, 1, 2, 3]) == [early(7)]
expect misplaced([3, 2, 1]) == [late(2), late(1)]
expect misplaced([1, 2, 9, 3, 0, 4]) == [early(9), late(0)]

test "one late car is the only one that's blamed, however late it is" {
  (car, delay) = (each(0..6), each(1..6))
  var painted: List<Slot> = List.filled_by(12, at => at)
  _ = painted.remove(car)
  painted.insert(car + delay, car)
  expect misplaced(painted) == [late(car)]
}

// Tries every choice of cars to leave in place.
fn fewest_by_search(painted: [Slot], after: Int) -> Int {
  [first, ..] = painted else return 0
  if_blamed = 1 + fewest_by_search(painted[1..], after)
  if first > after { min(if_blamed, fewest_by_search(painted[1..], first)) } else { if_blamed }
}

test "it blames as few cars as a full search does" (keys: [u8; 10]) {
  painted = List.filled_by(10, at => Size(at)).sorted_by(slot => keys[slot])
  blamed = misplaced(painted).map(car => car.slot)
  expect blamed.size == fewest_by_search(painted, -1)
  expect painted.filter(slot => not blamed.has(slot)).is_sorted()
}

test "on a tie, the car that was painted first keeps its place" (keys: [u8; 10]) {
  painted = List.filled_by(10, at => Size(at)).sorted_by(slot => keys[slot])
  var expected = List<Misplaced>(), kept = -1
  for at, slot in painted {
    if slot < kept {
      expected.push(late(slot))
    } else if fewest_by_search(painted[at + 1..], slot) == fewest_by_search(painted[at..], kept) {
      kept = slot
    } else {
      expected.push(early(slot))
    }
  }

  expect misplaced(painted) == expected
}
