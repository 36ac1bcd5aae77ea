import random
import tasks
import ./desk { Desk, Setup, down, left, right, small, up }
import ./helpers { numbered_plan }
import ./logs { Ruling }
import ./screen { Outcome, Request }

// K2 is acknowledged and chosen, in a plan of thirty cars.
fn desk_on_k2() -> Desk {
  var desk = Desk(Setup { plan: numbered_plan(30) }, "K1 line, K3 line")
  desk.decide("K2 skip")
  expect desk.highlighted().contains("K2 ")
  desk
}

// The cars in the watch list's rows, in some text from the screen.
fn cars_in_rows(text: Str) -> List<Slot> {
  text.lines().filter_map(line => {
    number = try (try line.words().first()).to_int()
    if line.contains("{number} K{number} ") { Size.of(number - 1) } else { none }
  })
}

// Anything but scrolling that can move the watch list's rows, or change the room for them.
fn disturb(edit desk: Desk, edit rng: random.Rng) {
  car = "K{1 + rng.below(min(desk.app.floor.line_at + 6, 40))}"
  match rng.below(10) {
    0 | 1 => desk.scan("{car} line")
    2 => desk.scan("{car} {["repair", "paint", "lane 1"][rng.below(3)]}")
    3 | 4 => desk.decide("{car} skip")
    5 => desk.decide("{car} cancel")
    6 => desk.now += 1h * (rng.below(3) - 1)
    7 => desk.screen.outcome = [none, some(Outcome.failed("Not saved. ".repeat(9)))][rng.below(2)]
    else => desk.session.resize((80, 8 + rng.below(22)))
  }
}

// Cars that leave the list

test "the choice stays on its car when a row above it goes" {
  var desk = Desk(small, "K4 line")
  _ = desk.press(down)
  desk.scan("K1 line")
  _ = desk.text()
  expect desk.screen.choice == Choice { slot: 1, row: 0 }
}

test "the keys wait even if the chosen car left while another list was shown" {
  var desk = Desk(small, "K3 line")
  _ = desk.press(right)
  desk.scan("K1 line")
  expect desk.press("{left}a").contains("The list has changed") and desk.screen.request is none
}

// Each seed stands for a long run, since it takes several moves to get a key wrong.
test "keys only decide on a listed car, and wait whenever the chosen one leaves" (seed: u64) {
  var rng = random.new(seed), wait = 0s
  var desk = Desk(small, "K3 line, K4 repair, K5 repair, K6 out")
  _ = desk.text()
  for _ in 0..40 {
    (chosen, asked) = (desk.screen.choice.slot, desk.screen.confirming)
    moved = if rng.below(3) > 0 and chosen is some(slot) { slot } else { rng.below(12) }
    match rng.below(11) {
      0 => desk.scan("K{moved + 1} line")
      1 => desk.scan("K{moved + 1} lane {rng.below(2) + 1}")
      2 => desk.scan("K{moved + 1} repair")
      3 => desk.decide("K{moved + 1} cancel")
      4 | 5 => {
        pause = 500ms * (1 + rng.below(4))
        _ = tasks.sleep(pause)
        wait -= pause
      }
      6 => {
        _ = desk.press([up, down][rng.below(2)])
        wait = 0s
      }
      7 => {
        _ = desk.press("y")
        expect desk.screen.request.take() == asked.map(ruling => Request.decide(ruling))
        continue
      }
      else => if asked is none {
        desk.screen.outcome = none
        text = desk.press(["a", "c"][rng.below(2)])
        expect text.contains("The list has changed") == (wait > 0s)
        expect desk.take_ruling()?.slot == if wait > 0s { none } else { chosen }
      }
    }

    text = desk.text()
    expect desk.screen.request is none
    if chosen is some(slot) and not desk.app.is_listed(slot) { wait = 2s }
    if asked is some(ruling) {
      name = desk.app.car_name(ruling.slot)
      expect text.contains("{name}?") == desk.app.is_listed(ruling.slot)
      expect desk.app.is_listed(ruling.slot) or text.contains("Not saved: {name}")
    }
  }
}

// Keeping the top of the list in view

test "a chosen car that's pushed out of view gives way to the first row, and the keys wait" {
  var desk = desk_on_k2()
  desk.scan("K20 line")
  expect desk.highlighted().contains("K4 ") and not desk.text().contains("K2 ")
  expect desk.press("a").contains("The list has changed") and desk.take_ruling() is none

  _ = tasks.sleep(2s)
  _ = desk.press("a")
  expect desk.screen.request == :decide(Ruling { slot: 3, decision: :skip })
}

test "a question stays about its car when that's pushed out of view" {
  var desk = desk_on_k2()
  _ = desk.press("c")
  desk.scan("K20 line")
  expect desk.text().contains("Cancel 2 (K2)?")
  expect desk.press("y").contains("4 K4 ")
  expect desk.screen.request == :decide(Ruling { slot: 1, decision: :cancel })
}

test "a list that has been scrolled down stays with its car" {
  var desk = desk_on_k2()
  desk.scan("K20 line")
  _ = desk.press(down.repeat(16))
  desk.scan("K30 line")
  expect desk.highlighted().contains("K2 ") and not desk.text().contains("K4 ")
  expect desk.press("c").contains("Cancel 2 (K2)?")
}

test "a resize keeps the first row in view, and the chosen car too if it still fits" {
  (row, screen_rows) = (each(0..8), each(9..26))
  var desk = Desk(Setup { plan: numbered_plan(30) }, "K20 line")
  _ = desk.press(down.repeat(row))
  desk.session.resize((80, screen_rows))
  in_view = cars_in_rows(desk.text())
  fits = row < in_view.size
  expect in_view[0] == 0 and cars_in_rows(desk.highlighted()) == [if fits { row } else { 0 }]
  expect desk.press("c").contains("Cancel") == fits
}

test "a and c do nothing while the screen has no room for the chosen car" {
  var desk = desk_on_k2()
  desk.scan("K4 repair")
  desk.session.resize((80, 8))
  expect not desk.press(up).contains("K4 ")
  _ = desk.press(each("a", "c"))
  expect desk.take_ruling() is none
}

// This only goes by what the screen draws, and not by the Choice.
test "only scrolling takes the list's top out of view, and keys only act on a car seen chosen" (
  seed: u64,
) {
  (home, end, page_down, wheel_on_list) = ("\x1b[H", "\x1b[F", "\x1b[6~", "\x1b[<65;20;20M")
  scrolling = [up, down, down, down.repeat(3), home, end, page_down, wheel_on_list]
  var rng = random.new(seed), desk = Desk(Setup { plan: numbered_plan(40) })
  desk.scan("K6 line, K40 repair")
  var has_scrolled = false, wait = 0s
  for _ in 0..40 {
    was_chosen = cars_in_rows(desk.highlighted()).first()
    move = rng.below(8)
    match move {
      0 | 1 => {
        keys = scrolling[rng.below(scrolling.size)]
        _ = desk.press(keys)
        if keys == up or keys.starts_with(down) { wait = 0s }
        has_scrolled = true
      }
      2 => {
        _ = desk.press(right)
        disturb(edit desk, edit rng)
        _ = desk.press(left)
      }
      3 => {
        _ = tasks.sleep(1s)
        wait -= 1s
      }
      else => disturb(edit desk, edit rng)
    }

    listed = desk.app.forecast.watch_list.map(row => row.slot)
    in_view = cars_in_rows(desk.text())
    chosen = cars_in_rows(desk.highlighted()).first()
    expect has_scrolled or in_view == listed.first_items(in_view.size)
    expect (chosen is none) == in_view.is_empty()

    // The choice only moves by itself if it has to, and the keys then wait.
    if move > 1 and was_chosen is some(slot) and chosen is not none and chosen != slot {
      expect not in_view.has(slot)
      expect not listed.has(slot) or (not has_scrolled and chosen == listed[0])
      wait = 2s
    }

    if not in_view.is_empty() and in_view[0] == listed[0] { has_scrolled = false }
    if rng.below(3) == 0 {
      message = copy desk.screen.outcome
      _ = desk.press(["a", "c"][rng.below(2)])
      if desk.take_ruling() is some(ruling) { expect ruling.slot == chosen and wait <= 0s }
      _ = desk.press("n")
      desk.screen.outcome = message
    }
  }
}
