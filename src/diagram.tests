import random
import ./desk { Desk, Setup, down, left, right, small, up, usual }
import ./helpers { numbered_plan }

// Ten lanes have 14 bodies each, and lane 10 is the one to release.
fn desk_with_long_lanes() -> Desk {
  var desk = Desk(Setup { plan: numbered_plan(200), lanes: 10, depth: 15 })
  for slot in 0..140 { desk.scan("K{slot + 1} lane {10 - slot % 10}") }
  desk
}

// The number after LANE in a line of advice.
fn named_lane(line: Str) -> Int? { (try line.cut_text("LANE ").1).cut(':').0.to_int() }

// A lane's row

test "the lanes are drawn front first, with their free places" {
  var desk = Desk(small, "K2 line, K4 lane 1, K1 lane 1, K5 paint, K3 paint")
  desk.now += 75s
  text = desk.text()
  expect text.contains("Built 1 of 12") and text.contains("Last scan 1:15 ago")
  expect text.contains("Lane 1 │ 4 1* · │ 2/3") and text.contains("Lane 2 │ · · · │ 0/3")
  expect text.contains("Arriving 5 3")
}

test "a lane with too many bodies shows them all" {
  var desk = Desk(small, "K1 lane 1, K2 lane 1, K3 lane 1, K4 lane 1")
  expect desk.text().contains("1 2 3 4 │ 4/3 overfull: was a scan missed?")
}

test "a long lane makes room for the entry mark" {
  var desk = desk_with_long_lanes()
  desk.scan("K141 lane 10, K1 line, K142 paint")
  expect desk.text().contains("Lane 10 │ 11 21 31 41 51 61 … 141 │ 14/15 ← enter")
}

test "a lane of any length shows its last body, its count and all the front bodies that fit" (
  seed: u64,
) {
  var rng = random.new(seed)
  (depth, count) = (1 + rng.below(30), rng.below(31))
  (car_count, body_width) = [(99, 5), (100, 6), (1000, 7)][rng.below(3)]
  var desk = Desk(Setup { plan: numbered_plan(car_count), lanes: 1 + rng.below(12), depth })
  bodies = List.filled_by(count, slot => "{slot + 1}")
  for body in bodies { desk.scan("K{body} lane 1") }

  narrowest = 50 + rng.below(100)
  for columns in narrowest..narrowest + body_width {
    desk.session.resize((columns, 24))
    text = desk.frame().text()
    [_, _, places, ending, _] =
      text.lines()[4].split_text("│").list() else panic("it's cut: {text}")
    expect ending.starts_with(" {count}/{depth}") and not ending.contains("…")
    expect ending.contains("overfull") == (count > depth)

    // The last column is kept for a scroll bar.
    spare = ending.char_count() - ending.replace("┃", "").trim_end().size - 1
    drawn = places.words().map(word => copy word)
    if drawn.find("…") is some(front) {
      expect drawn == bodies[..front] + ["…", bodies[count - 1]]
      expect spare < body_width
      expect places.trim_suffix(" ").char_count() + spare < count * body_width
    } else {
      expect drawn == bodies + List.filled(drawn.size - count, "·")
      expect drawn.size == max(depth, count) or (drawn.size < depth and spare < body_width)
    }
  }
}

// Keeping the advised lanes in view

test "a large plant's recommended lane is in view, with its last body and its count" {
  var desk = desk_with_long_lanes()
  text = desk.text()
  expect text.contains("RELEASE LANE 10: 1 (K1)")
  expect text.contains("◀ Lane 10 │ 1 11 21 31 41 51 61 71 … 131 │ 14/15")
}

test "the lanes to release and to enter are both in view, if they fit together" {
  var desk = Desk(Setup { lanes: 20 }, "K1 lane 6, K2 lane 9, K4 repair, K3 paint")
  expect desk.entry_line() == "ENTER LANE 9: 3 (K3)"
  expect desk.text().contains("◀ Lane 6 ") and desk.text().contains("Lane 9 ")
  desk.scan("K2 lane 20")
  expect desk.entry_line() == "ENTER LANE 9: 3 (K3)" and desk.text().contains("Lane 9 ")

  desk = Desk(Setup { lanes: 20 }, "K1 lane 6, K2 lane 9, K4 repair, K3 paint, K2 lane 20")
  expect desk.entry_line() == "ENTER LANE 20: 3 (K3)" and desk.text().contains("◀ Lane 6 ")

  desk.session.resize((80, 12))
  expect desk.release_line() == "RELEASE LANE 6: 1 (K1)"
  expect desk.entry_line() == "ENTER LANE 20: 3 (K3)"
  expect desk.text().contains("◀ Lane 6 ") and desk.text().contains("4 K4 in repair")
}

test "a screen that grows draws all the lanes that fit, with both advised ones" {
  (lanes, from, to) = (each(12, 20), each(12, 20, 28), each(44, 50))
  var desk = Desk(Setup { lanes }, "K1 lane 10, K3 lane 10, K2 paint")
  desk.session.resize((80, from))
  expect desk.shows_all(["◀ Lane 10", "ENTER LANE 1:"])
  desk.session.resize((80, to))
  text = desk.text()
  expect text.count(" Lane ") == to / 4 and text.contains("◀ Lane 10") and text.contains("← enter")
}

test "until Tab is pressed, the lane that the advice names is in view" (seed: u64) {
  (page_up, page_down, wheel_on_lanes) = ("\x1b[5~", "\x1b[6~", "\x1b[<65;20;5M")
  keys = [up, down, left, right, page_up, page_down, wheel_on_lanes]
  var rng = random.new(seed), next = 1
  var desk = Desk(Setup { plan: numbered_plan(40), lanes: 12, depth: 3 })
  for _ in 0..30 {
    match rng.below(7) {
      0 | 1 => desk.scan("K{next + rng.below(4) / 3} lane {1 + rng.below(12)}")
      2 => {
        desk.scan("K{next} line")
        next += 1
      }
      3 => desk.decide("K{next} cancel")
      4 => desk.session.resize((80, 12 + rng.below(40)))
      else => desk.session.send_keys(keys[rng.below(keys.size)])
    }

    text = desk.text()
    for lane in 1..=12 {
      expect text.contains("◀ Lane {lane} ") == text.contains("LANE {lane}:")
    }
  }
}

test "just the lane that ENTER names is marked, and it's in view if it fits" (seed: u64) {
  (page_down, wheel_on_lanes) = ("\x1b[6~", "\x1b[<65;20;5M")
  keys = [up, down, left, right, page_down, wheel_on_lanes]
  var rng = random.new(seed), desk = Desk(Setup { lanes: 12, depth: 2 })
  for _ in 0..30 {
    car = "K{1 + rng.below(6)}"
    match rng.below(12) {
      0..=3 => desk.scan("{car} lane {1 + rng.below(12)}")
      4 | 5 => desk.scan("{car} paint")
      6 => desk.scan("{car} line")
      7 => desk.decide("{car} cancel")
      8 | 9 => desk.session.resize((80, 12 + rng.below(40)))
      else => desk.session.send_keys(keys[rng.below(keys.size)])
    }

    text = desk.text()
    lines = text.lines()
    (released, entered) = (named_lane(lines[1]), named_lane(lines[2]))
    rows = lines.filter(line => line.contains(" Lane "))
    for lane in 1..=12 {
      if rows.first_where(line => line.contains(" Lane {lane} ")) is some(row) {
        expect row.contains("◀") == (released == lane)
        expect row.contains("← enter") == (entered == lane)
      } else {
        expect released != lane
        expect entered != lane or (released is some(other) and (other - lane).abs() >= rows.size)
      }
    }
  }
}

// Scrolling the lanes after Tab

test "Tab moves to the lanes if they don't all fit, so that they can be scrolled" {
  var desk = Desk(Setup { ..small, lanes: 9 }, "K3 line")
  expect not desk.press(down).contains("Lane 7") and desk.screen.choice.slot == 1
  expect desk.press("\t{down}").contains("Lane 7")
}

test "Tab lets the advised lane be scrolled away, until Tab or a new list ends that" {
  (has_list, comes_back_by_tab) = (each(false, true), each(false, true))
  var desk = desk_with_long_lanes()
  if has_list { desk.scan("K150 repair") }
  expect desk.press(up).contains("◀ Lane 10")
  expect not desk.press("{each("\t", "\x1b[Z")}{up}").contains("◀ Lane 10")

  // A question only borrows the focus.
  expect desk.press("c").contains("Cancel 150") == has_list
  expect not desk.press("n").contains("◀ Lane 10")

  desk.scan("K999 paint")
  keys = if comes_back_by_tab { "\t" } else { "{right}{right}" }
  expect desk.press(keys).contains("◀ Lane 10")
  expect desk.press("{left}{up}").contains("◀ Lane 10")
}

test "Tab lets the lane to enter be scrolled away" {
  var desk = Desk(Setup { lanes: 20 }, "K1 repair, K2 lane 20, K3 paint")
  expect desk.press(up).contains("← enter")
  expect not desk.press("\t{up}").contains("← enter")
  expect desk.press("\t").contains("← enter")
}

test "a Tab that didn't reach the lanes doesn't let the advised one out of view" {
  var desk = desk_with_long_lanes()
  if each(false, true) { desk.scan("K150 repair") }
  desk.session.resize((80, 50))
  _ = desk.press("\t")
  desk.session.resize((80, 24))
  expect desk.text().contains("◀ Lane 10")
  expect not desk.press("\t{up}").contains("◀ Lane 10")
}

// The painted order

test "only the late car is marked as misplaced" {
  var desk = Desk(small, "K1 paint, K2 repair, K3 paint, K4 paint, K5 paint, K2 paint, K6 paint")
  text = desk.text()
  expect text.contains("1 3 4 5 <2 6") and text.contains("Misplaced: 1 of 6")
  expect desk.press(right).contains("2 K2 arriving late")
}

test "an early car and a late one are marked, and the one painted last is listed first" {
  var desk = Desk(usual, "K1 paint, K8 paint, K3 paint, K4 paint, K5 paint, K2 paint, K6 paint")
  expect desk.shows_all(["1 8> 3 4 5 <2 6", "Misplaced: 2 of 7"])
  expect desk.press(right).contains("2 K2 arriving late\n8 K8 arriving early")
}
