import ./desk { Desk, Setup, down, left, right, small, up }
import ./plan { Plan }

// The rows

test "a missing body's countdown runs until its gap is lost" {
  var desk = Desk(small, "K1 line, K2 lane 1, K3 repair, K4 lane 1")
  expect desk.text().contains("3 K3 in repair 2:00 can be repaired")
  desk.now += 45s
  text = desk.text()
  expect text.contains("3 K3 in repair 1:15 LOST: can't arrive in time")
  expect text.contains("Next slot 0:15")
}

test "a gap that the lanes have lost says why" {
  (scans, row) = each(
    ("K3 lane 1, K1 lane 1", "1 K1 in lane 1 0:00 LOST: stuck behind 3"),
    ("K1 out, K2 lane 1, K3 lane 2", "1 K1 taken out 0:00 LOST: every lane has a later car"),
    (
      "K2 paint, K3 paint, K4 paint, K5 paint",
      "1 K1 not painted 0:00 LOST: the lanes will fill first",
    ),
  )

  var desk = Desk(small, scans)
  expect desk.text().contains(row)
}

test "80 columns show a whole VIN beside the longest outlook" {
  vin = "WVWZZZ1JZXW0000"
  var cars = "car,seats,dashboard\n"
  for number in 1..=12 { cars.add("{vin}{number.zero_pad(2)},S,D\n") }
  var desk = Desk(Setup { ..small, plan: Plan.parse(cars), lanes: 1 }, "{vin}12 lane 1")
  expect desk.text().contains("1 {vin}01 not painted 0:00 LOST: every lane has a later car")
}

test "a skipped car is listed wherever its body is, until it's built" {
  var desk = Desk(small, "K2 line")
  expect desk.text().contains("1 K1 not painted SKIPPED")
  desk.scan("K1 paint, K1 lane 2, K3 line")
  expect desk.text().contains("1 K1 in lane 2 SKIPPED")
  desk.scan("K1 line")
  expect desk.text().contains("Gaps: 0, skipped: 0")
}

// The keys and questions

test "a skipped slot is acknowledged at once, but a gap is only skipped after y" {
  var desk = Desk(small, "K2 line, K3 repair")
  _ = desk.press("a")
  expect desk.screen.request.take() == :decide(Ruling { slot: 0, decision: :skip })
  expect desk.press("{down}a").contains("Skip 3 (K3)?")
  expect not desk.press("n").contains("Skip 3") and desk.screen.request is none
  _ = desk.press("ay")
  expect desk.screen.request == :decide(Ruling { slot: 2, decision: :skip })
}

test "y answers for the car that was asked about, even if others have left the list" {
  var desk = Desk(small, "K4 line")
  expect desk.press("{down}c").contains("Cancel 2 (K2)?")
  desk.scan("K1 line")
  _ = desk.press("y")
  expect desk.screen.request == :decide(Ruling { slot: 1, decision: :cancel })
}

test "nothing can be decided while the watch list is hidden or empty" {
  var desk = Desk(small, "K2 line")
  _ = desk.press("{right}acy")
  desk.scan("K1 line")
  _ = desk.press("{left}acy")
  expect desk.screen.request is none
}
