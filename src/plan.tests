const header = "car,seats,dashboard\n"

test "columns are found by name, and others are ignored" {
  plan = Plan.parse(
    "\u{feff}dashboard,color,car,seats\r\noak,red, K1 ,\"cloth, gray\"\r\nash,blue,K2,tan\r\n"
  )
  expect plan.cars[0] == Car { id: "K1", seats: "cloth, gray", dashboard: "oak" }
  expect plan.slot_of("K2") == 1 and plan.slot_of("K3") is none
}

test "a plan that scans or notices couldn't use is refused" {
  expect Plan.parse(header) fails PlanError.no_cars
  expect Plan.parse("{header}K1,a,b\nK2,a,b\nK1,a,b\n") fails PlanError.repeated(0, 2)
  expect Plan.parse("{header}{each("K 1", "K\t1", "")},a,b\n") fails PlanError.bad_id(0)
  expect Plan.parse(
    "{header}K1,{each("\"a\nb\",c", "a,", "a,\x1b[2J")}\n"
  ) fails PlanError.bad_part(0)
  expect Plan.parse("car,seats\nK1,a\n") fails csv.RecordError { column: "dashboard", .. }
}
