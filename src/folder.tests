import sim
import system { FakeDisk }
import tasks
import ./helpers { numbered_plan, start }
import ./plant { Plant }

with Fs, Disk, FileInfo, FileControl = FakeDisk.new()

// Returns the car if the planner would be told that it's saved.
fn try_to_cancel(slot: Size) -> Size? {
  save_ruling("shift", numbered_plan(3), Ruling { slot, decision: :cancel }, start) catch _ {
    return none
  }

  slot
}

fn restarted_app() -> App {
  var app = App.new(numbered_plan(3), Plant { lanes: 1, depth: 1, takt: 60s, travel: 0s })
  read_logs("shift", edit app)
  app
}

test "decisions that are saved at the same time are all kept" {
  io.make_folders("shift")
  slots: List<Size> = [0, 1, 2]
  saved = simulate(only: [], () => tasks.map(slots, slot => try_to_cancel(slot)))
  expect saved.all(slot => slot is not none)
  expect restarted_app().floor.cars.all(car => car.is_canceled)
}

test "a decision that was reported as saved outlasts a failing disk and a power loss" {
  io.make_folders("shift")
  saved = simulate(() => [try_to_cancel(0), try_to_cancel(1)])
  Disk.restart(Sim.below(9))

  app = restarted_app()
  expect app.ignored_lines.is_empty() and not app.floor.cars[2].is_canceled
  for slot in saved.filter_map(each_saved => each_saved) { expect app.floor.cars[slot].is_canceled }
}
