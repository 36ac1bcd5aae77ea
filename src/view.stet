// What the screen shows, and what each key does.
import extra/term_ui as ui
import ./app { App }

// This runs again after every key or timer, so change the state only inside a handler.
pub fn show(app: App) {
  ui.label("Car Sequence Watch  {app.plan.cars.size} planned")
  ui.spacer()
  if ui.is_pressed(:char('q'), help: "quit") { ui.quit() }
  ui.key_help()
}
