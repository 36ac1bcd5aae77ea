// What the screen shows, and what each key does.
import extra/term_ui as ui
import extra/tui { Style }
import ./app { App }
import ./diagram
import ./words

const alarm = Style { color: :red, bold: true }

// The state of the interface.
pub data Screen {
  // Why the logs couldn't be read at the last try.
  read_failure: Text? = none,
}

// This runs again after every key or timer, so change the state only inside a handler.
pub fn show(app: App, screen: Screen, now: Moment) {
  ui.with_size((_, rows) => {
    header(app, now)
    diagram.lanes(app, max(rows / 4, 1))
    ui.spacer()
    warnings(app, screen)
    ui.key_help()
  })

  if ui.is_pressed(:char('q'), help: "quit") { ui.quit() }
}

fn header(app: App, now: Moment) {
  built = app.floor.cars.count(car => car.place is :built)
  ui.row(gap: 3, () => {
    ui.label("Car Sequence Watch", style: Style { bold: true })
    ui.label("Built {built} of {app.plan.cars.size}")
    ui.spacer()
    ui.label(scan_age(app, now))
  })
}

fn scan_age(app: App, now: Moment) -> Text {
  last = app.last_scan else return "No scans yet"
  if last > now {
    "Last scan {words.minutes(last - now)} ahead"
  } else {
    "Last scan {words.minutes(now - last)} ago"
  }
}

fn warnings(app: App, screen: Screen) {
  if screen.read_failure is some(failure) { ui.label("Out of date: {failure}", style: alarm) }
  if app.were_scans_rewritten() {
    ui.label(
      "scans.log was rewritten. A restart would forget the scans that it lost.",
      style: alarm,
    )
  }
}
