// The header at the top of the screen, and the warnings and messages at its foot.
import extra/term_ui as ui
import extra/tui { Style }
import ./app { App }
import ./gaps
import ./screen { Screen }
import ./words

const alarm = Style { color: :red, bold: true }

const message_time = 5s

pub fn header(app: App) {
  built = app.floor.cars.count(car => car.place is :built)
  ui.row(gap: 2, () => {
    ui.label("Car Sequence Watch", style: Style { bold: true })
    ui.label("Built {built} of {app.plan.cars.size}")
    ui.label(next_slot(app))
    ui.spacer()
    ui.label(scan_age(app))
  })
}

fn next_slot(app: App) -> Text {
  if not app.floor.cars.any(car => car.place is not :built and not car.is_canceled) {
    return "Plan complete"
  }

  if app.floor.line_at == 0 { return "Line not started" }
  "Next slot {words.countdown(gaps.next_due(app.floor, app.plant, app.now))}"
}

fn scan_age(app: App) -> Text {
  last = app.counted_scans.last()?.scan.time else return "No scans yet"
  if last > app.now {
    "Last scan {words.minutes(last - app.now)} ahead"
  } else {
    "Last scan {words.minutes(app.now - last)} ago"
  }
}

pub fn warnings(app: App, screen: Screen) {
  if screen.read_failure is some(failure) { ui.label("Out of date: {failure}", style: alarm) }
  if app.has_missing_lines() {
    ui.label("A log was rewritten. A restart would forget any lines that it lost.", style: alarm)
  }

  if app.future_scan() is some(scan) {
    line = "scans.log line {scan.line_number}"
    ui.label("{line} is dated in the future, so countdowns may stand still.", style: alarm)
  }
}

// A failure stays until the next request, so that it isn't missed.
pub fn outcome_line(edit screen: Screen) {
  match screen.outcome {
    some(:done(text)) => {
      ui.label(text, style: Style { color: :green })
      if ui.after(text, message_time) { screen.outcome = none }
    }
    some(:failed(text) | :in_doubt(text)) => ui.text(text, style: alarm)
    none => {}
  }
}
