// What the screen shows, and what each key does.
import extra/term_ui as ui
import extra/tui { Style }
import ./app { App }
import ./diagram
import ./lists
import ./words

const alarm = Style { color: :red, bold: true }

// The state of the interface.
pub data Screen {
  tab: Size = 0,
  misplaced_row: Size = 0,
  // Why the logs couldn't be read at the last try.
  read_failure: Text? = none,
}

// This runs again after every key or timer, so change the state only inside a handler.
pub fn show(app: App, edit screen: Screen, now: Moment) {
  ui.with_size((columns, rows) => {
    header(app, now)
    diagram.lanes(app, max(rows / 4, 1))
    diagram.painted_order(app, columns)
    tabbed_lists(app, edit screen)
    warnings(app, screen)
    ui.key_help()
  })

  if ui.is_pressed(:char('q'), help: "quit") { ui.quit() }
}

fn header(app: App, now: Moment) {
  built = app.floor.cars.count(car => car.place is :built)
  ui.row(gap: 3, () => {
    ui.label("Car Sequence Watch", style: Style { bold: true })
    ui.label("Built {built} of {app.plan.cars.size}")
    ui.spacer()
    ui.label(scan_age(app, now))
  })
}

fn scan_age(app: App, now: Moment) -> Text {
  last = app.last_scan else return "No scans yet"
  if last > now {
    "Last scan {words.minutes(last - now)} ahead"
  } else {
    "Last scan {words.minutes(now - last)} ago"
  }
}

fn tabbed_lists(app: App, edit screen: Screen) {
  misplaced = "Misplaced: {app.misplaced.size} of {app.floor.painted.size}"
  ignored = "Ignored lines: {app.bad_entries.size}"
  ui.tabs("tabs", [misplaced, ignored], edit screen.tab, takes_focus: false)
  match screen.tab {
    0 => lists.misplaced(app, edit screen.misplaced_row)
    else => lists.bad_entries(app)
  }
}

fn warnings(app: App, screen: Screen) {
  if screen.read_failure is some(failure) { ui.label("Out of date: {failure}", style: alarm) }
  if app.were_scans_rewritten() {
    ui.label(
      "scans.log was rewritten. A restart would forget the scans that it lost.",
      style: alarm,
    )
  }
}
