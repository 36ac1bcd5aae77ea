// What the screen shows, and what each key does.
import extra/term_ui as ui
import extra/tui { Style }
import ./app { App }
import ./diagram
import ./gaps
import ./lists { Cursor }
import ./plan { Slot }
import ./words

const alarm = Style { color: :red, bold: true }

// The state of the interface.
pub data Screen {
  tab: Size = 0,
  cursor: Cursor = Cursor {},
  misplaced_row: Size = 0,
  // Why the logs couldn't be read at the last try.
  read_failure: Text? = none,
}

// This runs again after every key or timer, so change the state only inside a handler.
pub fn show(app: App, edit screen: Screen) {
  ui.with_size((columns, rows) => {
    header(app)
    advice_banner(app)
    diagram.lanes(app, max(rows / 4, 1))
    diagram.painted_order(app, columns)
    tabbed_lists(app, edit screen)
    warnings(app, screen)
    ui.key_help()
  })

  if ui.is_pressed(:char('q'), help: "quit") { ui.quit() }
}

fn header(app: App) {
  built = app.floor.cars.count(car => car.place is :built)
  ui.row(gap: 2, () => {
    ui.label("Car Sequence Watch", style: Style { bold: true })
    ui.label("Built {built} of {app.plan.cars.size}")
    ui.label(next_slot(app))
    ui.spacer()
    ui.label(scan_age(app))
  })
}

fn next_slot(app: App) -> Text {
  if not app.floor.cars.any(car => car.place is not :built and not car.is_canceled) {
    return "Plan complete"
  }

  if app.floor.last_build is none { return "Line not started" }
  "Next slot {words.countdown(gaps.countdown(app.floor, app.plant, 0, app.now))}"
}

fn scan_age(app: App) -> Text {
  last = app.last_scan else return "No scans yet"
  if last > app.now {
    "Last scan {words.minutes(last - app.now)} ahead"
  } else {
    "Last scan {words.minutes(app.now - last)} ago"
  }
}

fn advice_banner(app: App) {
  (text, color): (Text, tui.Color) = match app.advice {
    :release(lane, slot) =>
      ("RELEASE LANE {lane + 1}: {app.car_name(slot)}{release_note(app, slot)}", :green)
    :take_out(lane, slot) =>
      ("TAKE OUT OF LANE {lane + 1}: {app.car_name(slot)} is canceled", :magenta)
    :hold(slot) =>
      ("HOLD for {app.car_name(slot)}, {words.place(app.floor.cars[slot].place)}", :yellow)
    :lanes_empty => ("The lanes are empty", :usual)
  }

  style = Style { color, bold: true, reverse: true }
  ui.row(padding: (1, 0), style: style, () => ui.label(text, style: style))
}

fn release_note(app: App, released: Slot) -> Text {
  if released < app.floor.line_at { return ", which was skipped" }

  var passed = 0
  for slot in app.floor.line_at..released {
    if app.floor.is_open(slot) { passed += 1 }
  }

  if passed == 0 {
    ""
  } else {
    ", which skips {passed.with_noun("lost slot", "lost slots")}"
  }
}

fn tabbed_lists(app: App, edit screen: Screen) {
  skipped = app.watch_list.count(row => row.gap is none)
  watched = "Gaps: {app.watch_list.size - skipped}, skipped: {skipped}"
  misplaced = "Misplaced: {app.misplaced.size} of {app.floor.painted.size}"
  ignored = "Ignored lines: {app.bad_entries.size}"
  ui.autofocus("watch")
  ui.tabs("tabs", [watched, misplaced, ignored], edit screen.tab, takes_focus: false)
  match screen.tab {
    0 => lists.watch_list(app, edit screen.cursor)
    1 => lists.misplaced(app, edit screen.misplaced_row)
    else => lists.bad_entries(app)
  }
}

fn warnings(app: App, screen: Screen) {
  if screen.read_failure is some(failure) { ui.label("Out of date: {failure}", style: alarm) }
  if app.were_scans_rewritten() {
    ui.label(
      "scans.log was rewritten. A restart would forget the scans that it lost.",
      style: alarm,
    )
  }
}
