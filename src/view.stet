// What the screen shows, and what each key does.
import extra/term_ui as ui
import extra/tui { Style }
import ./app { App }
import ./banners
import ./diagram
import ./gaps
import ./lists { Cursor }
import ./logs { Ruling }
import ./plan { Slot }
import ./words

const alarm = Style { color: :red, bold: true }

const message_time = 5s

// For this long after the chosen car has left the list or the view, a key may still be meant for
// it.
const time_to_notice = 2s

// A shorter screen leaves out the painted order, so that the lists still have room.
const rows_for_everything = 20

// The tabs and a list's heading.
const rows_above_list = 2

// What the planner has asked for, which main carries out.
pub type Request = decide(Ruling) | save_notices

pub type Outcome = done(Text) | failed(Text) | in_doubt(Text)

// Says why nothing can be decided for a car that has left the list.
pub fn unlisted(app: App, slot: Slot) -> Outcome {
  car = app.floor.cars[slot]
  reason = if car.place is :built {
    "is already built"
  } else if car.is_canceled {
    "is already canceled"
  } else {
    "no longer has a gap"
  }

  :failed("Not saved: {app.car_name(slot)} {reason}, so it has left the list.")
}

// The state of the interface.
pub data Screen {
  tab: Size = 0,
  cursor: Cursor = Cursor {},
  // Until then, the keys that decide on a car are refused.
  wait_ends: MonotonicTime = MonotonicTime.distant_past(),
  misplaced_row: Size = 0,
  has_tabbed_to_lanes: Bool = false,
  confirming: Ruling? = none,
  request: Request? = none,
  outcome: Outcome? = none,
  are_notices_current: Bool = true,
  // Why the logs couldn't be read at the last try.
  read_failure: Text? = none,
}

fn Screen.start_wait(edit self) { @wait_ends = Clock.monotonic() + time_to_notice }

// This runs again after every key or timer, so change the state only inside a handler.
pub fn show(app: App, edit screen: Screen) {
  let_go_of_unlisted(app, edit screen)
  ui.intercept_keys(event => {
    if event is :key(:up | :down, _) { screen.wait_ends = MonotonicTime.distant_past() }
    false
  })

  ui.with_size((_, rows) => {
    header(app)
    banners.release(app)
    banners.entry(app)
    diagrams_and_lists(app, edit screen, rows)
    warnings(app, screen)
    outcome_line(edit screen)
    ui.row(() => {
      ui.key_help()
      ui.spacer()
      ui.label("↑↓ car  ←→ list", style: Style { dim: true })
    })
  })

  save_help = if screen.are_notices_current { "save notices" } else { "save NEW notices" }
  if ui.is_pressed(:char('s'), help: save_help) { screen.request = :save_notices }
  if ui.is_pressed(:char('q'), help: "quit") { ui.quit() }
  if screen.confirming is some(ruling) { confirm(app, edit screen, ruling) }
}

// These share the rows that the advice and the messages leave. The lanes give way, so that a list
// can show one of its own.
fn diagrams_and_lists(app: App, edit screen: Screen, screen_rows: Size) {
  ui.with_size((columns, rows) => {
    shows_painted = screen_rows >= rows_for_everything
    room = rows - rows_above_list - if shows_painted { diagram.painted_order_rows } else { 0 }
    layout = diagram.LaneLayout.new(columns, room - 1, max_lanes: screen_rows / 4)
    follow_tab_key(edit screen, lanes_scroll: app.floor.lanes.size > layout.lane_rows)
    diagram.lanes(app, layout, screen.has_tabbed_to_lanes)
    if shows_painted { diagram.painted_order(app, columns) }
    tabbed_lists(app, edit screen, room: max(room - layout.height(app.floor.lanes.size), 0))
  })
}

// This needs no handler, since it does nothing the second time.
fn let_go_of_unlisted(app: App, edit screen: Screen) {
  if screen.cursor.slot is some(slot) and not app.is_listed(slot) {
    screen.cursor.slot = none
    screen.start_wait()
  }

  if screen.confirming is some(ruling) and not app.is_listed(ruling.slot) {
    screen.outcome = unlisted(app, ruling.slot)
    screen.confirming = none
  }
}

// The focus alone doesn't tell whether Tab was pressed, since the lanes get it while there's no
// list.
fn follow_tab_key(edit screen: Screen, lanes_scroll: Bool) {
  if not lanes_scroll { screen.has_tabbed_to_lanes = false }
  if screen.confirming is not none { return }

  are_lanes_focused = ui.has_focus("lanes")
  if ui.has_changed("lanes' focus", "{are_lanes_focused}") and not are_lanes_focused {
    screen.has_tabbed_to_lanes = false
  }

  ui.intercept_keys(event => {
    if event is :key(:tab, _) { screen.has_tabbed_to_lanes = not screen.has_tabbed_to_lanes }
    false
  })
}

fn header(app: App) {
  built = app.floor.cars.count(car => car.place is :built)
  ui.row(gap: 2, () => {
    ui.label("Car Sequence Watch", style: Style { bold: true })
    ui.label("Built {built} of {app.plan.cars.size}")
    ui.label(next_slot(app))
    ui.spacer()
    ui.label(scan_age(app))
  })
}

fn next_slot(app: App) -> Text {
  if not app.floor.cars.any(car => car.place is not :built and not car.is_canceled) {
    return "Plan complete"
  }

  if app.floor.line_at == 0 { return "Line not started" }
  "Next slot {words.countdown(gaps.next_due(app.floor, app.plant, app.now))}"
}

fn scan_age(app: App) -> Text {
  last = app.counted_scans.last()?.scan.time else return "No scans yet"
  if last > app.now {
    "Last scan {words.minutes(last - app.now)} ahead"
  } else {
    "Last scan {words.minutes(app.now - last)} ago"
  }
}

fn tabbed_lists(app: App, edit screen: Screen, room: Size) {
  skipped = app.forecast.watch_list.count(row => row.gap is none)
  watched = "Gaps: {app.forecast.watch_list.size - skipped}, skipped: {skipped}"
  misplaced = "Misplaced: {app.misplaced.size} of {app.floor.painted.size}"
  ignored = "Ignored lines: {app.bad_entries.size}"
  ui.tabs("tabs", [watched, misplaced, ignored], edit screen.tab, takes_focus: false)
  match screen.tab {
    0 => watch_list(app, edit screen, room)
    1 => lists.misplaced(app, edit screen.misplaced_row)
    else => lists.bad_entries(app)
  }
}

// `room` is how many of its rows fit.
fn watch_list(app: App, edit screen: Screen, room: Size) {
  if lists.keep_top_in_view(app, edit screen.cursor, room) { screen.start_wait() }
  lists.watch_list(app, edit screen.cursor, room)
  if Clock.monotonic() < screen.wait_ends {
    refuse_decision_keys(edit screen, "The list has changed")
  } else if room == 0 {
    refuse_decision_keys(edit screen, "The list is out of view")
  } else {
    decision_keys(app, edit screen)
  }
}

fn refuse_decision_keys(edit screen: Screen, reason: Str) {
  if ui.is_pressed(:char('a')) or ui.is_pressed(:char('c')) {
    screen.outcome = :failed("{reason}, so that key did nothing.")
  }
}

// Acknowledging a skip only records what has happened. The others can't be undone, so they ask
// first.
fn decision_keys(app: App, edit screen: Screen) {
  slot = screen.cursor.slot else return
  skip = Ruling { slot, decision: :skip }
  if not app.floor.is_skipped(slot) {
    if ui.is_pressed(:char('a'), help: "skip this slot") { screen.confirming = skip }
  } else if not app.floor.cars[slot].is_acknowledged {
    if ui.is_pressed(:char('a'), help: "acknowledge") { screen.request = :decide(skip) }
  }

  if ui.is_pressed(:char('c'), help: "cancel car") {
    screen.confirming = Ruling { slot, decision: :cancel }
  }
}

fn confirm(app: App, edit screen: Screen, ruling: Ruling) {
  (title, consequence) = match ruling.decision {
    :skip => ("Skip", "The line won't wait for it. It stays listed until it's built or canceled.")
    :cancel => ("Cancel", "It won't be built, and it leaves the list. This can't be undone.")
  }

  ui.dialog("confirm", "{title} {app.car_name(ruling.slot)}?", () => {
    ui.text(consequence)
    if ui.is_pressed(:char('y'), help: "yes") {
      screen.request = :decide(ruling)
      screen.confirming = none
    }

    if ui.is_pressed(:char('n'), help: "no") or ui.is_pressed(:escape) { screen.confirming = none }
    ui.key_help()
  })
}

// A failure stays until the next request, so that it isn't missed.
fn outcome_line(edit screen: Screen) {
  match screen.outcome {
    some(:done(text)) => {
      ui.label(text, style: Style { color: :green })
      if ui.after(text, message_time) { screen.outcome = none }
    }
    some(:failed(text) | :in_doubt(text)) => ui.text(text, style: alarm)
    none => {}
  }
}

fn warnings(app: App, screen: Screen) {
  if screen.read_failure is some(failure) { ui.label("Out of date: {failure}", style: alarm) }
  if app.has_log_lost_lines() {
    ui.label("A log was rewritten. A restart would forget any lines that it lost.", style: alarm)
  }

  if app.future_scan() is some(scan) {
    line = "scans.log line {scan.line_number}"
    ui.label("{line} is dated in the future, so countdowns may stand still.", style: alarm)
  }
}
