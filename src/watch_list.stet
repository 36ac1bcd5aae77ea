// The list of gaps and skipped cars, the keys that decide on one, and the questions that they ask.
import extra/term_ui as ui
import extra/tui { Style }
import ./app { App }
import ./forecast { Watched }
import ./lists { body_column, car_column, empty_list, slot_column }
import ./logs { Ruling }
import ./plan { Slot, slot_number }
import ./screen { Screen, unlisted }
import ./words

// The cursor stays on its car as rows come and go. `row` is where it goes if that car has gone.
pub data Cursor {
  slot: Slot? = none,
  row: Size = 0,
  // Whether the planner has scrolled the first row out of view.
  is_scrolled: Bool = false,
}

fn Cursor.row_in(self, rows: [Watched]) -> Size {
  rows.find_where(row => row.slot == @slot) else min(@row, max(rows.size - 1, 0))
}

// This needs no handler, since it does nothing the second time.
pub fn let_go_of_unlisted(app: App, edit screen: Screen) {
  if screen.cursor.slot is some(slot) and not app.is_listed(slot) {
    screen.cursor.slot = none
    screen.start_wait()
  }

  if screen.confirming is some(ruling) and not app.is_listed(ruling.slot) {
    screen.outcome = unlisted(app, ruling.slot)
    screen.confirming = none
  }
}

// `room` is how many of its rows fit.
pub fn show(app: App, edit screen: Screen, room: Size) {
  if keep_top_in_view(app, edit screen.cursor, room) { screen.start_wait() }
  draw_rows(app, edit screen.cursor, room)
  if Clock.monotonic() < screen.wait_ends {
    refuse_decision_keys(edit screen, "The list has changed")
  } else if room == 0 {
    refuse_decision_keys(edit screen, "The list is out of view")
  } else {
    decision_keys(app, edit screen)
  }
}

// The list scrolls to wherever the cursor is. So unless the planner has scrolled, a cursor that's
// beyond the `room` rows that fit has to go to the first. Returns whether it did.
fn keep_top_in_view(app: App, edit cursor: Cursor, room: Size) -> Bool {
  (first, end) = ui.visible_items("watch")
  if first == 0 and cursor.row < end { cursor.is_scrolled = false }
  if cursor.is_scrolled or cursor.row_in(app.forecast.watch_list) < max(room, 1) { return false }

  cursor = Cursor {}
  true
}

fn draw_rows(app: App, edit cursor: Cursor, room: Size) {
  rows = app.forecast.watch_list
  if rows.is_empty() {
    cursor = Cursor {}
    return empty_list("No body is missing, and no slot is skipped.")
  }

  due_column = ui.TableColumn { title: "Due in", width: :fixed(7), align: :right }
  columns = [slot_column, car_column, body_column, due_column, ui.TableColumn { title: "Outlook" }]
  current = cursor.row_in(rows)
  ui.autofocus("watch")
  selected = ui.table_list("watch", columns, rows.size, current, (at, column) => {
    row = rows[at]
    match column {
      0 => ui.label("{slot_number(row.slot)}", align: :right)
      1 => ui.label(app.plan.cars[row.slot].id)
      2 => ui.label(words.place(app.floor.cars[row.slot].place))
      3 => ui.label(row.gap.map(gap => words.countdown(gap.time_left)) else "", align: :right)
      else => outlook(app, row)
    }
  })

  if selected != current and selected >= room { cursor.is_scrolled = true }
  (cursor.slot, cursor.row) = (rows[selected].slot, selected)
}

fn outlook(app: App, row: Watched) {
  if row.gap is some(gap) {
    reason = gap.loss else return ui.label("can be repaired", style: Style { color: :green })
    ui.label("LOST: {words.loss(reason)}", style: Style { color: :red, bold: true })
  } else if app.floor.cars[row.slot].is_acknowledged {
    ui.label("skipped, acknowledged")
  } else {
    ui.label("SKIPPED, not acknowledged", style: Style { color: :yellow, bold: true })
  }
}

fn refuse_decision_keys(edit screen: Screen, reason: Str) {
  if ui.is_pressed(:char('a')) or ui.is_pressed(:char('c')) {
    screen.outcome = :failed("{reason}, so that key did nothing.")
  }
}

// Acknowledging a skip only records what has happened. The others can't be undone, so they ask
// first.
fn decision_keys(app: App, edit screen: Screen) {
  slot = screen.cursor.slot else return
  skip = Ruling { slot, decision: :skip }
  if not app.floor.is_skipped(slot) {
    if ui.is_pressed(:char('a'), help: "skip this slot") { screen.confirming = skip }
  } else if not app.floor.cars[slot].is_acknowledged {
    if ui.is_pressed(:char('a'), help: "acknowledge") { screen.request = :decide(skip) }
  }

  if ui.is_pressed(:char('c'), help: "cancel car") {
    screen.confirming = Ruling { slot, decision: :cancel }
  }
}

pub fn confirm(app: App, edit screen: Screen, ruling: Ruling) {
  (title, consequence) = match ruling.decision {
    :skip => ("Skip", "The line won't wait for it. It stays listed until it's built or canceled.")
    :cancel => ("Cancel", "It won't be built, and it leaves the list. This can't be undone.")
  }

  ui.dialog("confirm", "{title} {app.car_name(ruling.slot)}?", () => {
    ui.text(consequence)
    if ui.is_pressed(:char('y'), help: "yes") {
      screen.request = :decide(ruling)
      screen.confirming = none
    }

    if ui.is_pressed(:char('n'), help: "no") or ui.is_pressed(:escape) { screen.confirming = none }
    ui.key_help()
  })
}
