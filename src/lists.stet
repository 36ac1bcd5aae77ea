// The lists in the lower half of the screen. Each takes the focus when it appears, since the lanes
// get it while there's no list.
import extra/term_ui as ui
import extra/tui { Style }
import ./app { App }
import ./forecast { Watched }
import ./plan { Slot, slot_number }
import ./words

const slot_column = ui.TableColumn { title: "Slot", width: :fixed(6), align: :right }
const car_column = ui.TableColumn { title: "Car", width: :percent(23) }  // a VIN, on 80 columns
const body_column = ui.TableColumn { title: "Body", width: :fixed(11) }

fn empty_list(message: Str) {
  ui.label(" {message}", style: Style { dim: true })
  ui.spacer()
}

// The cursor stays on its car as rows come and go. `row` is where it goes if that car has gone.
pub data Cursor {
  slot: Slot? = none,
  row: Size = 0,
  // Whether the planner has scrolled the first row out of view.
  is_scrolled: Bool = false,
}

fn Cursor.row_in(self, rows: [Watched]) -> Size {
  rows.find_where(row => row.slot == @slot) else min(@row, max(rows.size - 1, 0))
}

// The list scrolls to wherever the cursor is. So unless the planner has scrolled, a cursor that's
// beyond the `room` rows that fit has to go to the first. Returns whether it did.
pub fn keep_top_in_view(app: App, edit cursor: Cursor, room: Size) -> Bool {
  (first, end) = ui.visible_items("watch")
  if first == 0 and cursor.row < end { cursor.is_scrolled = false }
  if cursor.is_scrolled or cursor.row_in(app.forecast.watch_list) < max(room, 1) { return false }

  cursor = Cursor {}
  true
}

pub fn watch_list(app: App, edit cursor: Cursor, room: Size) {
  rows = app.forecast.watch_list
  if rows.is_empty() {
    cursor = Cursor {}
    return empty_list("No body is missing, and no slot is skipped.")
  }

  due_column = ui.TableColumn { title: "Due in", width: :fixed(7), align: :right }
  columns = [slot_column, car_column, body_column, due_column, ui.TableColumn { title: "Outlook" }]
  current = cursor.row_in(rows)
  ui.autofocus("watch")
  selected = ui.table_list("watch", columns, rows.size, current, (at, column) => {
    row = rows[at]
    match column {
      0 => ui.label("{slot_number(row.slot)}", align: :right)
      1 => ui.label(app.plan.cars[row.slot].id)
      2 => ui.label(words.place(app.floor.cars[row.slot].place))
      3 => ui.label(row.gap.map(gap => words.countdown(gap.time_left)) else "", align: :right)
      else => outlook(app, row)
    }
  })

  if selected != current and selected >= room { cursor.is_scrolled = true }
  (cursor.slot, cursor.row) = (rows[selected].slot, selected)
}

fn outlook(app: App, row: Watched) {
  if row.gap is some(gap) {
    reason = gap.loss else return ui.label("can be repaired", style: Style { color: :green })
    ui.label("LOST: {words.loss(reason)}", style: Style { color: :red, bold: true })
  } else if app.floor.cars[row.slot].is_acknowledged {
    ui.label("skipped, acknowledged")
  } else {
    ui.label("SKIPPED, not acknowledged", style: Style { color: :yellow, bold: true })
  }
}

// The latest painted comes first.
pub fn misplaced(app: App, edit selected: Size) {
  if app.misplaced.is_empty() { return empty_list("The painted cars are in planned order.") }

  columns = [slot_column, car_column, body_column, ui.TableColumn { title: "Painted" }]
  ui.autofocus("misplaced")
  selected = ui.table_list("misplaced", columns, app.misplaced.size, selected, (row, column) => {
    car = app.misplaced[app.misplaced.size - 1 - row]
    match column {
      0 => ui.label("{slot_number(car.slot)}", align: :right)
      1 => ui.label(app.plan.cars[car.slot].id)
      2 => ui.label(words.place(app.floor.cars[car.slot].place))
      else => ui.label(car.timing.name)
    }
  })
}

pub fn bad_entries(app: App) {
  if app.bad_entries.is_empty() { return empty_list("Every line of the logs was understood.") }

  ui.autofocus("ignored")
  ui.scroll_list("ignored", app.bad_entries.size, follows_end: true, row => {
    entry = app.bad_entries[row]
    ui.label(" {entry.file} line {entry.line.number}: {entry.reason}")
    ui.label("   {entry.line.text}", style: Style { dim: true })
  })
}
