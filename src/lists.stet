// The lists of misplaced cars and ignored lines, and what they share with the watch list. Each list
// takes the focus when it appears, since the lanes get it while there's none.
import extra/term_ui as ui
import extra/tui { Style }
import ./app { App }
import ./plan { slot_number }
import ./words

pub const slot_column = ui.TableColumn { title: "Slot", width: :fixed(6), align: :right }
pub const car_column = ui.TableColumn { title: "Car", width: :percent(23) }  // a VIN, on 80 columns
pub const body_column = ui.TableColumn { title: "Body", width: :fixed(11) }

pub fn empty_list(message: Str) {
  ui.label(" {message}", style: Style { dim: true })
  ui.spacer()
}

// The latest painted comes first.
pub fn misplaced(app: App, edit selected: Size) {
  if app.misplaced.is_empty() { return empty_list("The painted cars are in planned order.") }

  columns = [slot_column, car_column, body_column, ui.TableColumn { title: "Painted" }]
  ui.autofocus("misplaced")
  selected = ui.table_list("misplaced", columns, app.misplaced.size, selected, (row, column) => {
    car = app.misplaced[app.misplaced.size - 1 - row]
    match column {
      0 => ui.label("{slot_number(car.slot)}", align: :right)
      1 => ui.label(app.plan.cars[car.slot].id)
      2 => ui.label(words.place(app.floor.cars[car.slot].place))
      else => ui.label(car.timing.name)
    }
  })
}

pub fn ignored_lines(app: App) {
  if app.ignored_lines.is_empty() { return empty_list("Every line of the logs was understood.") }

  ui.autofocus("ignored")
  ui.scroll_list("ignored", app.ignored_lines.size, follows_end: true, row => {
    ignored = app.ignored_lines[row]
    ui.label(" {ignored.log.file_name} line {ignored.line.number}: {ignored.reason}")
    ui.label("   {ignored.line.text}", style: Style { dim: true })
  })
}
