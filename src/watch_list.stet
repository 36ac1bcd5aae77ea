// The list of gaps and skipped cars, the keys that decide on one, and the questions that they ask.
import extra/term_ui as ui
import extra/tui { Style }
import ./app { App }
import ./choice { Choice }
import ./forecast { Watched }
import ./lists { body_column, car_column, empty_list, slot_column }
import ./logs { Ruling }
import ./plan { slot_number }
import ./screen { Screen, unlisted }
import ./words

// Call this whichever list is shown, since a car can leave while the watch list is hidden.
pub fn follow_changes(app: App, edit screen: Screen) {
  screen.choice.let_go_of_unlisted(app.forecast.watch_list, Clock.monotonic())
  if screen.confirming is some(ruling) and not app.is_listed(ruling.slot) {
    screen.outcome = unlisted(app, ruling.slot)
    screen.confirming = none
  }

  // A planner who presses an arrow has seen the list as it is now.
  ui.intercept_keys(event => {
    if event is :key(:up | :down, _) { screen.choice.end_wait() }
    false
  })
}

// `room` is how many of its rows fit.
pub fn show(app: App, edit screen: Screen, room: Size) {
  now = Clock.monotonic()
  screen.choice.keep_top_in_view(app.forecast.watch_list, ui.visible_items("watch"), room, now)
  draw_rows(app, edit screen.choice, room)
  if screen.choice.is_waiting(now) {
    refuse_decision_keys(edit screen, "The list has changed")
  } else if room == 0 {
    refuse_decision_keys(edit screen, "The list is out of view")
  } else {
    decision_keys(app, edit screen)
  }
}

fn draw_rows(app: App, edit choice: Choice, room: Size) {
  rows = app.forecast.watch_list
  if rows.is_empty() {
    choice.return_to_top()
    return empty_list("No body is missing, and no slot is skipped.")
  }

  due_column = ui.TableColumn { title: "Due in", width: :fixed(7), align: :right }
  columns = [slot_column, car_column, body_column, due_column, ui.TableColumn { title: "Outlook" }]
  current = choice.row_in(rows)
  ui.autofocus("watch")
  selected = ui.table_list("watch", columns, rows.size, current, (at, column) => {
    row = rows[at]
    match column {
      0 => ui.label("{slot_number(row.slot)}", align: :right)
      1 => ui.label(app.plan.cars[row.slot].id)
      2 => ui.label(words.place(app.floor.cars[row.slot].place))
      3 => ui.label(row.gap.map(gap => words.countdown(gap.time_left)) else "", align: :right)
      else => outlook(app, row)
    }
  })

  choice.select(rows, selected, room)
}

fn outlook(app: App, row: Watched) {
  if row.gap is some(gap) {
    reason = gap.loss else return ui.label("can be repaired", style: Style { color: :green })
    ui.label("LOST: {words.loss(reason)}", style: Style { color: :red, bold: true })
  } else if app.floor.cars[row.slot].is_acknowledged {
    ui.label("skipped, acknowledged")
  } else {
    ui.label("SKIPPED, not acknowledged", style: Style { color: :yellow, bold: true })
  }
}

fn refuse_decision_keys(edit screen: Screen, reason: Str) {
  if ui.is_pressed(:char('a')) or ui.is_pressed(:char('c')) {
    screen.outcome = :failed("{reason}, so that key did nothing.")
  }
}

// Acknowledging a skip only records what has happened. The others can't be undone, so they ask
// first.
fn decision_keys(app: App, edit screen: Screen) {
  slot = screen.choice.slot else return
  skip = Ruling { slot, decision: :skip }
  if not app.floor.is_skipped(slot) {
    if ui.is_pressed(:char('a'), help: "skip this slot") { screen.confirming = skip }
  } else if not app.floor.cars[slot].is_acknowledged {
    if ui.is_pressed(:char('a'), help: "acknowledge") { screen.request = :decide(skip) }
  }

  if ui.is_pressed(:char('c'), help: "cancel car") {
    screen.confirming = Ruling { slot, decision: :cancel }
  }
}

pub fn confirm(app: App, edit screen: Screen, ruling: Ruling) {
  (title, consequence) = match ruling.decision {
    :skip => ("Skip", "The line won't wait for it. It stays listed until it's built or canceled.")
    :cancel => ("Cancel", "It won't be built, and it leaves the list. This can't be undone.")
  }

  ui.dialog("confirm", "{title} {app.car_name(ruling.slot)}?", () => {
    ui.text(consequence)
    if ui.is_pressed(:char('y'), help: "yes") {
      screen.request = :decide(ruling)
      screen.confirming = none
    }

    if ui.is_pressed(:char('n'), help: "no") or ui.is_pressed(:escape) { screen.confirming = none }
    ui.key_help()
  })
}
