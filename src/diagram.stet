// The pictures of the holding lanes and the painted order. A body is drawn as the number of its
// slot, and moves to the left.
import extra/term_ui as ui
import extra/tui { Run, Style }
import ./app { App }
import ./floor { Lane }
import ./plan { Slot, slot_number }

const faint = Style { dim: true }
const label_width = 11

pub fn lanes(app: App, max_rows: Size) {
  ui.panel("Holding lanes, front at left (* skipped, x canceled)", height: :fit, () => {
    rows = min(app.floor.lanes.size, max_rows)
    scrolls = rows < app.floor.lanes.size
    ui.scroll_list(
      "lanes",
      app.floor.lanes.size,
      takes_focus: scrolls,
      height: :fixed(rows),
      lane => { ui.styled_text(lane_row(app, lane), wraps: false) },
    )

    ui.styled_text(conveyor_row(app), wraps: false)
  })
}

fn lane_row(app: App, lane: Lane) -> List<Run> {
  bodies = app.floor.lanes[lane]
  var runs: List<Run> = [lane_label(app, lane), Run { text: "│", style: faint }]
  for slot in bodies { runs.append(body(app, slot)) }
  for _ in bodies.size..app.plant.depth {
    runs.push(Run { text: " {"·".pad_start(number_width(app) + 1)} ", style: faint })
  }

  runs.push(Run { text: " │ {bodies.size}/{app.plant.depth}", style: faint })
  if bodies.size > app.plant.depth {
    runs.push(Run { text: " overfull: was a scan missed?", style: Style { color: :red } })
  }

  runs
}

fn lane_label(app: App, lane: Lane) -> Run {
  is_chosen = app.forecast.advice is :release(chosen, _) | :take_out(chosen, _) and chosen == lane
  text = "{if is_chosen { "◀" } else { " " }} {"Lane {lane + 1}".pad_end(label_width - 2)}"
  Run { text, style: if is_chosen { Style { color: :green, bold: true } } else { Style {} } }
}

// No screen is wide enough for more.
const most_bodies_in_a_row = 200

fn conveyor_row(app: App) -> List<Run> {
  var runs: List<Run> = [Run { text: "  Arriving".pad_end(label_width + 1) }]
  for slot in app.floor.conveyor.first_items(most_bodies_in_a_row) { runs.append(body(app, slot)) }
  runs
}

fn number_width(app: App) -> Size { "{app.plan.cars.size}".size }

// Each color has a mark too, for a screen that has no colors.
fn body(app: App, slot: Slot) -> List<Run> {
  (mark, color): (Str, tui.Color) = if app.floor.cars[slot].is_canceled {
    ("x", :magenta)
  } else if app.floor.is_skipped(slot) {
    ("*", :yellow)
  } else {
    (" ", :cyan)
  }

  number = "{slot_number(slot)}".pad_start(number_width(app) + 1)
  [Run { text: " " }, Run { text: "{number}{mark}", style: Style { color, reverse: true } }]
}

// Shows as many of the latest painted cars as there's room for.
pub fn painted_order(app: App, columns: Size) {
  ui.panel("Painted order, newest at right (< late, > early)", height: :fit, () => {
    room = max(columns - 4, 0) / (number_width(app) + 2)
    var runs: List<Run> = [Run { text: " " }]
    for slot in app.floor.painted.last_items(room) {
      number = "{slot_number(slot)}"
      (text, style) = match app.misplaced.last_where(car => car.slot == slot)?.timing {
        some(:late) => ("<{number}", Style { color: :red, bold: true })
        some(:early) => ("{number}>", Style { color: :yellow, bold: true })
        none => (number, Style {})
      }

      runs.push(Run { text: "{text} ", style })
    }

    ui.styled_text(runs, wraps: false)
  })
}
